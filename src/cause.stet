// Traces a predicted overflow back to whatever began it.
import ./crowding { Overflow }
import ./escalator { Escalator }
import ./floor { Goal }
import ./mall { EscalatorId, LandingId, Mall }
import ./routes { Routes }

pub type Origin =
  | emergency_stop(EscalatorId)
  | closure(EscalatorId)
  | slow_escalator(EscalatorId)  // It runs, but takes shoppers away more slowly than they come.
  | narrow_doorway(LandingId)
  | small_landing(LandingId)  // One second's riders wouldn't fit even if it were empty.

// `chain` lists the escalators that were held in turn because of the origin, nearest to it first.
pub data Cause { origin: Origin, since: Int, chain: List<EscalatorId> = [] }

// The cause of holding `feeder` to prevent `overflow`.
pub fn of_hold(mall: Mall, routes: Routes, feeder: EscalatorId, overflow: Overflow) -> Cause {
  of_overflow(mall, routes, mall.escalators[feeder].to, overflow).passed_to(feeder)
}

// If holds have gone around a ring and come back to `feeder`, that lap is left out of the chain.
fn Cause.passed_to(self, feeder: EscalatorId) -> Cause {
  earlier = @chain.find(feeder) else @chain.size
  Cause { origin: @origin, since: @since, chain: @chain[..earlier] + [feeder] }
}

// Blames the way off the landing that the most shoppers would be left waiting for, unless it's only
// crowded because an escalator beside it isn't taking riders.
fn of_overflow(mall: Mall, routes: Routes, id: LandingId, overflow: Overflow) -> Cause {
  landing = mall.landings[id]
  if overflow.crowd.size - overflow.waiting.size > landing.capacity {
    return Cause { origin: :small_landing(id), since: mall.time }
  }

  crowded = most_crowded(mall, routes, id, overflow.waiting)
  if diverted_from(mall, routes, id, crowded, overflow.crowd) is some(outlet) {
    return of_queue(outlet, mall.escalators[outlet], mall.time)
  }

  match crowded {
    :escalator(outlet) => of_queue(outlet, mall.escalators[outlet], mall.time)
    :doorway(_) => Cause { origin: :narrow_doorway(id), since: mall.time }
  }
}

// A way off a landing.
type Way = doorway(LandingId) | escalator(EscalatorId)

fn Way.is_wanted(self, mall: Mall, routes: Routes, goal: Goal) -> Bool {
  match self {
    :doorway(id) => routes.leads_onto_floor(goal, id, mall.landings[id].floor)
    :escalator(id) => routes.would_use(goal, mall.escalators[id])
  }
}

fn most_crowded(mall: Mall, routes: Routes, landing: LandingId, waiting: [Goal]) -> Way {
  doorway = Way.doorway(landing)
  queue = longest_queue(mall, routes, mall.escalators_from(landing), waiting) else return doorway
  at_doorway = waiting.count(goal => doorway.is_wanted(mall, routes, goal))
  if queue.shoppers >= at_doorway { :escalator(queue.escalator) } else { doorway }
}

// The escalator whose shoppers crowd an open way, since it isn't taking riders itself. It's none if
// that way would fall behind even without them.
fn diverted_from(
  mall: Mall,
  routes: Routes,
  landing: LandingId,
  way: Way,
  crowd: [Goal],
) -> EscalatorId? {
  not_boarding = mall.escalators_from(landing).filter(id => not mall.escalators[id].is_boarding())
  if way is :escalator(id) and not_boarding.has(id) { return none }

  queue = crowd.filter(goal => way.is_wanted(mall, routes, goal))
  diverted = try longest_queue(mall, routes, not_boarding, queue)
  if diverted.shoppers == 0 { return none }

  backlog = crowding.backlog_without(
    mall,
    routes,
    landing,
    goal => not_boarding.any(id => routes.would_use(goal, mall.escalators[id])),
  )
  if backlog.any(goal => way.is_wanted(mall, routes, goal)) { none } else { diverted.escalator }
}

data Queue { escalator: EscalatorId, shoppers: Int }

// A shopper counts toward each escalator that they'd take if it were in service. A tie goes to the
// last one that stopped taking riders.
fn longest_queue(mall: Mall, routes: Routes, among: [EscalatorId], crowd: [Goal]) -> Queue? {
  queues = among.map(id => Queue {
    escalator: id,
    shoppers: crowd.count(goal => routes.would_use(goal, mall.escalators[id])),
  })

  queues.max_by(
    queue => (queue.shoppers, mall.escalators[queue.escalator].not_boarding_since() else -1)
  )
}

// Why shoppers pile up in front of an escalator.
fn of_queue(id: EscalatorId, escalator: Escalator, now: Int) -> Cause {
  match (escalator.motion, escalator.closed_since) {
    (:emergency_stopped(since), _) => Cause { origin: :emergency_stop(id), since }
    (_, some(since)) => Cause { origin: :closure(id), since }
    (:held(hold), none) => hold.cause
    (:running, none) => Cause { origin: :slow_escalator(id), since: now }
  }
}
