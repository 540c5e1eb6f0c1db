// Traces a predicted overflow back to whatever began it.
import ./crowding { Overflow }
import ./escalator { Escalator }
import ./mall { EscalatorId, LandingId, Mall }
import ./routes { Routes }

pub type Origin =
  | emergency_stop(EscalatorId)
  | closure(EscalatorId)
  | slow_escalator(EscalatorId)  // It runs, but takes shoppers away more slowly than they come.
  | narrow_doorway(LandingId)
  | small_landing(LandingId)  // One second's riders wouldn't fit even if it were empty.

// `chain` lists the escalators that were held in turn because of the origin, nearest to it first.
pub data Cause { origin: Origin, since: Int, chain: List<EscalatorId> = [] }

// The cause of holding `feeder` to prevent `overflow`.
pub fn of_hold(mall: Mall, routes: Routes, feeder: EscalatorId, overflow: Overflow) -> Cause {
  of_overflow(mall, routes, mall.escalators[feeder].to, overflow).passed_to(feeder)
}

// If holds have gone around a ring and come back to `feeder`, that lap is left out of the chain.
fn Cause.passed_to(self, feeder: EscalatorId) -> Cause {
  earlier = @chain.find(feeder) else @chain.size
  Cause { origin: @origin, since: @since, chain: @chain[..earlier] + [feeder] }
}

// Blames the way off the landing that the most shoppers would be left waiting for.
fn of_overflow(mall: Mall, routes: Routes, id: LandingId, overflow: Overflow) -> Cause {
  landing = mall.landings[id]
  if overflow.shoppers - overflow.waiting.size > landing.capacity {
    return Cause { origin: :small_landing(id), since: mall.time }
  }

  at_doorway = overflow.waiting.count(goal => routes.leads_onto_floor(goal, id, landing.floor))
  if longest_queue(mall, routes, id, overflow) is some(queue) and queue.shoppers >= at_doorway {
    return of_queue(queue.escalator, mall.escalators[queue.escalator], mall.time)
  }

  Cause { origin: :narrow_doorway(id), since: mall.time }
}

data Queue { escalator: EscalatorId, shoppers: Int }

// Shoppers who were diverted from an escalator still count toward its queue, so that it's blamed
// and not the one that they now crowd. A tie goes to the last escalator that stopped taking riders.
fn longest_queue(mall: Mall, routes: Routes, landing: LandingId, overflow: Overflow) -> Queue? {
  queues = mall.escalators_from(landing).map(id => Queue {
    escalator: id,
    shoppers: overflow.waiting.count(goal => routes.would_use(goal, mall.escalators[id])),
  })

  queues.max_by(queue => (queue.shoppers, mall.escalators[queue.escalator].blocked_since() else -1))
}

// Why shoppers pile up in front of an escalator.
fn of_queue(id: EscalatorId, escalator: Escalator, now: Int) -> Cause {
  match (escalator.motion, escalator.closed_since) {
    (:emergency_stopped(since), _) => Cause { origin: :emergency_stop(id), since }
    (_, some(since)) => Cause { origin: :closure(id), since }
    (:held(hold), none) => hold.cause
    (:running, none) => Cause { origin: :slow_escalator(id), since: now }
  }
}
