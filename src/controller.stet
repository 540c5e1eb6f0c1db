// Holds escalators before they overfill a landing, and releases them once it has cleared or it's
// their turn. A held escalator stops emptying the landing behind it, which is how the holds spread
// upstream.
import graph
import ./cause
import ./crowding
import ./escalator { Escalator, Hold }
import ./mall { LandingId, Mall }
import ./routes { Routes }

const seconds_before_turn = 30

// Holds the escalators that feed a landing, busiest first, until it's predicted to stay safe.
pub fn protect(edit mall: Mall, routes: Routes, landing: LandingId, walkers: Size) {
  claim mall.has_room_for_next_riders(landing)
  claim mall.keeps_settings_of(old mall) and mall.keeps_goals_of(old mall)

  while crowding.predict(mall, routes, landing, walkers) is some(overflow) {
    feeders = mall.escalators_where(escalator => escalator.to == landing and escalator.is_running())
    busiest = feeders.min_by(id => -mall.escalators[id].due_within(overflow.seconds))
      else panic("only a running escalator can overfill a landing")
    reason = cause.of_hold(mall, routes, busiest, overflow)
    mall.hold(busiest, Hold {
      since: mall.time,
      landing,
      capacity: mall.landings[landing].capacity,
      predicted: overflow.crowd.size,
      cause: reason,
    })
  }
}

// `was_fed` says of each landing whether an escalator carried a rider onto it in this second.
pub fn release_holds(edit mall: Mall, routes: Routes, was_fed: [Bool]) {
  claim mall.keeps_settings_of(old mall) and mall.keeps_goals_of(old mall)

  ready = mall.escalators_where(escalator => escalator.can_be_released())
  if ready.is_empty() { return }

  rings = rings_of_waiting(mall, routes)
  for id in ready {
    escalator = mall.escalators[id]
    ahead = mall.landings[escalator.to]
    has_cleared = ahead.crowd.size <= ahead.half_capacity()
    is_gridlocked = is_awaited(mall, routes, escalator)
      and rings.labels[Int(escalator.from)] == rings.labels[Int(escalator.to)]
    has_turn = was_fed[Int(escalator.to)] and is_owed_a_turn(mall, routes, escalator)
    if has_cleared or is_gridlocked or has_turn { mall.release(id) }
  }
}

// An escalator is only ever held with riders on it, so it emptied during this hold. Only those
// who need a stopped or closed escalator can cost it its turn, and not all who are blocked.
fn is_owed_a_turn(mall: Mall, routes: Routes, escalator: Escalator) -> Bool {
  ahead = mall.landings[escalator.to]
  mall.time - escalator.emptied_at >= seconds_before_turn
    and routes.count_needing_stopped_or_closed(ahead) <= ahead.half_capacity()
}

// Held escalators can wait for each other in a ring, each for a landing that only the next one can
// clear. They would wait forever. The landings of such a ring share a label.
fn rings_of_waiting(mall: Mall, routes: Routes) -> graph.Components {
  awaited =
    mall.escalators_where(escalator => escalator.is_held() and is_awaited(mall, routes, escalator))
  edges = awaited.map(id => (Int(mall.escalators[id].from), Int(mall.escalators[id].to)))
  waiting =
    graph.Graph.from_edges(mall.landings.size, edges) else panic("every id is from this mall")
  waiting.strongly_connected_components()
}

fn is_awaited(mall: Mall, routes: Routes, escalator: Escalator) -> Bool {
  mall.landings[escalator.from].crowd.any(goal => routes.leads_onto_escalator(goal, escalator))
}
