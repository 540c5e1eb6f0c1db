// Predicts how full one landing will get in the next few seconds, if no escalator stops or starts.
import ./floor { Goal }
import ./mall { LandingId, Mall }
import ./routes { Routes }

const lookahead_seconds: u8 = 5

// The first moment at which a landing would be over its capacity. `crowd` has all who would be on
// it, and `waiting` those who would still be there from earlier seconds.
pub data Overflow { seconds: u8, crowd: List<Goal>, waiting: List<Goal> }

// The last `walkers` of its crowd have only just stepped off stopped escalators. They've had no
// chance to leave, so they're among the first second's arrivals, and aren't waiting.
pub fn predict(mall: Mall, routes: Routes, id: LandingId, walkers: Size) -> Overflow? {
  claim if result is none { mall.has_room_for_next_riders(id) }

  landing = mall.landings[id]

  // Usually everyone would fit even if nobody left.
  if mall.due_at(id, lookahead_seconds) <= landing.room() { return none }

  var crowd = copy landing.crowd
  for seconds in 1..=lookahead_seconds {
    shoppers = crowd.size + mall.due_at(id, seconds) - mall.due_at(id, seconds - 1)
    if shoppers > landing.capacity {
      waiting = copy crowd[..crowd.size - if seconds == 1 { walkers } else { 0 }]
      add_arrivals(edit crowd, mall, id, seconds)
      return Overflow { seconds, crowd, waiting }
    }

    add_arrivals(edit crowd, mall, id, seconds)
    remove_leavers(edit crowd, mall, routes, id)
  }

  none
}

// Who would pile up if the landing began empty, and some of its next riders never came. Goals come
// in bunches, so the last riders get an extra second to leave.
pub fn backlog_without(
  mall: Mall,
  routes: Routes,
  id: LandingId,
  is_left_out: fn(Goal) -> Bool,
) -> List<Goal> {
  var crowd = List<Goal>()
  for second in 1..=lookahead_seconds {
    add_arrivals(edit crowd, mall, id, second)
    crowd.retain(goal => not is_left_out(goal))
    remove_leavers(edit crowd, mall, routes, id)
  }

  remove_leavers(edit crowd, mall, routes, id)
  crowd
}

fn add_arrivals(edit crowd: List<Goal>, mall: Mall, id: LandingId, second: u8) {
  for escalator in mall.escalators {
    if escalator.to != id { continue }
    arriving = escalator.riders[escalator.due_within(second - 1)..escalator.due_within(second)]
    for rider in arriving { crowd.push(rider.goal) }
  }
}

// Takes out those who would leave the landing in one second.
fn remove_leavers(edit crowd: List<Goal>, mall: Mall, routes: Routes, id: LandingId) {
  for escalator in mall.escalators {
    if escalator.from == id and escalator.is_boarding() {
      remove_first(
        edit crowd,
        escalator.speed,
        goal => routes.leads_onto_escalator(goal, escalator),
      )
    }
  }

  landing = mall.landings[id]
  remove_first(
    edit crowd,
    landing.doorway,
    goal => routes.leads_onto_floor(goal, id, landing.floor),
  )
}

fn remove_first(edit crowd: List<Goal>, at_most: Int, is_leaving: fn(Goal) -> Bool) {
  for _ in 0..at_most { _ = crowd.remove(crowd.find_where(is_leaving) else return) }
}
