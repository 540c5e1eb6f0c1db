// Does what staff would do by hand to reverse a busy escalator: closes it, waits until it's empty,
// reverses it and opens it. It works the same controls, so it's held to the same rules.
import ./blockage { Blockage }
import ./escalator { Changeover, Direction }
import ./exits
import ./exits_spec
import ./mall { EscalatorId, Mall }
import ./refusal { Refusal }
import ./simulation_spec

pub fn request(edit mall: Mall, id: EscalatorId, direction: Direction) {
  // Even while it's closed, no occupied floor has lost its last way out, or its last clear one.
  spec blockage = Blockage(old mall)
  claim exits_spec.keeps_ways_out(old mall, mall, blockage)

  // It's refused only for that, and never for riders.
  spec was = old mall.escalators[id]
  claim fails
    == (was.changeover is none and was.direction != direction and any floor in 0..mall.floors.size {
      exits_spec.would_be_cut_off(old mall, floor, id, blockage)
    })

  if mall.escalators[id].changeover is some(waiting) {
    if waiting.direction != direction { end(edit mall, id, waiting) }
    proof exits_spec.opening_is_safe(old mall, mall, id, blockage)
    return
  }

  if mall.escalators[id].direction == direction { return }
  if exits.cut_off_by_reversing(mall, id) is some(floor) {
    fail Refusal.no_way_out(mall.floors[floor].name)
  }

  mall.begin_changeover(id, direction)
  finish_if_empty(edit mall, id)
  proof exits_spec.allowed_reversal_is_safe(old mall, mall, id, blockage)
}

pub fn finish_emptied(edit mall: Mall) {
  claim simulation_spec.follows_plans(old mall, mall)

  for id in mall.escalators_where(escalator => escalator.changeover is not none) {
    finish_if_empty(edit mall, id)
  }
}

fn finish_if_empty(edit mall: Mall, id: EscalatorId) {
  // It changes no other escalator, and ends no emergency stop.
  spec was = old mall.escalators[id]
  claim mall.differs_only_in(old mall, id) and mall.escalators[id].keeps_stop_of(was)

  // Ways out are judged afresh, and no occupied floor loses its last one, or its last clear one.
  spec blockage = Blockage(old mall)
  claim exits_spec.keeps_ways_out(old mall, mall, blockage)

  // An empty escalator is reversed unless a floor depends on it, and its barrier is put back.
  claim if was.changeover is some(waiting) and was.riders.is_empty() {
    mall.escalators[id].changeover is none
      and (mall.escalators[id].closed_since is not none) == waiting.was_closed
      and mall.escalators[id].direction
        == if (any floor in 0..mall.floors.size {
          exits_spec.would_be_cut_off(old mall, floor, id, blockage)
        }) {
          was.direction
        } else {
          waiting.direction
        }
  } else {
    identical(mall, old mall)
  }

  changeover = mall.escalators[id].changeover else return
  if not mall.escalators[id].riders.is_empty() { return }

  mall.set_direction(id, changeover.direction) catch refusal {
    :no_way_out(floor) = refusal else panic("an empty escalator is only refused for a way out")
    mall.record_failed_changeover(id, floor)
  }

  end(edit mall, id, changeover)
  proof if mall.escalators[id].direction == was.direction {
    exits_spec.opening_is_safe(old mall, mall, id, blockage)
  } else {
    exits_spec.allowed_reversal_is_safe(old mall, mall, id, blockage)
  }
}

// Puts the barrier back as it was. Working it either way calls the changeover off.
fn end(edit mall: Mall, id: EscalatorId, changeover: Changeover) {
  mall.control(id, if changeover.was_closed { :close } else { :open }) catch _ {
    panic("a barrier is never refused")
  }
}
