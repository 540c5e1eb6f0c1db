// Does what staff would do by hand to reverse a busy escalator: closes it, waits until it's empty,
// reverses it and opens it. It works the same controls, so it's held to the same rules.
import ./escalator { Changeover, Direction }
import ./exits
import ./mall { EscalatorId, Mall }
import ./refusal { Refusal }

pub fn request(edit mall: Mall, id: EscalatorId, direction: Direction) {
  if mall.escalators[id].changeover is some(waiting) {
    if waiting.direction != direction { end(edit mall, id, waiting) }
    return
  }

  if mall.escalators[id].direction == direction { return }
  if exits.cut_off_by_reversing(mall, id) is some(floor) {
    fail Refusal.no_way_out(mall.floors[floor].name)
  }

  mall.begin_changeover(id, direction)
  finish_if_empty(edit mall, id)
}

pub fn finish_emptied(edit mall: Mall) {
  for id in mall.escalators_where(escalator => escalator.changeover is not none) {
    finish_if_empty(edit mall, id)
  }
}

fn finish_if_empty(edit mall: Mall, id: EscalatorId) {
  changeover = mall.escalators[id].changeover else return
  if not mall.escalators[id].riders.is_empty() { return }

  mall.set_direction(id, changeover.direction) catch refusal {
    :no_way_out(floor) = refusal else panic("an empty escalator is only refused for a way out")
    mall.record_failed_changeover(id, floor)
  }

  end(edit mall, id, changeover)
}

// Puts the barrier back as it was. Working it either way calls the changeover off.
fn end(edit mall: Mall, id: EscalatorId, changeover: Changeover) {
  mall.control(id, if changeover.was_closed { :close } else { :open }) catch _ {
    panic("a barrier is never refused")
  }
}
