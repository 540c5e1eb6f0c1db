// The latest changes to the escalators, so that a stop can still be explained after it has ended.
import ./escalator { Direction, Motion, Speed }
import ./mall { EscalatorId }
import ./names { Name }

const max_events = 1000

pub type Change =
  | motion(Motion)
  | closed
  | opened
  | speed(Speed)
  | reversed(Direction)
  | changeover_failed(floor: Name)

pub data Event { number: Int, time: Int, escalator: EscalatorId, change: Change }

pub type Journal { events: Deque<Event> = Deque(), pub readonly last_number: Int = 0 }

pub fn Journal.new() -> Journal { Journal {} }

pub fn Journal.record(edit self, time: Int, escalator: EscalatorId, take change: Change) {
  @last_number += 1
  @events.push_back(Event { number: @last_number, time, escalator, change })
  if @events.size > max_events { _ = @events.pop_front() }
}

pub fn Journal.after(self, number: Int) -> List<Event> {
  @events.filter_map(event => if event.number > number { event } else { none })
}
