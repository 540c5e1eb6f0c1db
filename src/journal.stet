// The latest changes to escalators and landings, so that a stop can still be explained after it has
// ended, and the timetable's refusals, which no caller was there to see.
import ./escalator { Direction, Motion, Speed }
import ./landing { Capacity, Doorway }
import ./mall { EscalatorId, LandingId }
import ./names { Name }
import ./refusal { Refusal }

const max_events = 1000

pub type Change =
  | motion(Motion)
  | closed
  | opened
  | speed(Speed)
  | reversed(Direction)
  | changeover_failed(floor: Name)

pub type Happening =
  | changed(EscalatorId, Change)
  | resized(LandingId, Capacity, Doorway)
  | refused(entry: Int, Refusal)

pub data Event { number: Int, time: Int, what: Happening }

pub type Journal {
  events: Deque<Event> = Deque(),
  pub readonly last_number: Int = 0,
  keeps_all: Bool = false,
}

pub fn Journal.new() -> Journal { Journal {} }

pub fn Journal.unlimited() -> Journal { Journal { keeps_all: true } }

pub fn Journal.record(edit self, time: Int, take what: Happening) {
  @last_number += 1
  @events.push_back(Event { number: @last_number, time, what })
  if @events.size > max_events and not @keeps_all { _ = @events.pop_front() }
}

pub fn Journal.after(self, number: Int) -> List<Event> {
  @events.filter_map(event => if event.number > number { event } else { none })
}
