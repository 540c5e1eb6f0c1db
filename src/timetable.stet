// The requests that have been planned for later. simulation.stet runs them.
import ./actions { Action }
import ./refusal { Refusal }

const max_entries = 256
const max_seconds_ahead = 86_400

// Only a person can judge that it's safe to end an emergency stop.
pub type Plannable = Action where it is not :control(_, :start)

pub data Plan { next: Int, action: Plannable }

pub data Entry { number: Int, plan: Plan }

pub type Timetable {
  pub readonly entries: List<Entry> = [],  // In order of number.
  last_number: Int = 0,
}

pub fn Plan.check_times(self, now: Int) {
  check_time("TIME", @next, now + 1, now + max_seconds_ahead)
}

fn check_time(what: Str, time: Int, earliest: Int, latest: Int) {
  if not earliest <= time <= latest { fail Refusal.bad_number(what, earliest, latest) }
}

pub fn Timetable.new() -> Timetable { Timetable {} }

// Returns the entry's number.
pub fn Timetable.add(edit self, take plan: Plan) -> Int {
  if @entries.size >= max_entries { fail Refusal.timetable_full(max_entries) }
  @last_number += 1
  @entries.push(Entry { number: @last_number, plan })
  @last_number
}

pub fn Timetable.cancel(edit self, number: Int) {
  at = @entries.find_where(entry => entry.number == number) else fail Refusal.no_entry(number)
  _ = @entries.remove(at)
}

// Removes the entries that run at this time, and returns them.
pub fn Timetable.take_due(edit self, now: Int) -> List<Entry> {
  due = @entries.filter(entry => entry.plan.next == now)
  @entries.retain(entry => entry.plan.next != now)
  due
}
