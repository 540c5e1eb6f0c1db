// The requests that have been planned for later. simulation.stet runs them.
import ./actions { Action }
import ./refusal { Refusal }

const max_entries = 256
pub const max_seconds_ahead = 86_400

pub type Interval = Int where 1 <= it <= max_seconds_ahead

// Only a person can judge that it's safe to end an emergency stop.
pub type Plannable = Action where it is not :control(_, :start)

pub data Repeat { seconds: Interval, last: Int }

pub data Plan { next: Int, repeat: Repeat? = none, action: Plannable }

pub data Entry { number: Int, plan: Plan, was_refused: Bool = false }

pub type Timetable {
  pub readonly entries: List<Entry> = [],  // In order of number.
  last_number: Int = 0,
}

pub fn Plan.check_times(self, now: Int) {
  latest = now + max_seconds_ahead
  check_time(if @repeat is none { "TIME" } else { "FIRST" }, @next, now + 1, latest)
  if @repeat is some(repeat) { check_time("LAST", repeat.last, @next, latest) }
}

fn check_time(what: Str, time: Int, earliest: Int, latest: Int) {
  if not earliest <= time <= latest { fail Refusal.bad_number(what, earliest, latest) }
}

// Entries may have gone or been put off, but none has been added or brought forward.
pub spec fn Timetable.has_nothing_new_since(self, was: Timetable) -> Bool {
  every entry in @entries {
    any earlier in was.entries {
      earlier.plan.action == entry.plan.action and earlier.plan.next <= entry.plan.next
    }
  }
}

pub fn Timetable.new() -> Timetable { Timetable {} }

// Returns the entry's number.
pub fn Timetable.add(edit self, take plan: Plan) -> Int {
  if @entries.size >= max_entries { fail Refusal.timetable_full(max_entries) }
  @last_number += 1
  @entries.push(Entry { number: @last_number, plan })
  @last_number
}

pub fn Timetable.cancel(edit self, number: Int) {
  at = @entries.find_where(entry => entry.number == number) else fail Refusal.no_entry(number)
  _ = @entries.remove(at)
}

// Returns the entries that run at this time. Each is put off until its next run, or else removed.
pub fn Timetable.take_due(edit self, now: Int) -> List<Entry> {
  claim result == (old @entries).filter(entry => entry.plan.next == now)
  claim @has_nothing_new_since(old self)

  due = @entries.filter(entry => entry.plan.next == now)
  for edit entry in @entries {
    if entry.plan.next == now
        and entry.plan.repeat is some(repeat)
        and repeat.seconds <= repeat.last - now {
      entry.plan.next += repeat.seconds
    }
  }

  @entries.retain(entry => entry.plan.next != now)
  due
}

// The entry has gone, if that was its last run.
pub fn Timetable.mark_refused(edit self, number: Int) {
  if @entries.find_where(entry => entry.number == number) is some(at) {
    @entries[at].was_refused = true
  }
}
