// A control room that does by hand what README.md says of changeovers and the timetable. It keeps
// its own notes, steps a second at a time, and types only the requests that act at once.
import ./explain
import ./helpers { ask }
import ./mall { Mall }

pub data Waiting { direction: Text, was_closed: Bool }

// `times` has every run that is still to come.
pub data Note { number: Int, times: List<Int>, request: Text }

pub data PlainStaff {
  mall: Mall,
  events: List<Text> = [],  // Without their numbers.
  changeovers: Map<Text, Waiting> = Map(),
  notes: List<Note> = [],
  refused: Set<Int> = Set(),
}

// Returns "ok", or the code of the refusal.
pub fn outcome(reply: Str) -> Text {
  match reply.words().list() {
    ["error", code, ..] => code
    else => "ok"
  }
}

pub fn PlainStaff.handle(edit self, request: Str) -> Text {
  words = request.words().list()
  match words {
    ["at", time, ..] => @note(1, number(time), number(time), words[2..].join(" "))
    ["every", seconds, first, last, ..] =>
      @note(number(seconds), number(first), number(last), words[4..].join(" "))
    ["cancel", entry] => {
      at = @notes.find_where(note => note.number == number(entry) and note.times.size > 0)
        else return "not_found"
      @notes[at].times.clear()
      "ok"
    }
    ["step", seconds] => {
      for _ in 0..number(seconds) { @wait_a_second() }
      "ok"
    }
    else => @act(request)
  }
}

// The random evenings name only what exists, and never fill the timetable.
fn PlainStaff.note(edit self, seconds: Int, first: Int, last: Int, request: Str) -> Text {
  if request.starts_with("start") or request.starts_with("step") { return "usage" }
  if first <= @mall.time or last < first { return "bad_number" }

  var times = List<Int>()
  for time in first..=last {
    if (time - first) % seconds == 0 { times.push(time) }
  }

  @notes.push(Note { number: @notes.size + 1, times, request })
  "ok"
}

fn PlainStaff.act(edit self, request: Str) -> Text {
  match request.words().list() {
    ["changeover", escalator, direction] => @change_over(escalator, direction)
    ["open" | "close", escalator] => {
      _ = @changeovers.swap_remove(escalator)
      outcome(@enter(request))
    }
    else => outcome(@enter(request))
  }
}

fn number(word: Str) -> Int { word.to_int() else panic("not a number") }

// Types a request, and copies out the events that it causes.
fn PlainStaff.enter(edit self, request: Str) -> Text {
  seen = @mall.journal.last_number
  reply = ask(edit @mall, request)
  for event in @mall.journal.after(seen) { @events.push(explain.event(@mall, event)) }
  reply
}

fn PlainStaff.wait_a_second(edit self) {
  _ = @enter("step 1")
  for name in @mall.escalators.map(each => copy each.name) { @poll(name) }

  now = @mall.time
  for note in @notes.filter(each => each.times.has(now)) {
    code = @act(note.request)
    if code != "ok" and @refused.add(note.number) {
      @events.push("time={now} entry={note.number} refused={code}")
    }
  }

  for edit note in @notes { note.times.retain(time => time != now) }
}

fn PlainStaff.change_over(edit self, name: Str, direction: Str) -> Text {
  escalator = copy @mall.escalators.first_where(each => each.name == name) else return "not_found"
  if escalator.direction.name == direction {
    @restore_barrier(name)
  } else if not @changeovers.has(name) {
    var trial = copy @mall
    if outcome(ask(edit trial, "direction {name} {direction}")) == "no_way_out" {
      return "no_way_out"
    }

    @changeovers[name] = Waiting { direction, was_closed: escalator.closed_since is not none }
    _ = @enter("close {name}")
    @poll(name)
  }

  "ok"
}

fn PlainStaff.poll(edit self, name: Str) {
  direction = copy (@changeovers.get(name) else return).direction
  if @mall.escalators.any(each => each.name == name and each.riders.size > 0) { return }

  reply = @enter("direction {name} {direction}")
  if reply.words().list() is ["error", _, _, floor, ..] {
    @events.push("time={@mall.time} escalator={name} change=changeover_failed floor={floor}")
  }

  @restore_barrier(name)
}

fn PlainStaff.restore_barrier(edit self, name: Str) {
  if @changeovers.swap_remove(name) is some(waiting) and not waiting.was_closed {
    _ = @enter("open {name}")
  }
}
