// Parses a line into a request, and checks each name and number as it comes in.
import ./actions { Action, NamedGoal }
import ./escalator { Direction, Steps, max_speed, max_steps, min_steps }
import ./floor { Level, max_level }
import ./landing { Capacity, Doorway, max_capacity, max_doorway, min_capacity }
import ./mall { Party, max_party }
import ./names { Name }
import ./refusal { Refusal }
import ./simulation { Seconds, max_seconds }
import ./timetable { Plan, Repeat, max_seconds_ahead }

pub type Request = command(Command) | query(Query)

pub type Command =
  | add_floor(Name, Level, has_exit: Bool)
  | add_landing(Name, floor: Name, Capacity, Doorway)
  | add_escalator(Name, from: Name, to: Name, Steps)
  | act(Action)
  | plan(Plan)
  | cancel(entry: Int)
  | step(Seconds)
  | reset

pub type Query =
  | floors
  | landings
  | escalators
  | count
  | why(escalator: Name)
  | events(after: Int)
  | forecast(Seconds)
  | timetable
  | help

// How each request is written, for `help` and for a caller who gets one wrong.
pub const forms: List<Text> = [
  "floor NAME LEVEL [exit]",
  "landing NAME FLOOR CAPACITY DOORWAY",
  "escalator NAME FROM_LANDING TO_LANDING STEPS",
  "arrive FLOOR COUNT GOAL_FLOOR|exit",
  "send FLOOR COUNT GOAL_FLOOR|exit",
  "stop ESCALATOR",
  "start ESCALATOR",
  "close ESCALATOR",
  "open ESCALATOR",
  "speed ESCALATOR SPEED",
  "step SECONDS",
  "direction ESCALATOR up|down",
  "changeover ESCALATOR up|down",
  "resize LANDING CAPACITY DOORWAY",
  "at TIME REQUEST",
  "every SECONDS FIRST LAST REQUEST",
  "timetable",
  "cancel N",
  "reset",
  "floors",
  "landings",
  "escalators",
  "count",
  "why ESCALATOR",
  "events [AFTER]",
  "forecast SECONDS",
  "help",
]

const plannable: List<Text> = [
  "arrive", "send", "stop", "close", "open", "speed", "direction", "changeover", "resize",
]

const repeatable: List<Text> = ["arrive", "send"]

pub fn is_comment(line: Str) -> Bool { line.is_blank() or line.trim_start().starts_with("#") }

pub fn parse(line: Str) -> Request {
  // "stop NAME" is always read as that escalator's emergency stop.
  claim every escalator: Name {
    if line.word_list() == ["stop", escalator] {
      succeeds and result == :command(:act(:control(escalator, :stop)))
    }
  }

  // No other line is taken for one of the two requests that end an emergency stop.
  claim if succeeds and result is :command(:act(:control(escalator, :start))) {
    line.word_list() == ["start", escalator]
  }

  claim if succeeds and result is :command(:reset) { line.word_list() == ["reset"] }

  words = line.words().list()
  match words {
    ["floor", floor, level] => :command(:add_floor(name(floor), level_of(level), false))
    ["floor", floor, level, "exit"] => :command(:add_floor(name(floor), level_of(level), true))
    ["landing", landing, floor, capacity, doorway] =>
      :command(:add_landing(name(landing), name(floor), capacity_of(capacity), doorway_of(doorway)))
    ["escalator", escalator, from, to, steps] => :command(
      :add_escalator(
        name(escalator),
        name(from),
        name(to),
        number(steps, "STEPS", min_steps, max_steps),
      )
    )
    ["step", count] => :command(:step(seconds(count)))
    ["at", time, ..] => {
      planned = action_among(plannable, words[2..])
      :command(:plan(Plan { next: whole(time, "TIME"), action: planned }))
    }
    ["every", interval, first, last, ..] => {
      planned = action_among(repeatable, words[4..])
      repeat = Repeat {
        seconds: number(interval, "SECONDS", 1, max_seconds_ahead),
        last: whole(last, "LAST"),
      }

      :command(:plan(Plan { next: whole(first, "FIRST"), repeat, action: planned }))
    }
    ["cancel", entry] => :command(:cancel(whole(entry, "N")))
    ["reset"] => :command(:reset)
    ["floors"] => :query(:floors)
    ["landings"] => :query(:landings)
    ["escalators"] => :query(:escalators)
    ["count"] => :query(:count)
    ["why", escalator] => :query(:why(name(escalator)))
    ["events"] => :query(:events(0))
    ["events", after] => :query(:events(number(after, "AFTER", 0, Int.max_value())))
    ["forecast", count] => :query(:forecast(seconds(count)))
    ["timetable"] => :query(:timetable)
    ["help"] => :query(:help)
    else => :command(:act(action(words)))
  }
}

fn action(words: [Str]) -> Action {
  match words {
    ["arrive", floor, count, to] => :arrive(name(floor), party(count), goal(to))
    ["send", floor, count, to] => :send(name(floor), party(count), goal(to))
    ["stop", escalator] => :control(name(escalator), :stop)
    ["start", escalator] => :control(name(escalator), :start)
    ["close", escalator] => :control(name(escalator), :close)
    ["open", escalator] => :control(name(escalator), :open)
    ["speed", escalator, word] => {
      speed = number(word, "SPEED", 1, max_speed)
      :control(name(escalator), :speed(speed))
    }
    ["direction", escalator, way] if Direction.from_name(way) is some(direction) =>
      :set_direction(name(escalator), direction)
    ["changeover", escalator, way] if Direction.from_name(way) is some(direction) =>
      :changeover(name(escalator), direction)
    ["resize", landing, capacity, doorway] =>
      :resize(name(landing), capacity_of(capacity), doorway_of(doorway))
    [verb, ..] => fail misuse_of(verb)
    [] => fail Refusal.unknown_command
  }
}

fn action_among(verbs: [Text], words: [Str]) -> Action {
  if words.first() is some(verb) and verbs.has(verb) { return action(words) }
  fail Refusal.usage("REQUEST must begin with {verbs.join("|")}")
}

// The words of a request for this action.
pub fn words_of(planned: Action) -> List<Text> {
  match planned {
    :arrive(floor, count, to) => ["arrive", floor, "{count}", goal_word(to)]
    :send(floor, count, to) => ["send", floor, "{count}", goal_word(to)]
    :control(escalator, :stop) => ["stop", escalator]
    :control(escalator, :start) => ["start", escalator]
    :control(escalator, :close) => ["close", escalator]
    :control(escalator, :open) => ["open", escalator]
    :control(escalator, :speed(speed)) => ["speed", escalator, "{speed}"]
    :set_direction(escalator, direction) => ["direction", escalator, direction.name]
    :changeover(escalator, direction) => ["changeover", escalator, direction.name]
    :resize(landing, capacity, doorway) => ["resize", landing, "{capacity}", "{doorway}"]
  }
}

fn goal_word(to: NamedGoal) -> Text {
  match to {
    :exit => "exit"
    :floor(floor) => floor
  }
}

fn misuse_of(verb: Str) -> Refusal {
  form = forms.first_where(each => each.cut(' ').0 == verb) else return :unknown_command
  :usage(form)
}

fn name(word: Str) -> Name { Name.of(word) else fail Refusal.bad_name }

fn level_of(word: Str) -> Level { number(word, "LEVEL", -max_level, max_level) }

fn capacity_of(word: Str) -> Capacity { number(word, "CAPACITY", min_capacity, max_capacity) }

fn doorway_of(word: Str) -> Doorway { number(word, "DOORWAY", 1, max_doorway) }

fn party(word: Str) -> Party { number(word, "COUNT", 1, max_party) }

fn seconds(word: Str) -> Seconds { number(word, "SECONDS", 1, max_seconds) }

fn goal(word: Str) -> NamedGoal {
  if word == "exit" { :exit } else { :floor(name(word)) }
}

fn number(word: Str, what: Str, low: Int, high: Int) -> Int {
  claim if succeeds { low <= result <= high }

  if word.to_int() is some(value) and low <= value <= high { return value }
  fail Refusal.bad_number(what, low, high)
}

// For a number whose range depends on the mall.
fn whole(word: Str, what: Str) -> Int { word.to_int() else fail Refusal.not_whole(what) }
