// Parses a line into a request, and checks each name and number as it comes in.
import ./floor { Level, max_level }
import ./names { Name }
import ./refusal { Refusal }

pub type Request = command(Command) | query(Query)

pub type Command = add_floor(Name, Level, has_exit: Bool) | reset

pub type Query = floors | help

// How each request is written, for `help` and for a caller who gets one wrong.
pub const forms: List<Text> = ["floor NAME LEVEL [exit]", "reset", "floors", "help"]

pub fn is_comment(line: Str) -> Bool { line.is_blank() or line.trim_start().starts_with("#") }

pub fn parse(line: Str) -> Request {
  match line.words().list() {
    ["floor", floor, level] => :command(:add_floor(name(floor), level_of(level), false))
    ["floor", floor, level, "exit"] => :command(:add_floor(name(floor), level_of(level), true))
    ["reset"] => :command(:reset)
    ["floors"] => :query(:floors)
    ["help"] => :query(:help)
    [verb, ..] => fail misuse_of(verb)
    [] => fail Refusal.unknown_command
  }
}

fn misuse_of(verb: Str) -> Refusal {
  form = forms.first_where(each => each.cut(' ').0 == verb) else return :unknown_command
  :usage(form)
}

fn name(word: Str) -> Name { Name.of(word) else fail Refusal.bad_name }

fn level_of(word: Str) -> Level { number(word, "LEVEL", -max_level, max_level) }

fn number(word: Str, what: Str, low: Int, high: Int) -> Int {
  claim if succeeds { low <= result <= high }

  if word.to_int() is some(value) and low <= value <= high { return value }
  fail Refusal.bad_number(what, low, high)
}
