// Every reason for turning a request down, and how a caller is told.
import ./names { Name, max_name_size }

pub type Kind = floor | landing | escalator

pub type Refusal =
  | unknown_command
  | usage(Text)
  | bad_name
  | bad_number(what: Text, low: Int, high: Int)
  | not_whole(what: Text)
  | duplicate(Kind, Name)
  | not_found(Kind, Name)
  | no_entry(number: Int)
  | too_many(Kind, limit: Int)
  | timetable_full(limit: Int)
  | same_level
  | too_few(floor: Name, shopping: Int)
  | occupied(Kind, Name, shoppers: Int)
  | no_way_out(floor: Name)

// The word after "error" is for programs, and the rest is for people.
pub fn Refusal.reply(self) -> Text { "error {code(self)} {@message()}" }

pub table code(refusal: Refusal) -> Str {
  :unknown_command                      => "unknown_command"
  :usage(_)                             => "usage"
  :bad_name                             => "bad_name"
  :bad_number(_, _, _) or :not_whole(_) => "bad_number"
  :duplicate(_, _)                      => "duplicate"
  :not_found(_, _) or :no_entry(_)      => "not_found"
  :too_many(_, _) or :timetable_full(_) => "too_many"
  :same_level                           => "same_level"
  :too_few(_, _)                        => "too_few"
  :occupied(_, _, _)                    => "occupied"
  :no_way_out(_)                        => "no_way_out"
}

fn Refusal.message(self) -> Text {
  match self {
    :unknown_command => "connect again, and send help for the commands"
    :usage(form) => form
    :bad_name => "use 1 to {max_name_size} letters, digits, - or _, but not exit"
    :bad_number(what, low, high) => "{what} must be from {low} to {high}"
    :not_whole(what) => "{what} must be a whole number"
    :duplicate(kind, name) => "{kind.name} {name} already exists"
    :not_found(kind, name) => "there is no {kind.name} {name}"
    :no_entry(number) => "there is no entry {number}"
    :too_many(kind, limit) => "a mall may have {limit} {kind.name}s"
    :timetable_full(limit) => "a timetable may have {limit} entries"
    :same_level => "an escalator has to join two different levels"
    :too_few(floor, shopping) => "floor {floor} has {shopping} shopping"
    :occupied(kind, name, shoppers) => "{kind.name} {name} has {shoppers} on it"
    :no_way_out(floor) => "floor {floor} would have no way to an exit"
  }
}
