// Every reason for turning a request down, and how a caller is told.
import ./names { Name, max_name_size }

pub type Kind = floor | landing | escalator

pub type Refusal =
  | unknown_command
  | usage(Text)
  | bad_name
  | bad_number(what: Text, low: Int, high: Int)
  | duplicate(Kind, Name)
  | not_found(Kind, Name)
  | too_many(Kind, limit: Int)
  | same_level
  | too_few(floor: Name, shopping: Int)
  | occupied(escalator: Name, riders: Int)
  | no_way_out(floor: Name)

// The word after "error" is for programs, and the rest is for people.
pub fn Refusal.reply(self) -> Text {
  match self {
    :unknown_command => "error unknown_command connect again, and send help for the commands"
    :usage(form) => "error usage {form}"
    :bad_name => "error bad_name use 1 to {max_name_size} letters, digits, - or _, but not exit"
    :bad_number(what, low, high) => "error bad_number {what} must be from {low} to {high}"
    :duplicate(kind, name) => "error duplicate {kind.name} {name} already exists"
    :not_found(kind, name) => "error not_found there is no {kind.name} {name}"
    :too_many(kind, limit) => "error too_many a mall may have {limit} {kind.name}s"
    :same_level => "error same_level an escalator has to join two different levels"
    :too_few(floor, shopping) => "error too_few floor {floor} has {shopping} shopping"
    :occupied(escalator, riders) => "error occupied escalator {escalator} has {riders} on it"
    :no_way_out(floor) => "error no_way_out floor {floor} would have no way to an exit"
  }
}
