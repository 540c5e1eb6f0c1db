// What staff can do to shoppers, escalators and landings at one moment, by typing or planning it.
import ./blockage { Blockage }
import ./changeovers
import ./escalator { Control, Direction }
import ./exits_spec
import ./floor { Goal }
import ./landing { Capacity, Doorway }
import ./mall { Mall, Party }
import ./names { Name }

pub type NamedGoal = exit | floor(Name)

pub type Action =
  | arrive(floor: Name, Party, NamedGoal)
  | send(floor: Name, Party, NamedGoal)
  | control(escalator: Name, Control)
  | set_direction(escalator: Name, Direction)
  | changeover(escalator: Name, Direction)
  | resize(landing: Name, Capacity, Doorway)

pub spec fn Action.is_about(self, escalator: Name) -> Bool {
  self is :control(name, _) | :set_direction(name, _) | :changeover(name, _) and name == escalator
}

pub spec fn Action.resizes(self, landing: Name) -> Bool {
  self is :resize(name, _, _) and name == landing
}

pub spec fn Action.is_reversal(self) -> Bool { self is :set_direction(_, _) | :changeover(_, _) }

// Fails as `perform` would, if the mall lacks something that it names.
pub fn Action.check_names(self, mall: Mall) {
  match self {
    :arrive(floor, _, goal) | :send(floor, _, goal) =>
      _ = (mall.find_floor(floor), find_goal(mall, goal))
    :control(escalator, _) | :set_direction(escalator, _) | :changeover(escalator, _) =>
      _ = mall.find_escalator(escalator)
    :resize(landing, _, _) => _ = mall.find_landing(landing)
  }
}

pub fn perform(edit mall: Mall, action: Action) {
  // An entry has no draft to throw away, so a refusal has to come before any change.
  claim if fails { identical(mall, old mall) }

  // It changes no escalator that it doesn't name, and only a start ends an emergency stop.
  claim every at, was in old mall.escalators {
    (action.is_about(was.name) or mall.escalators[at] == was)
      and (action is :control(_, :start) or mall.escalators[at].keeps_stop_of(was))
  }

  // Nor does it change a landing, unless it's a resize that names it.
  claim mall.landings.size == old mall.landings.size
  claim every at, was in old mall.landings {
    mall.landings[at].name == was.name and (action.resizes(was.name) or mall.landings[at] == was)
  }

  // Neither a reversal nor a changeover takes away an occupied floor's last way out.
  claim if action.is_reversal() {
    exits_spec.keeps_ways_out(old mall, mall, Blockage(old mall))
  }

  claim mall.arrived
    == old mall.arrived + if succeeds and action is :arrive(_, party, _) { party } else { 0 }

  match action {
    :arrive(floor, party, goal) => mall.arrive(mall.find_floor(floor), party, find_goal(mall, goal))
    :send(floor, party, goal) => mall.send(mall.find_floor(floor), party, find_goal(mall, goal))
    :control(escalator, control) => mall.control(mall.find_escalator(escalator), control)
    :set_direction(escalator, direction) =>
      mall.set_direction(mall.find_escalator(escalator), direction)
    :changeover(escalator, direction) =>
      changeovers.request(edit mall, mall.find_escalator(escalator), direction)
    :resize(landing, capacity, doorway) =>
      mall.resize(mall.find_landing(landing), capacity, doorway)
  }
}

fn find_goal(mall: Mall, goal: NamedGoal) -> Goal {
  match goal {
    :exit => :exit
    :floor(name) => :floor(mall.find_floor(name))
  }
}
