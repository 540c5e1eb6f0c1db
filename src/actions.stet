// What staff can do to shoppers and escalators at one moment, by typing it or by planning it.
import ./changeovers
import ./escalator { Control, Direction }
import ./floor { Goal }
import ./mall { Mall, Party }
import ./names { Name }

pub type NamedGoal = exit | floor(Name)

pub type Action =
  | arrive(floor: Name, Party, NamedGoal)
  | send(floor: Name, Party, NamedGoal)
  | control(escalator: Name, Control)
  | set_direction(escalator: Name, Direction)
  | changeover(escalator: Name, Direction)

pub spec fn Action.is_about(self, escalator: Name) -> Bool {
  self is :control(name, _) | :set_direction(name, _) | :changeover(name, _) and name == escalator
}

// Fails as `perform` would, if the mall lacks something that it names.
pub fn Action.check_names(self, mall: Mall) {
  match self {
    :arrive(floor, _, goal) | :send(floor, _, goal) =>
      _ = (mall.find_floor(floor), find_goal(mall, goal))
    :control(escalator, _) | :set_direction(escalator, _) | :changeover(escalator, _) =>
      _ = mall.find_escalator(escalator)
  }
}

pub fn perform(edit mall: Mall, action: Action) {
  match action {
    :arrive(floor, party, goal) => mall.arrive(mall.find_floor(floor), party, find_goal(mall, goal))
    :send(floor, party, goal) => mall.send(mall.find_floor(floor), party, find_goal(mall, goal))
    :control(escalator, control) => mall.control(mall.find_escalator(escalator), control)
    :set_direction(escalator, direction) =>
      mall.set_direction(mall.find_escalator(escalator), direction)
    :changeover(escalator, direction) =>
      changeovers.request(edit mall, mall.find_escalator(escalator), direction)
  }
}

fn find_goal(mall: Mall, goal: NamedGoal) -> Goal {
  match goal {
    :exit => :exit
    :floor(name) => :floor(mall.find_floor(name))
  }
}
