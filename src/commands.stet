// Carries out the requests that change the mall.
import ./floor { Goal }
import ./mall { Mall }
import ./protocol { Command, NamedGoal }
import ./simulation

// Returns the reply.
pub fn run(edit mall: Mall, command: Command) -> Text {
  match command {
    :add_floor(name, level, has_exit) => mall.add_floor(name, level, has_exit)
    :add_landing(name, floor, capacity, doorway) =>
      mall.add_landing(name, mall.find_floor(floor), capacity, doorway)
    :add_escalator(name, from, to, steps) =>
      mall.add_escalator(name, mall.find_landing(from), mall.find_landing(to), steps)
    :arrive(floor, party, goal) => mall.arrive(mall.find_floor(floor), party, find_goal(mall, goal))
    :send(floor, party, goal) => mall.send(mall.find_floor(floor), party, find_goal(mall, goal))
    :control(escalator, control) => mall.control(mall.find_escalator(escalator), control)
    :step(seconds) => {
      simulation.advance(edit mall, seconds)
      return "ok time={mall.time}"
    }
    :set_direction(escalator, direction) =>
      mall.set_direction(mall.find_escalator(escalator), direction)
    :reset => mall = Mall()
  }

  "ok"
}

fn find_goal(mall: Mall, goal: NamedGoal) -> Goal {
  match goal {
    :exit => :exit
    :floor(name) => :floor(mall.find_floor(name))
  }
}
