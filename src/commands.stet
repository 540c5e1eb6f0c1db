// Carries out the requests that change the mall.
import ./mall { Mall }
import ./protocol { Command }

// Returns the reply.
pub fn run(edit mall: Mall, command: Command) -> Text {
  match command {
    :add_floor(name, level, has_exit) => mall.add_floor(name, level, has_exit)
    :add_landing(name, floor, capacity, doorway) =>
      mall.add_landing(name, mall.find_floor(floor), capacity, doorway)
    :add_escalator(name, from, to, steps) =>
      mall.add_escalator(name, mall.find_landing(from), mall.find_landing(to), steps)
    :reset => mall = Mall()
  }

  "ok"
}
