// Carries out the requests that change the mall.
import ./mall { Mall }
import ./protocol { Command }

// Returns the reply.
pub fn run(edit mall: Mall, command: Command) -> Text {
  match command {
    :add_floor(name, level, has_exit) => mall.add_floor(name, level, has_exit)
    :reset => mall = Mall()
  }

  "ok"
}
