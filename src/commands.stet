// Carries out the requests that change the mall.
import ./actions
import ./blockage { Blockage }
import ./commands_spec as rules
import ./exits_spec
import ./mall { Mall }
import ./protocol { Command }
import ./simulation

// Returns the reply.
pub fn run(edit mall: Mall, command: Command) -> Text {
  // Emergency stops
  claim rules.stop_always_works(old mall, command, mall, succeeds and result == "ok")
  claim rules.only_start_ends_a_stop(old mall, command, mall)
  claim rules.start_works_when_empty(old mall, command, mall, succeeds)

  // Settings
  claim rules.other_escalators_keep_settings(old mall, command, mall)

  // Reversals
  claim rules.only_reversals_reverse(old mall, command, mall)
  claim if rules.is_reversal(command) {
    exits_spec.keeps_ways_out(old mall, mall, Blockage(old mall))
  }

  claim if succeeds { rules.direction_is_set(old mall, command, mall) }
  claim if fails and rules.is_reversal(command) {
    rules.direction_is_refused_for_riders_or_way_out(old mall, command, Blockage(old mall))
  }

  // Resizes
  claim rules.resize_works_if_crowd_fits(old mall, command, mall, succeeds)
  claim rules.other_landings_keep_sizes(old mall, command, mall)

  // Counts
  claim rules.only_arrive_adds_shoppers(old mall, command, mall, succeeds)

  // A reset leaves nothing behind.
  claim if command is :reset { succeeds and mall == Mall() }

  match command {
    :add_floor(name, level, has_exit) => mall.add_floor(name, level, has_exit)
    :add_landing(name, floor, capacity, doorway) =>
      mall.add_landing(name, mall.find_floor(floor), capacity, doorway)
    :add_escalator(name, from, to, steps) =>
      mall.add_escalator(name, mall.find_landing(from), mall.find_landing(to), steps)
    :act(action) => actions.perform(edit mall, action)
    :plan(plan) => return "ok entry={mall.plan(plan)}"
    :cancel(entry) => mall.cancel(entry)
    :step(seconds) => {
      simulation.advance(edit mall, seconds)
      return "ok time={mall.time}"
    }
    :reset => mall = Mall()
  }

  "ok"
}
