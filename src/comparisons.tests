// Compares the real code with the plain models, for the tests of any module.
import ./escalator { Escalator }
import ./helpers { ask, play, values }
import ./mall { Mall }
import ./plain_exits { PlainExits }
import ./plain_second { World }

// Steps the mall by one second.
pub fn check_next_second(edit mall: Mall) {
  expected = plain_second.after_a_second(mall)
  play(edit mall, "step 1")
  expect World.of(mall) == expected
}

pub fn reversal_of(escalator: Escalator) -> Text {
  "direction {escalator.name} {if escalator.direction is :up { "down" } else { "up" }}"
}

// Tries reversing each escalator, and reads each floor's `way_out`.
pub fn check_ways_out(mall: Mall) {
  plain = PlainExits(mall)
  for escalator in mall.escalators {
    var trial = copy mall
    is_allowed = escalator.riders.is_empty() and not plain.would_trap_someone(escalator)
    expect (ask(edit trial, reversal_of(escalator)) == "ok") == is_allowed
  }

  expect values(mall, "floors", "way_out") == plain.ways_out().join(" ")
}
