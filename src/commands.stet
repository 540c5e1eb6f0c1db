// Carries out the requests that change the mall.
import ./actions
import ./blockage { Blockage }
import ./escalator { Direction }
import ./exits_spec
import ./mall { EscalatorId, Mall }
import ./protocol { Command }
import ./simulation
import ./simulation_spec

// Returns the reply.
pub fn run(edit mall: Mall, command: Command) -> Text {
  // A stop is never refused, and reaches the escalator that it names.
  claim every at, was in old mall.escalators {
    if command == :act(:control(was.name, :stop)) {
      succeeds and result == "ok" and mall.escalators[at].motion is :emergency_stopped(_)
    }
  }

  // Short of a reset, an emergency stop lasts until a start names that escalator.
  claim every at, was in old mall.escalators {
    if was.motion is :emergency_stopped(_)
        and command is not :reset
        and command != :act(:control(was.name, :start)) {
      mall.escalators[at].motion == was.motion
    }
  }

  // A start always works on an empty escalator.
  claim every at, was in old mall.escalators {
    if command == :act(:control(was.name, :start)) and was.riders.is_empty() {
      succeeds and mall.escalators[at].motion is :running
    }
  }

  // No command changes the settings of an escalator that it doesn't name, but a step carries out
  // what was planned.
  claim every at, was in old mall.escalators {
    if command is not :reset
        and not (command is :act(action) and action.is_about(was.name))
        and not (command is :step(_) and simulation_spec.may_change(old mall, was, mall.time)) {
      mall.escalators[at].is_set_like(was)
    }
  }

  // Only `direction` and a changeover reverse an escalator.
  claim every at, was in old mall.escalators {
    if command is not (:reset | :act(:set_direction(_, _) | :changeover(_, _)))
        and not (command is :step(_) and simulation_spec.may_reverse(old mall, was, mall.time)) {
      mall.escalators[at].from == was.from and mall.escalators[at].to == was.to
    }
  }

  // They leave every occupied floor its way out.
  claim if command is :act(:set_direction(_, _) | :changeover(_, _)) {
    exits_spec.keeps_ways_out(old mall, mall, Blockage(old mall))
  }

  // `direction` reaches the escalator that it names, and is refused only for riders or for a way
  // out.
  claim every id: EscalatorId {
    every direction: Direction {
      if Int(id) < old mall.escalators.size
          and command == :act(:set_direction(old mall.escalators[id].name, direction)) {
        if succeeds {
          mall.escalators[id].direction == direction
        } else {
          not (old mall.escalators[id].riders).is_empty() or any floor in 0..old mall.floors.size {
            exits_spec.would_be_cut_off(old mall, floor, id, Blockage(old mall))
          }
        }
      }
    }
  }

  // A resize gives the landing that it names those numbers, unless its crowd wouldn't fit.
  claim every at, was in old mall.landings {
    if command is :act(:resize(name, capacity, doorway)) and name == was.name {
      if was.crowd.size <= capacity {
        succeeds and mall.landings[at].capacity == capacity and mall.landings[at].doorway == doorway
      } else {
        fails and identical(mall, old mall)
      }
    }
  }

  // Nothing else changes a landing's numbers, but a step carries out what was planned.
  claim every at, was in old mall.landings {
    if command is not :reset
        and not (command is :act(action) and action.resizes(was.name))
        and not (command is :step(_) and simulation_spec.may_resize(old mall, was, mall.time)) {
      mall.landings[at].is_sized_like(was)
    }
  }

  // Those who have arrived are exactly those whom callers asked for.
  claim if command is not :reset
      and not (command is :step(_) and simulation_spec.may_give_goals(old mall, mall.time)) {
    mall.arrived
      == old mall.arrived
        + if succeeds and command is :act(:arrive(_, party, _)) { party } else { 0 }
  }

  // A reset leaves nothing behind.
  claim if command is :reset { succeeds and mall == Mall() }

  match command {
    :add_floor(name, level, has_exit) => mall.add_floor(name, level, has_exit)
    :add_landing(name, floor, capacity, doorway) =>
      mall.add_landing(name, mall.find_floor(floor), capacity, doorway)
    :add_escalator(name, from, to, steps) =>
      mall.add_escalator(name, mall.find_landing(from), mall.find_landing(to), steps)
    :act(action) => actions.perform(edit mall, action)
    :plan(plan) => return "ok entry={mall.plan(plan)}"
    :cancel(entry) => mall.cancel(entry)
    :step(seconds) => {
      simulation.advance(edit mall, seconds)
      return "ok time={mall.time}"
    }
    :reset => mall = Mall()
  }

  "ok"
}
