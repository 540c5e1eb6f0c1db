// The rules that `commands.run` claims, for a command that took the mall from `was` to `now`. These
// functions are only for claims, and are never run.
import ./blockage { Blockage }
import ./exits_spec
import ./mall { EscalatorId, Mall }
import ./protocol { Command }
import ./simulation_spec { may_change, may_give_goals, may_resize, may_reverse }

// The exception to each rule about what a command leaves alone. A reset clears everything, and a
// step carries out what was planned.
spec fn is_reset_or_planned_step(command: Command, is_planned: Bool) -> Bool {
  command is :reset or (command is :step(_) and is_planned)
}

// ## Emergency stops

// A stop is never refused, and reaches the escalator that it names.
pub spec fn stop_always_works(was: Mall, command: Command, now: Mall, replied_ok: Bool) -> Bool {
  every at, before in was.escalators {
    if command == :act(:control(before.name, :stop)) {
      replied_ok and at < now.escalators.size and now.escalators[at].motion is :emergency_stopped(_)
    }
  }
}

// Short of a reset, an emergency stop lasts until a start names that escalator.
pub spec fn only_start_ends_a_stop(was: Mall, command: Command, now: Mall) -> Bool {
  every at, before in was.escalators {
    if before.motion is :emergency_stopped(_)
        and command is not :reset
        and command != :act(:control(before.name, :start)) {
      at < now.escalators.size and now.escalators[at].motion == before.motion
    }
  }
}

pub spec fn start_works_when_empty(
  was: Mall,
  command: Command,
  now: Mall,
  succeeded: Bool,
) -> Bool {
  every at, before in was.escalators {
    if command == :act(:control(before.name, :start)) and before.riders.is_empty() {
      succeeded and at < now.escalators.size and now.escalators[at].motion is :running
    }
  }
}

// ## Settings

pub spec fn other_escalators_keep_settings(was: Mall, command: Command, now: Mall) -> Bool {
  every at, before in was.escalators {
    if not (command is :act(action) and action.is_about(before.name))
        and not is_reset_or_planned_step(command, may_change(was, before, now.time)) {
      at < now.escalators.size and now.escalators[at].is_set_like(before)
    }
  }
}

// ## Reversals

pub spec fn is_reversal(command: Command) -> Bool {
  command is :act(action) and action.is_reversal()
}

pub spec fn only_reversals_reverse(was: Mall, command: Command, now: Mall) -> Bool {
  every at, before in was.escalators {
    if not is_reversal(command)
        and not is_reset_or_planned_step(command, may_reverse(was, before, now.time)) {
      at < now.escalators.size
        and now.escalators[at].from == before.from
        and now.escalators[at].to == before.to
    }
  }
}

// `direction` reaches the escalator that it names.
pub spec fn direction_is_set(was: Mall, command: Command, now: Mall) -> Bool {
  every at, before in was.escalators {
    if command is :act(:set_direction(name, direction)) and name == before.name {
      at < now.escalators.size and now.escalators[at].direction == direction
    }
  }
}

// `direction` is refused only for riders, or for an occupied floor's way out.
pub spec fn direction_is_refused_for_riders_or_way_out(
  was: Mall,
  command: Command,
  blockage: Blockage,
) -> Bool {
  every id: EscalatorId {
    if Int(id) < was.escalators.size
        and command is :act(:set_direction(name, _))
        and name == was.escalators[id].name {
      not was.escalators[id].riders.is_empty()
        or any floor in 0..was.floors.size { exits_spec.would_be_cut_off(was, floor, id, blockage) }
    }
  }
}

// ## Resizes

// It gives the landing that it names those numbers. If the crowd wouldn't fit, it changes nothing.
pub spec fn resize_works_if_crowd_fits(
  was: Mall,
  command: Command,
  now: Mall,
  succeeded: Bool,
) -> Bool {
  every at, before in was.landings {
    if command is :act(:resize(name, capacity, doorway)) and name == before.name {
      if before.crowd.size <= capacity {
        succeeded
          and at < now.landings.size
          and now.landings[at].capacity == capacity
          and now.landings[at].doorway == doorway
      } else {
        not succeeded and identical(now, was)
      }
    }
  }
}

pub spec fn other_landings_keep_sizes(was: Mall, command: Command, now: Mall) -> Bool {
  every at, before in was.landings {
    if not (command is :act(action) and action.resizes(before.name))
        and not is_reset_or_planned_step(command, may_resize(was, before, now.time)) {
      at < now.landings.size and now.landings[at].is_sized_like(before)
    }
  }
}

// ## Counts

// Those who have arrived are exactly those whom callers asked for.
pub spec fn only_arrive_adds_shoppers(
  was: Mall,
  command: Command,
  now: Mall,
  succeeded: Bool,
) -> Bool {
  if not is_reset_or_planned_step(command, may_give_goals(was, now.time)) {
    now.arrived
      == was.arrived + if succeeded and command is :act(:arrive(_, party, _)) { party } else { 0 }
  }
}
