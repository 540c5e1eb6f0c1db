// What time may do to a mall, given its changeovers and its timetable. These functions are only for
// claims, and are never run.
import ./escalator { Escalator }
import ./landing { Landing }
import ./mall { Mall }

// A changeover is waiting, or an entry that's due by that time names the escalator.
pub spec fn may_change(mall: Mall, escalator: Escalator, by: Int) -> Bool {
  escalator.changeover is not none or any entry in mall.timetable.entries {
    entry.plan.next <= by and entry.plan.action.is_about(escalator.name)
  }
}

pub spec fn may_reverse(mall: Mall, escalator: Escalator, by: Int) -> Bool {
  escalator.changeover is not none or any entry in mall.timetable.entries {
    entry.plan.next <= by
      and entry.plan.action.is_about(escalator.name)
      and entry.plan.action.is_reversal()
  }
}

pub spec fn may_resize(mall: Mall, landing: Landing, by: Int) -> Bool {
  any entry in mall.timetable.entries {
    entry.plan.next <= by and entry.plan.action.resizes(landing.name)
  }
}

pub spec fn may_give_goals(mall: Mall, by: Int) -> Bool {
  any entry in mall.timetable.entries {
    entry.plan.next <= by and entry.plan.action is :arrive(_, _, _) | :send(_, _, _)
  }
}

// No emergency stop has ended, and no setting, size or goal has changed without a plan for it.
pub spec fn follows_plans(was: Mall, now: Mall) -> Bool {
  was.time <= now.time
    and now.timetable.has_nothing_new_since(was.timetable)
    and keeps_escalators(was, now)
    and keeps_landings(was, now)
    and if not may_give_goals(was, now.time) {
      now.keeps_goals_of(was) and now.arrived == was.arrived
    }
}

spec fn keeps_escalators(was: Mall, now: Mall) -> Bool {
  was.escalators.size <= now.escalators.size and every at, before in was.escalators {
    now.escalators[at].name == before.name
      and now.escalators[at].keeps_stop_of(before)
      and (may_change(was, before, now.time) or now.escalators[at].is_set_like(before))
      and (may_reverse(was, before, now.time) or now.escalators[at].is_headed_like(before))
  }
}

spec fn keeps_landings(was: Mall, now: Mall) -> Bool {
  was.landings.size <= now.landings.size and every at, before in was.landings {
    now.landings[at].name == before.name
      and (may_resize(was, before, now.time) or now.landings[at].is_sized_like(before))
  }
}

// Each part of a second follows the plans, so the whole of it does. Without this step, that takes a
// long search.
pub proof fn followed_in_turn(first: Mall, second: Mall, third: Mall) {
  require follows_plans(first, second), follows_plans(second, third)
  claim follows_plans(first, third)
}
