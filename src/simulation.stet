// Moves the mall forward, a second at a time. Nothing here is random.
import ./actions
import ./changeovers
import ./controller
import ./escalator { Escalator }
import ./floor { Goal }
import ./mall { EscalatorId, LandingId, Mall }
import ./routes { Routes }
import ./simulation_spec

pub const max_seconds = 600

// How far one request may go. Other callers wait while it does.
pub type Seconds = Int where 1 <= it <= max_seconds

pub fn advance(edit mall: Mall, seconds: Seconds) {
  // The passing of time ends no emergency stop. It changes no setting or size, adds nobody and
  // changes nobody's goal, except as was planned.
  claim simulation_spec.follows_plans(old mall, mall)

  var routes = Routes(mall)
  for _ in 0..seconds { run_second(edit mall, edit routes) }
}

// Keeps `routes` up to date for the next second.
pub fn run_second(edit mall: Mall, edit routes: Routes) {
  claim simulation_spec.follows_plans(old mall, mall)

  move_shoppers(edit mall, routes)
  spec moved = mall

  // Routes are slow to find, and whatever changes them is recorded as an event.
  seen = mall.journal.last_number
  changeovers.finish_emptied(edit mall)
  proof simulation_spec.followed_in_turn(old mall, moved, mall)
  spec finished = mall
  run_due_entries(edit mall)

  // Each of the second's three parts follows the plans, so the whole of it does.
  proof simulation_spec.followed_in_turn(old mall, finished, mall)
  if mall.journal.last_number != seen { routes = Routes(mall) }
}

fn run_due_entries(edit mall: Mall) {
  claim simulation_spec.follows_plans(old mall, mall)

  for entry in mall.take_due_entries() {
    invariant mall.time == old mall.time and simulation_spec.follows_plans(old mall, mall)

    actions.perform(edit mall, entry.plan.action) catch refusal {
      mall.record_refusal(entry, refusal)
    }
  }
}

fn move_shoppers(edit mall: Mall, routes: Routes) {
  // This never works staff's controls, so it can't end an emergency stop.
  claim Escalator.control never called

  // Nor does it change a setting in any other way, so the routes stay right.
  claim mall.keeps_settings_of(old mall) and mall.keeps_goals_of(old mall)
  claim mall.keeps_sizes_of(old mall)

  mall.tick()
  mall.depart()

  for id in mall.escalators_where(escalator => escalator.is_boarding()) {
    board(edit mall, routes, id)
  }

  for landing in mall.landing_ids() { leave_by_doorway(edit mall, routes, landing) }
  walkers = walk_off_stopped_escalators(edit mall)

  var was_fed = List.filled(mall.landings.size, false)
  for landing in Set.of(mall.escalators.map(escalator => escalator.to)) {
    controller.protect(edit mall, routes, landing, walkers[Int(landing)])
    shoppers = mall.landings[landing].crowd.size
    mall.carry_riders_to(landing)
    was_fed[Int(landing)] = mall.landings[landing].crowd.size > shoppers
  }

  for landing in Set.of(mall.escalators.map(escalator => escalator.from)) {
    enter_by_doorway(edit mall, routes, landing)
  }

  controller.release_holds(edit mall, routes, was_fed)
}

fn board(edit mall: Mall, routes: Routes, id: EscalatorId) {
  while mall.escalators[id].has_free_step() {
    escalator = mall.escalators[id]
    crowd = mall.landings[escalator.from].crowd
    at = crowd.find_where(goal => routes.leads_onto_escalator(goal, escalator)) else return
    mall.board(id, at)
  }
}

fn leave_by_doorway(edit mall: Mall, routes: Routes, id: LandingId) {
  floor = mall.landings[id].floor
  for _ in 0..mall.landings[id].doorway {
    at = mall.landings[id].crowd.find_where(goal => routes.leads_onto_floor(goal, id, floor))
      else return
    mall.step_onto_floor(id, at)
  }
}

// Walkers get a landing's room before anyone is carried onto it, and those who were stopped first
// go first. Otherwise a lasting crowd could strand them, and their escalator could never start.
// Returns how many stepped onto each landing.
fn walk_off_stopped_escalators(edit mall: Mall) -> List<Int> {
  claim mall.keeps_settings_of(old mall) and mall.keeps_goals_of(old mall)

  var stopped = mall.escalators_where(escalator => not escalator.is_running())
  stopped.sort_by(id => mall.escalators[id].halted_at)
  for id in stopped {
    if mall.escalators[id].has_walker_at_end() { make_way(edit mall, mall.escalators[id].to) }
  }

  var walkers = List.filled(mall.landings.size, 0)
  for id in stopped {
    if mall.walk_riders(id) { walkers[Int(mall.escalators[id].to)] += 1 }
  }

  walkers
}

// The last to reach a full landing steps out onto the floor.
fn make_way(edit mall: Mall, id: LandingId) {
  if mall.landings[id].room() == 0 { mall.step_onto_floor(id, mall.landings[id].crowd.size - 1) }
}

// Shoppers stay on the floor until an escalator of theirs is taking riders. They leave half of the
// landing free for those who are carried onto it, and have no choice.
fn enter_by_doorway(edit mall: Mall, routes: Routes, id: LandingId) {
  outlets = mall.escalators_from(id).filter(outlet => mall.escalators[outlet].is_boarding())
  for _ in 0..mall.landings[id].doorway {
    if mall.landings[id].crowd.size >= mall.landings[id].half_capacity() { return }
    goal = next_to_enter(mall, routes, id, outlets) else return
    mall.step_onto_landing(id, goal)
  }
}

fn next_to_enter(mall: Mall, routes: Routes, id: LandingId, outlets: [EscalatorId]) -> Goal? {
  floor = mall.landings[id].floor
  for group in mall.floors[floor].groups {
    if routes.leads_onto_landing(group.goal, floor, id)
        and outlets.any(
          outlet => routes.leads_onto_escalator(group.goal, mall.escalators[outlet])
        ) {
      return group.goal
    }
  }

  none
}
