// A slow and obvious version of one second, as README.md and NOTES.md word it. It reads the mall's
// description and settings, and calls none of the code that it checks.
import ./cause { Cause }
import ./escalator { Hold, Motion }
import ./floor { Goal }
import ./mall { EscalatorId, LandingId, Mall }
import ./plain_routes { PlainRoutes }

// All that time can change.
pub data World {
  time: Int,
  departed: Int,
  floors: List<List<(Goal, Int)>>,  // Each floor's groups, in the order that they take turns.
  crowds: List<List<Goal>>,         // Each landing's shoppers, in the order that they came.
  steps: List<List<Goal?>>,         // Who is on each step of each escalator, from its end back.
  motions: List<Motion>,
  waits: List<Int?>,  // How long each escalator has been held and empty, if it is.
}

pub fn World.of(mall: Mall) -> World {
  World {
    time: mall.time,
    departed: mall.departed,
    floors: mall.floors.map(floor => floor.groups.map(group => (group.goal, group.shoppers))),
    crowds: mall.landings.map(landing => copy landing.crowd),
    steps: mall.escalators.map(
      each => List.filled_by(
        each.steps,
        step => each.riders.first_where(rider => rider.steps_left == step + 1)?.goal,
      )
    ),
    motions: mall.escalators.map(each => copy each.motion),
    waits: mall.escalators.map(each => if each.motion is :held(_) and each.riders.is_empty() {
      mall.time - each.emptied_at
    } else {
      none
    }),
  }
}

// What stays the same all through the second.
data Setting { mall: Mall, routes: PlainRoutes }

fn Setting.feeders(self, landing: LandingId) -> List<Int> {
  List.filled_by(@mall.escalators.size, at => at).filter(at => @mall.escalators[at].to == landing)
}

fn Setting.outlets(self, landing: LandingId) -> List<Int> {
  List.filled_by(@mall.escalators.size, at => at).filter(at => @mall.escalators[at].from == landing)
}

pub fn after_a_second(mall: Mall) -> World {
  setting = Setting { mall, routes: PlainRoutes(mall) }
  var world = World.of(mall)
  world.time += 1
  for at, floor in mall.floors {
    if floor.has_exit { world.departed += world.take_group(at, :exit) }
  }

  for id: LandingId, _ in mall.landings { world.drain(setting, id) }
  walkers = world.walk(setting)
  var fed = Set<LandingId>()
  for id in Set.of(mall.escalators.map(each => each.to)) {
    world.hold_feeders(setting, id, walkers.count(landing => landing == id))
    if setting.feeders(id).any(at => world.is_about_to_deliver(setting, at)) { fed.add(id) }
    world.carry(setting, id)
  }

  for id in Set.of(mall.escalators.map(each => each.from)) { world.fill(setting, id) }
  world.release(setting, fed)
  world
}

// ## Moving

fn World.take_group(edit self, floor: Int, goal: Goal) -> Int {
  at = @floors[floor].find_where(group => group.0 == goal) else return 0
  @floors[floor].remove(at).1
}

fn World.step_out(edit self, setting: Setting, id: LandingId, at: Int) {
  goal = @crowds[Int(id)].remove(at)
  edit groups = @floors[Int(setting.mall.landings[id].floor)]
  if groups.find_where(group => group.0 == goal) is some(own) {
    groups[own].1 += 1
  } else {
    groups.push((goal, 1))
  }
}

fn World.is_boarding(self, setting: Setting, at: Int) -> Bool {
  @motions[at] is :running and setting.mall.escalators[at].closed_since is none
}

// Shoppers leave a landing by its escalators' new steps, and then by its doorway.
fn World.drain(edit self, setting: Setting, id: LandingId) {
  for at in setting.outlets(id) {
    outlet = setting.mall.escalators[at]
    if not @is_boarding(setting, at) { continue }
    for step in outlet.steps - outlet.speed..outlet.steps {
      if @steps[at][step..].any(rider => rider is not none) { continue }
      next = @crowds[Int(id)].find_where(goal => setting.routes.rides(goal, outlet)) else break
      @steps[at][step] = @crowds[Int(id)].remove(next)
    }
  }

  landing = setting.mall.landings[id]
  for _ in 0..landing.doorway {
    next =
      @crowds[Int(id)].find_where(goal => setting.routes.leaves(goal, id, landing.floor)) else break
    @step_out(setting, id, next)
  }
}

fn World.not_boarding_since(self, setting: Setting, at: Int) -> Int {
  match @motions[at] {
    :emergency_stopped(since) | :held(Hold { since, .. }) => since
    :running => setting.mall.escalators[at].closed_since else -1
  }
}

// Returns a landing for each rider who walked onto it.
fn World.walk(edit self, setting: Setting) -> List<LandingId> {
  stopped = List
    .filled_by(@motions.size, at => at)
    .filter(at => @motions[at] is not :running)
    .sorted_by(at => setting.mall.escalators[at].halted_at)
  var walkers = List<LandingId>()
  for at in stopped {
    to = setting.mall.escalators[at].to
    capacity = setting.mall.landings[to].capacity
    if @steps[at][0] is some(goal) {
      if @crowds[Int(to)].size == capacity and not walkers.has(to) {
        @step_out(setting, to, capacity - 1)
      }

      if @crowds[Int(to)].size < capacity {
        @crowds[Int(to)].push(goal)
        @steps[at][0] = none
        walkers.push(to)
      }
    }

    for step in 1..@steps[at].size {
      if @steps[at][step - 1] is none { @steps[at].swap(step - 1, step) }
    }
  }

  walkers
}

fn World.is_about_to_deliver(self, setting: Setting, at: Int) -> Bool {
  @motions[at] is :running
    and @steps[at][..setting.mall.escalators[at].speed].any(rider => rider is not none)
}

fn World.carry(edit self, setting: Setting, id: LandingId) {
  for at in setting.feeders(id) {
    if @motions[at] is not :running { continue }
    for _ in 0..setting.mall.escalators[at].speed {
      if @steps[at].remove(0) is some(goal) { @crowds[Int(id)].push(goal) }
      @steps[at].push(none)
    }
  }
}

// Shoppers come in from the floor, and their groups take turns.
fn World.fill(edit self, setting: Setting, id: LandingId) {
  landing = setting.mall.landings[id]
  floor = Int(landing.floor)
  for _ in 0..landing.doorway {
    if @crowds[Int(id)].size >= landing.capacity / 2 { return }
    turn = @floors[floor].find_where(
      ((goal, _)) => setting.routes.enters(goal, landing.floor, id)
        and setting.outlets(id).any(
          at => @is_boarding(setting, at)
            and setting.routes.rides(goal, setting.mall.escalators[at])
        )
    ) else return
    (goal, shoppers) = @floors[floor].remove(turn)
    if shoppers > 1 { @floors[floor].push((goal, shoppers - 1)) }
    @crowds[Int(id)].push(goal)
  }
}

// ## Holding

// In `seconds`, a landing would have `crowd` on it, of whom `waiting` were there before.
data Danger { seconds: Int, crowd: List<Goal>, waiting: List<Goal> }

// Lets shoppers leave a landing as if its escalators had moved on.
fn World.drain_again(edit self, setting: Setting, id: LandingId) {
  for at in setting.outlets(id) { @steps[at] = List.filled_by(@steps[at].size, _ => none) }
  @drain(setting, id)
}

// Runs just this landing for five seconds, and lets it overfill.
fn World.foresee(take self, setting: Setting, id: LandingId, walkers: Int) -> Danger? {
  for seconds in 1..=5 {
    crowd = @crowds[Int(id)]
    waiting = copy crowd[..crowd.size - if seconds == 1 { walkers } else { 0 }]
    @carry(setting, id)
    if @crowds[Int(id)].size > setting.mall.landings[id].capacity {
      return Danger { seconds, crowd: @crowds[Int(id)], waiting }
    }

    @drain_again(setting, id)
  }

  none
}

fn World.hold_feeders(edit self, setting: Setting, id: LandingId, walkers: Int) {
  while @foresee(setting, id, walkers) is some(danger) {
    busiest = setting.feeders(id).filter(at => @motions[at] is :running).min_by(at => {
      reach = setting.mall.escalators[at].speed * danger.seconds
      0 - @steps[at].first_items(reach).count(rider => rider is not none)
    }) else panic("nothing feeds the landing")

    var cause = @blame(setting, id, danger)
    held = EscalatorId.at(setting.mall.escalators, busiest)
    while cause.chain.has(held) { _ = cause.chain.pop() }
    cause.chain.push(held)
    capacity = setting.mall.landings[id].capacity
    @motions[busiest] =
      :held(Hold { since: @time, landing: id, capacity, predicted: danger.crowd.size, cause })
  }
}

// ## Blaming

type Way = doorway | outlet(Int)

fn Setting.would_take(self, goal: Goal, id: LandingId, way: Way) -> Bool {
  match way {
    :doorway => @routes.leaves(goal, id, @mall.landings[id].floor)
    :outlet(at) => @routes.would_ride(goal, @mall.escalators[at])
  }
}

// The way that most of the crowd would take. Of equals, an escalator beats the doorway, and one
// that has stopped taking riders beats those that stopped earlier, or haven't.
fn World.most_wanted(self, setting: Setting, id: LandingId, ways: [Way], crowd: [Goal]) -> Way? {
  ways
    .filter(way => crowd.any(goal => setting.would_take(goal, id, way)))
    .max_by(
      way => (
        crowd.count(goal => setting.would_take(goal, id, way)),
        if way is :outlet(at) { @not_boarding_since(setting, at) } else { -2 },
      )
    )
}

// Whether a way would clear five seconds' riders in six, apart from those who'd take an escalator
// that isn't boarding.
fn World.keeps_up(
  take self,
  setting: Setting,
  id: LandingId,
  way: Way,
  not_boarding: [Way],
) -> Bool {
  @crowds[Int(id)].clear()
  for second in 1..=6 {
    if second <= 5 { @carry(setting, id) }
    @crowds[Int(id)].retain(
      goal => not_boarding.all(other => not setting.would_take(goal, id, other))
    )
    @drain_again(setting, id)
  }

  not @crowds[Int(id)].any(goal => setting.would_take(goal, id, way))
}

fn World.way_to_blame(self, setting: Setting, id: LandingId, danger: Danger) -> Way {
  ways = setting.outlets(id).map(at => Way.outlet(at)) + [Way.doorway]
  not_boarding = ways.filter(way => way is :outlet(at) and not @is_boarding(setting, at))
  crowded = @most_wanted(setting, id, ways, danger.waiting) else panic("somebody is waiting")
  if not_boarding.has(crowded) or not @keeps_up(setting, id, crowded, not_boarding) {
    return crowded
  }

  queue = danger.crowd.filter(goal => setting.would_take(goal, id, crowded))
  @most_wanted(setting, id, not_boarding, queue) else crowded
}

fn World.blame(self, setting: Setting, id: LandingId, danger: Danger) -> Cause {
  arriving = danger.crowd.size - danger.waiting.size
  if arriving > setting.mall.landings[id].capacity {
    return Cause { origin: :small_landing(id), since: @time }
  }

  :outlet(at) = @way_to_blame(setting, id, danger)
    else return Cause { origin: :narrow_doorway(id), since: @time }
  source = EscalatorId.at(setting.mall.escalators, at)
  if @motions[at] is :emergency_stopped(since) {
    Cause { origin: :emergency_stop(source), since }
  } else if setting.mall.escalators[at].closed_since is some(since) {
    Cause { origin: :closure(source), since }
  } else if @motions[at] is :held(hold) {
    hold.cause
  } else {
    Cause { origin: :slow_escalator(source), since: @time }
  }
}

// ## Releasing

fn World.is_held_and_awaited(self, setting: Setting, at: Int) -> Bool {
  escalator = setting.mall.escalators[at]
  @motions[at] is :held(_)
    and @crowds[Int(escalator.from)].any(goal => setting.routes.rides(goal, escalator))
}

fn World.is_in_ring(self, setting: Setting, first: Int) -> Bool {
  var waits_for = Set<Int>(), next = [first].filter(at => @is_held_and_awaited(setting, at))
  while next.pop() is some(at) {
    for outlet in setting.outlets(setting.mall.escalators[at].to) {
      if @is_held_and_awaited(setting, outlet) and waits_for.add(outlet) { next.push(outlet) }
    }
  }

  waits_for.has(first)
}

fn World.release(edit self, setting: Setting, fed: Set<LandingId>) {
  was = copy self
  for at, escalator in setting.mall.escalators {
    if was.motions[at] is not :held(_) or was.steps[at].any(rider => rider is not none) { continue }
    waited = if was.waits[at] is some(seconds) { seconds + 1 } else { 0 }
    (ahead, crowd) = (setting.mall.landings[escalator.to], was.crowds[Int(escalator.to)])
    waiting_for_staff =
      crowd.count(goal => setting.routes.needs_stopped_or_closed(goal, ahead.floor))
    has_turn = waited >= 30 and fed.has(escalator.to) and 2 * waiting_for_staff <= ahead.capacity
    is_clear = 2 * crowd.size <= ahead.capacity
    if is_clear or has_turn or was.is_in_ring(setting, at) {
      @motions[at] = :running
      @waits[at] = none
    } else {
      @waits[at] = waited
    }
  }
}
