// A slow and obvious version of the ways out, as README.md words them. It shares nothing with
// exits.stet, and finds the jams for itself.
import ./escalator { Escalator }
import ./floor { Goal }
import ./helpers { play }
import ./landing { Landing }
import ./mall { FloorId, Mall }
import ./plain_routes { Place, PlainRoutes }

pub type PlainExits { mall: Mall, clear: List<Escalator>, pub readonly occupied: Set<FloorId> }

pub fn PlainExits.new(mall: Mall) -> PlainExits {
  blockage = PlainBlockage(mall)
  PlainExits {
    mall,
    clear: clear_escalators(mall, blockage),
    occupied: occupied_floors(mall, blockage),
  }
}

fn is_working(escalator: Escalator) -> Bool {
  escalator.closed_since is none and escalator.motion is not :emergency_stopped(_)
}

// A stuck escalator blocks shoppers as a closed one does, so these are the routes of a mall in
// which the stuck ones have been closed.
type PlainBlockage { routes: PlainRoutes }

fn PlainBlockage.is_blocked(self, goal: Goal, floor: FloorId) -> Bool {
  @routes.needs_stopped_or_closed(goal, floor)
}

fn PlainBlockage.blocked_on(self, landing: Landing) -> Int {
  landing.crowd.count(goal => @is_blocked(goal, landing.floor))
}

// Closes the stuck escalators one by one.
fn PlainBlockage.new(take mall: Mall) -> PlainBlockage {
  loop {
    blockage = PlainBlockage { routes: PlainRoutes(mall) }
    stuck = mall.escalators.first_where(each => {
      ahead = mall.landings[each.to]
      is_working(each)
        and each.motion is :held(_)
        and 2 * blockage.blocked_on(ahead) > ahead.capacity
    }) else return blockage

    play(edit mall, "close {stuck.name}")
  }
}

fn clear_escalators(mall: Mall, blockage: PlainBlockage) -> List<Escalator> {
  blocked_counts = mall.landings.map(landing => blockage.blocked_on(landing))
  mall.escalators.filter(
    each => is_working(each)
      and blocked_counts[Int(each.from)] < mall.landings[each.from].capacity / 2
      and blocked_counts[Int(each.to)] <= mall.landings[each.to].capacity / 2
  )
}

fn occupied_floors(mall: Mall, blockage: PlainBlockage) -> Set<FloorId> {
  var shoppers = Set<(FloorId, Place, Goal)>()
  for id: FloorId, floor in mall.floors {
    for group in floor.groups { shoppers.add((id, :floor(Int(id)), group.goal)) }
  }

  for at, landing in mall.landings {
    for goal in landing.crowd { shoppers.add((landing.floor, :landing(at), goal)) }
  }

  for each in mall.escalators {
    for rider in each.riders {
      shoppers.add((mall.landings[each.to].floor, :landing(Int(each.to)), rider.goal))
    }
  }

  routes = PlainRoutes(mall)
  var occupied = Set<FloorId>()
  for (floor, place, goal) in shoppers {
    occupied.add(floor)
    if goal is :floor(wanted) { occupied.add(wanted) }
    if blockage.is_blocked(goal, floor) {
      occupied.add_all(routes.floors_passed(mall, goal, place))
    }
  }

  occupied
}

// The floors from which these escalators lead to an exit.
fn floors_with_way_out(mall: Mall, escalators: [Escalator], turned: Str) -> Set<FloorId> {
  var safe = Set<FloorId>()
  for id: FloorId, floor in mall.floors {
    if floor.has_exit { safe.add(id) }
  }

  for _ in mall.floors {
    for escalator in escalators {
      var from = mall.landings[escalator.from].floor, to = mall.landings[escalator.to].floor
      if escalator.name == turned { swap(edit from, edit to) }
      if safe.has(to) { safe.add(from) }
    }
  }

  safe
}

pub fn PlainExits.would_trap_someone(self, reversed: Escalator) -> Bool {
  working = @mall.escalators.filter(is_working)
  [@clear + [reversed], working + [reversed], @mall.escalators].any(usable => {
    kept = floors_with_way_out(@mall, usable, reversed.name)
    floors_with_way_out(@mall, usable, "").difference(kept).any(floor => @occupied.has(floor))
  })
}

// What `floors` should give as each floor's `way_out`.
pub fn PlainExits.ways_out(self) -> List<Text> {
  has_clear = floors_with_way_out(@mall, @clear, "")
  has_working = floors_with_way_out(@mall, @mall.escalators.filter(is_working), "")
  var states = List<Text>()
  for id: FloorId, _ in @mall.floors {
    states.push(
      if has_clear.has(id) { "yes" } else if has_working.has(id) { "jammed" } else { "no" }
    )
  }

  states
}
