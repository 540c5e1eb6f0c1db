// A slow and obvious version of the ways out, as README.md words them. It shares nothing with
// exits.stet, and finds the jams for itself.
import ./escalator { Escalator }
import ./floor { Goal }
import ./helpers { play }
import ./landing { Landing }
import ./mall { FloorId, Mall }
import ./plain_routes { Place, PlainRoutes }

pub type PlainExits { mall: Mall, clear: List<Escalator>, pub readonly occupied: Set<FloorId> }

pub fn PlainExits.new(mall: Mall) -> PlainExits {
  blocking = routes_without_stuck(mall)
  PlainExits {
    mall,
    clear: clear_escalators(mall, blocking),
    occupied: occupied_floors(mall, blocking),
  }
}

fn is_working(escalator: Escalator) -> Bool {
  escalator.closed_since is none and escalator.motion is not :emergency_stopped(_)
}

fn blocked_on(landing: Landing, routes: PlainRoutes) -> Int {
  landing.crowd.count(goal => routes.is_blocked(goal, landing.floor))
}

// A stuck escalator blocks shoppers as a closed one does, so this closes them one by one. Its
// answer is only for asking who is blocked.
fn routes_without_stuck(take mall: Mall) -> PlainRoutes {
  loop {
    routes = PlainRoutes(mall)
    stuck = mall.escalators.first_where(each => {
      ahead = mall.landings[each.to]
      is_working(each)
        and each.motion is :held(_)
        and 2 * blocked_on(ahead, routes) > ahead.capacity
    }) else return routes

    play(edit mall, "close {stuck.name}")
  }
}

fn clear_escalators(mall: Mall, blocking: PlainRoutes) -> List<Escalator> {
  blocked = mall.landings.map(landing => blocked_on(landing, blocking))
  mall.escalators.filter(
    each => is_working(each)
      and blocked[Int(each.from)] < mall.landings[each.from].capacity / 2
      and blocked[Int(each.to)] <= mall.landings[each.to].capacity / 2
  )
}

fn occupied_floors(mall: Mall, blocking: PlainRoutes) -> Set<FloorId> {
  var shoppers = Set<(FloorId, Place, Goal)>()
  for id: FloorId, floor in mall.floors {
    for group in floor.groups { shoppers.add((id, :floor(Int(id)), group.goal)) }
  }

  for at, landing in mall.landings {
    for goal in landing.crowd { shoppers.add((landing.floor, :landing(at), goal)) }
  }

  for each in mall.escalators {
    for rider in each.riders {
      shoppers.add((mall.landings[each.to].floor, :landing(Int(each.to)), rider.goal))
    }
  }

  routes = PlainRoutes(mall)
  var occupied = Set<FloorId>()
  for (floor, place, goal) in shoppers {
    occupied.add(floor)
    if goal is :floor(wanted) { occupied.add(wanted) }
    if blocking.is_blocked(goal, floor) {
      occupied.add_all(routes.floors_passed(mall, goal, place))
    }
  }

  occupied
}

// The floors from which these escalators lead to an exit.
fn floors_with_way_out(mall: Mall, escalators: [Escalator], turned: Str) -> Set<FloorId> {
  var safe = Set<FloorId>()
  for id: FloorId, floor in mall.floors {
    if floor.has_exit { safe.add(id) }
  }

  for _ in mall.floors {
    for escalator in escalators {
      var from = mall.landings[escalator.from].floor, to = mall.landings[escalator.to].floor
      if escalator.name == turned { swap(edit from, edit to) }
      if safe.has(to) { safe.add(from) }
    }
  }

  safe
}

pub fn PlainExits.would_trap_someone(self, reversed: Escalator) -> Bool {
  working = @mall.escalators.filter(is_working)
  [@clear + [reversed], working + [reversed], @mall.escalators].any(usable => {
    kept = floors_with_way_out(@mall, usable, reversed.name)
    floors_with_way_out(@mall, usable, "").difference(kept).any(floor => @occupied.has(floor))
  })
}

// What `floors` should give as each floor's `way_out`.
pub fn PlainExits.ways_out(self) -> List<Text> {
  has_clear = floors_with_way_out(@mall, @clear, "")
  has_working = floors_with_way_out(@mall, @mall.escalators.filter(is_working), "")
  var states = List<Text>()
  for id: FloorId, _ in @mall.floors {
    states.push(
      if has_clear.has(id) { "yes" } else if has_working.has(id) { "jammed" } else { "no" }
    )
  }

  states
}
