// A slow and obvious version of the routes, as NOTES.md words them. It shares nothing with
// routes.stet, and has no weights to get wrong.
import ./escalator { Escalator }
import ./floor { Goal }
import ./mall { FloorId, LandingId, Mall }

pub type Place = floor(Int) | landing(Int)

// Of two routes, shoppers take the one that has less of the first of these in which they differ.
data Effort { out_of_service: Int = 0, rides: Int = 0, doorways: Int = 0 }

Effort is Ordered

const doorway = Effort { doorways: 1 }
const ride = Effort { rides: 1 }

fn Effort.plus(self, more: Effort) -> Effort {
  Effort {
    out_of_service: @out_of_service + more.out_of_service,
    rides: @rides + more.rides,
    doorways: @doorways + more.doorways,
  }
}

fn effort_of(escalator: Escalator) -> Effort {
  is_out = escalator.closed_since is not none or escalator.motion is :emergency_stopped(_)
  if is_out { Effort { out_of_service: 1 } } else { ride }
}

// The least effort that gets a shopper from a place to a goal, wherever there's a route.
pub type PlainRoutes { least: Map<(Goal, Place), Effort> = Map() }

pub fn goals(mall: Mall) -> List<Goal> {
  var all: List<Goal> = [:exit]
  for id: FloorId, _ in mall.floors { all.push(:floor(id)) }
  all
}

pub fn PlainRoutes.new(mall: Mall) -> PlainRoutes {
  var routes = PlainRoutes {}
  for id: FloorId, floor in mall.floors {
    routes.least[(:floor(id), :floor(Int(id)))] = Effort {}
    if floor.has_exit { routes.least[(:exit, :floor(Int(id)))] = Effort {} }
  }

  var moves = List<(Place, Place, Effort)>()
  for at, landing in mall.landings {
    moves.push((:landing(at), :floor(Int(landing.floor)), doorway))
    moves.push((:floor(Int(landing.floor)), :landing(at), doorway))
  }

  for each in mall.escalators {
    moves.push((:landing(Int(each.from)), :landing(Int(each.to)), effort_of(each)))
  }

  for goal in goals(mall) {
    while routes.improve(goal, moves) {}
  }

  routes
}

// Returns whether any of the moves gave a place a better route.
fn PlainRoutes.improve(edit self, goal: Goal, moves: [(Place, Place, Effort)]) -> Bool {
  var has_improved = false
  for (from, to, effort) in moves {
    total = (@least.get((goal, to)) else continue).plus(effort)
    if @least.get((goal, from)) is some(best) and best <= total { continue }
    @least[(goal, from)] = total
    has_improved = true
  }

  has_improved
}

fn PlainRoutes.is_best(self, goal: Goal, from: Place, to: Place, effort: Effort) -> Bool {
  @least.get((goal, from)) is some(best)
    and @least.get((goal, to)) is some(rest)
    and rest.plus(effort) <= best
}

pub fn PlainRoutes.has_route(self, goal: Goal, floor: FloorId) -> Bool {
  @least.has((goal, :floor(Int(floor))))
}

pub fn PlainRoutes.needs_stopped_or_closed(self, goal: Goal, floor: FloorId) -> Bool {
  @least.get((goal, :floor(Int(floor)))) is some(best) and best.out_of_service > 0
}

pub fn PlainRoutes.enters(self, goal: Goal, floor: FloorId, landing: LandingId) -> Bool {
  @is_best(goal, :floor(Int(floor)), :landing(Int(landing)), doorway)
}

pub fn PlainRoutes.leaves(self, goal: Goal, landing: LandingId, floor: FloorId) -> Bool {
  not @has_route(goal, floor) or @is_best(goal, :landing(Int(landing)), :floor(Int(floor)), doorway)
}

pub fn PlainRoutes.rides(self, goal: Goal, escalator: Escalator) -> Bool {
  @is_best(goal, :landing(Int(escalator.from)), :landing(Int(escalator.to)), effort_of(escalator))
}

pub fn PlainRoutes.would_ride(self, goal: Goal, escalator: Escalator) -> Bool {
  @is_best(goal, :landing(Int(escalator.from)), :landing(Int(escalator.to)), ride)
}

// The floors that a shopper's best routes pass through, counting their landings.
pub fn PlainRoutes.floors_passed(self, mall: Mall, goal: Goal, start: Place) -> Set<FloorId> {
  var places = Set.of([start]), floors = Set<FloorId>()
  loop {
    known = places.size
    for id: LandingId, landing in mall.landings {
      (inside, outside) = (Place.landing(Int(id)), Place.floor(Int(landing.floor)))
      if places.has(inside) or places.has(outside) { floors.add(landing.floor) }
      if places.has(outside) and @enters(goal, landing.floor, id) { places.add(inside) }
      if places.has(inside) and @leaves(goal, id, landing.floor) { places.add(outside) }
    }

    for each in mall.escalators {
      if places.has(:landing(Int(each.from))) and @rides(goal, each) {
        places.add(:landing(Int(each.to)))
      }
    }

    if places.size == known { return floors }
  }
}
