// Which way shoppers go. They take as few rides as they can, and then as few doorways. They go
// around an escalator that's out of service, or queue for it if there's no way around.
import graph
import ./escalator { Escalator }
import ./floor { Goal }
import ./landing { Landing }
import ./mall { FloorId, LandingId, Mall }

// Each cost is more than a whole route can gather of the one above it.
const doorway_cost: u32 = 1
const ride_cost: u32 = 100
const out_of_service_cost: u32 = 10_000

pub type Place = floor(FloorId) | landing(LandingId)

// This stays right until the mall's description changes, or an escalator's direction, barrier or
// emergency stop.
pub type Routes {
  floor_count: Size,  // The graph's nodes are the floors, and then the landings.
  to_floors: List<graph.ShortestPaths>,
  to_exit: graph.ShortestPaths,
}

pub fn Routes.new(mall: Mall) -> Routes {
  floor_count = mall.floors.size

  // Each search starts at a goal, so the edges point backward.
  var edges = List<(Int, Int)>(), costs = List<u32>()
  for at, landing in mall.landings {
    edges.extend([(Int(landing.floor), floor_count + at), (floor_count + at, Int(landing.floor))])
    costs.extend([doorway_cost, doorway_cost])
  }

  for escalator in mall.escalators {
    edges.push((floor_count + Int(escalator.to), floor_count + Int(escalator.from)))
    costs.push(cost_of(escalator))
  }

  network = graph.Network.from_edges(floor_count + mall.landings.size, edges)
    else panic("every id is from this mall")
  exits = List.filled_by(floor_count, at => at).filter(at => mall.floors[at].has_exit)
  Routes {
    floor_count,
    to_floors: List.filled_by(floor_count, at => network.shortest_paths([at], costs)),
    to_exit: network.shortest_paths(exits, costs),
  }
}

fn cost_of(escalator: Escalator) -> u32 {
  if escalator.is_in_service() { ride_cost } else { out_of_service_cost }
}

fn Routes.node(self, landing: LandingId) -> Size { @floor_count + Int(landing) }

fn Routes.distance(self, goal: Goal, node: Size) -> Int? {
  match goal {
    :exit => @to_exit.cost(node)
    :floor(floor) => @to_floors[Int(floor)].cost(node)
  }
}

fn Routes.is_on_the_way(self, goal: Goal, from: Size, to: Size, cost: Int) -> Bool {
  @distance(goal, from) is some(here)
    and @distance(goal, to) is some(there)
    and there + cost <= here
}

pub fn Routes.has_route(self, goal: Goal, floor: FloorId) -> Bool {
  @distance(goal, Int(floor)) is not none
}

// Whether the shopper has a route, but every route uses an escalator that's stopped or closed. That
// is narrower than being blocked (blockage.stet), which counts stuck escalators too.
fn Routes.needs_stopped_or_closed(self, goal: Goal, floor: FloorId) -> Bool {
  @distance(goal, Int(floor)) is some(cost) and cost >= out_of_service_cost
}

pub fn Routes.count_needing_stopped_or_closed(self, landing: Landing) -> Int {
  landing.crowd.count(goal => @needs_stopped_or_closed(goal, landing.floor))
}

pub fn Routes.leads_onto_landing(self, goal: Goal, floor: FloorId, landing: LandingId) -> Bool {
  @is_on_the_way(goal, Int(floor), @node(landing), doorway_cost)
}

// A shopper who has no route waits on the floor, where there's room.
pub fn Routes.leads_onto_floor(self, goal: Goal, landing: LandingId, floor: FloorId) -> Bool {
  not @has_route(goal, floor) or @is_on_the_way(goal, @node(landing), Int(floor), doorway_cost)
}

pub fn Routes.leads_onto_escalator(self, goal: Goal, escalator: Escalator) -> Bool {
  @is_on_the_way(goal, @node(escalator.from), @node(escalator.to), cost_of(escalator))
}

// Whether the shopper would take this escalator if it were in service.
pub fn Routes.would_use(self, goal: Goal, escalator: Escalator) -> Bool {
  @is_on_the_way(goal, @node(escalator.from), @node(escalator.to), ride_cost)
}

// The floors that shoppers would ride to on their way from these places. Where routes tie, each
// counts.
pub fn Routes.floors_ahead(self, mall: Mall, goal: Goal, starts: [Place]) -> List<FloorId> {
  var moves = List<(Int, Int)>()
  for id: LandingId, landing in mall.landings {
    floor = landing.floor
    if @leads_onto_landing(goal, floor, id) { moves.push((Int(floor), @node(id))) }
    if @leads_onto_floor(goal, id, floor) { moves.push((@node(id), Int(floor))) }
  }

  rides = mall.escalators_where(escalator => @leads_onto_escalator(goal, escalator))
  for id in rides {
    moves.push((@node(mall.escalators[id].from), @node(mall.escalators[id].to)))
  }

  ways = graph.Graph.from_edges(@floor_count + mall.landings.size, moves)
    else panic("every id is from this mall")
  var is_start = List.filled(ways.node_count, false)
  for start in starts {
    match start {
      :floor(floor) => is_start[Int(floor)] = true
      :landing(landing) => is_start[@node(landing)] = true
    }
  }

  is_reached = ways.descendants(is_start)
  rides
    .filter(id => is_reached[@node(mall.escalators[id].from)])
    .map(id => mall.landings[mall.escalators[id].to].floor)
}
