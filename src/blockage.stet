// Who is blocked, for judging ways out. A shopper is blocked if they have a route, but every route
// uses an escalator that's stopped, closed or stuck.
import graph
import ./escalator { Escalator }
import ./floor { Goal }
import ./landing { Landing }
import ./mall { EscalatorId, FloorId, LandingId, Mall }
import ./routes { Place, Routes }

pub data Blockage {
  on_landings: List<Int>,  // How many blocked shoppers are on each landing.
  on_the_way: List<Bool>,  // Whether any blocked shopper's route leads onto each floor.
}

pub fn Blockage.new(mall: Mall) -> Blockage {
  obstacles = Obstacles(mall)
  Blockage {
    on_landings: mall.landings.map(landing => obstacles.blocked_on(landing)),
    on_the_way: floors_on_the_way(mall, obstacles.blocked_places(mall)),
  }
}

fn floors_on_the_way(mall: Mall, places_by_goal: Map<Goal, List<Place>>) -> List<Bool> {
  var is_on_the_way = List.filled(mall.floors.size, false)
  if places_by_goal.is_empty() { return is_on_the_way }  // Routes are slow to find.

  routes = Routes(mall)
  for goal, places in places_by_goal {
    for floor in routes.floors_ahead(mall, goal, places) { is_on_the_way[Int(floor)] = true }
  }

  is_on_the_way
}

// Where shoppers can get to by all of the escalators, and by those that aren't in their way.
type Obstacles { all: Reach, open: Reach }

// Only stops and closures count at first, so holds that just wait for each other are never stuck.
fn Obstacles.new(mall: Mall) -> Obstacles {
  var open = mall.escalators_where(escalator => escalator.is_in_service())
  var obstacles = Obstacles {
    all: Reach(mall, mall.escalators_where(_ => true)),
    open: Reach(mall, open),
  }

  loop {
    before = open.size
    open.retain(id => not obstacles.is_stuck(mall, mall.escalators[id]))
    if open.size == before { return obstacles }
    obstacles.open = Reach(mall, open)
  }
}

fn Obstacles.is_stuck(self, mall: Mall, escalator: Escalator) -> Bool {
  ahead = mall.landings[escalator.to]
  escalator.is_held() and @blocked_on(ahead) > ahead.half_capacity()
}

fn Obstacles.blocked_on(self, landing: Landing) -> Int {
  landing.crowd.count(goal => @is_blocked(goal, landing.floor))
}

// Where the blocked shoppers are, by their goals. Riders can't turn back, so their route begins on
// the landing ahead.
fn Obstacles.blocked_places(self, mall: Mall) -> Map<Goal, List<Place>> {
  var places = Map<Goal, List<Place>>()
  for id: FloorId, floor in mall.floors {
    for group in floor.groups {
      if @is_blocked(group.goal, id) { places.get_or_insert(group.goal, []).push(:floor(id)) }
    }
  }

  for id: LandingId, landing in mall.landings {
    for goal in landing.crowd {
      if @is_blocked(goal, landing.floor) { places.get_or_insert(goal, []).push(:landing(id)) }
    }
  }

  for escalator in mall.escalators {
    for rider in escalator.riders {
      if @is_blocked(rider.goal, mall.landings[escalator.to].floor) {
        places.get_or_insert(rider.goal, []).push(:landing(escalator.to))
      }
    }
  }

  places
}

fn Obstacles.is_blocked(self, goal: Goal, floor: FloorId) -> Bool {
  @all.has_route(goal, floor) and not @open.has_route(goal, floor)
}

// For each goal, the floors from which some escalators lead to it. This is found again whenever
// more of them turn out to be stuck, which would take too long with `Routes`.
type Reach { to_floors: List<List<Bool>>, to_exit: List<Bool> }

fn Reach.new(mall: Mall, escalators: [EscalatorId]) -> Reach {
  // Each search starts at a goal, so the edges point backward.
  edges = escalators.map(id => {
    escalator = mall.escalators[id]
    (Int(mall.landings[escalator.to].floor), Int(mall.landings[escalator.from].floor))
  })

  rides = graph.Graph.from_edges(mall.floors.size, edges) else panic("every id is from this mall")
  Reach {
    to_floors: List.filled_by(mall.floors.size, at => rides.reached([at])),
    to_exit: rides.descendants(mall.floors.map(floor => floor.has_exit)),
  }
}

fn Reach.has_route(self, goal: Goal, from: FloorId) -> Bool {
  match goal {
    :exit => @to_exit[Int(from)]
    :floor(floor) => @to_floors[Int(floor)][Int(from)]
  }
}
