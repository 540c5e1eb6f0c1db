// Which floors have a way to an exit, and whether a reversal would take one away.
import graph
import ./mall { EscalatorId, FloorId, Mall }

// An escalator, by the floors that it goes from and to.
data Link { from: Int, to: Int }

// A flag for each floor, which is set if the escalators that are in service lead from it to an
// exit.
pub fn working_ways_out(mall: Mall) -> List<Bool> {
  working = mall.escalators_where(escalator => escalator.is_in_service())
  ways_out(mall, working.map(id => link(mall, id)))
}

// Returns an occupied floor that would lose its last working way out, or else its last way out
// even if every escalator were put back in service.
pub fn cut_off_by_reversing(mall: Mall, id: EscalatorId) -> FloorId? {
  working = mall.escalators_where(escalator => escalator.is_in_service())
  cut_off_among(mall, working, id) else cut_off_among(mall, mall.escalators_where(_ => true), id)
}

// The reversed escalator always counts as usable, since staff close it to empty it first.
fn cut_off_among(mall: Mall, usable: [EscalatorId], reversed: EscalatorId) -> FloorId? {
  others = usable.filter(id => id != reversed).map(id => link(mall, id))
  now = link(mall, reversed)
  before = ways_out(mall, others + [now])
  after = ways_out(mall, others + [Link { from: now.to, to: now.from }])
  for id: FloorId, _ in mall.floors {
    if before[Int(id)] and not after[Int(id)] and is_occupied(mall, id) { return id }
  }

  none
}

// Riders can't turn back, so they count as being on the floor ahead.
fn is_occupied(mall: Mall, id: FloorId) -> Bool {
  mall.floors[id].headcount() > 0
    or mall.landings.any(landing => landing.floor == id and not landing.crowd.is_empty())
    or mall.escalators.any(
      each => mall.landings[each.to].floor == id and not each.riders.is_empty()
    )
}

fn link(mall: Mall, id: EscalatorId) -> Link {
  escalator = mall.escalators[id]
  Link {
    from: Int(mall.landings[escalator.from].floor),
    to: Int(mall.landings[escalator.to].floor),
  }
}

fn ways_out(mall: Mall, links: [Link]) -> List<Bool> {
  floors = graph.Graph.from_edges(mall.floors.size, links.map(each => (each.from, each.to)))
    else panic("every id is from this mall")
  floors.ancestors(mall.floors.map(floor => floor.has_exit))
}
