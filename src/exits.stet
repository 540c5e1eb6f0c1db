// Which floors have a way to an exit, and whether a reversal would take one away.
import ./blockage { Blockage }
import ./escalator { Escalator }
import ./exits_spec
import ./floor { Goal }
import ./mall { EscalatorId, FloorId, Mall }

// Whether a floor has a clear way out, or only jammed ones, or none in service.
pub type WayOut = yes | jammed | no

// An escalator, by the floors that it goes from and to.
pub data Link { from: Int, to: Int }

// Which escalators a way out may use. The clear ones are those in service that aren't jammed.
pub type Usable = clear | in_service | all

// One for each floor.
pub fn best_ways_out(mall: Mall, blockage: Blockage) -> List<WayOut> {
  claim result.size == mall.floors.size
  claim every floor, best in result {
    (best is :yes) == exits_spec.has_way_out(mall, floor, :clear, blockage)
      and (best is :yes
        or (best is :jammed) == exits_spec.has_way_out(mall, floor, :in_service, blockage))
  }

  has_clear = ways_out(mall, links(mall, mall.escalators, :clear, blockage))
  has_working = ways_out(mall, links(mall, mall.escalators, :in_service, blockage))
  List.filled_by(mall.floors.size, at => {
    if has_clear[at] { WayOut.yes } else if has_working[at] { :jammed } else { :no }
  })
}

// An occupied floor that has no clear way out.
pub data Trap { floor: FloorId, shoppers: Int, way_out: WayOut }

pub fn traps(mall: Mall) -> List<Trap> {
  claim every trap in result { exits_spec.is_trapped(mall, Int(trap.floor), Blockage(mall)) }
  claim every floor in 0..mall.floors.size {
    if exits_spec.is_trapped(mall, floor, Blockage(mall)) {
      any trap in result { Int(trap.floor) == floor }
    }
  }

  blockage = Blockage(mall)
  best = best_ways_out(mall, blockage)
  var found = List<Trap>()
  for id: FloorId, floor in mall.floors {
    if best[Int(id)] is not :yes and is_occupied(mall, id, blockage) {
      found.push(Trap { floor: id, shoppers: floor.headcount(), way_out: best[Int(id)] })
    }
  }

  found
}

// Returns an occupied floor that would lose its last working way out, or else its last way out
// even if every escalator were put back in service, or else its last clear one.
pub fn cut_off_by_reversing(mall: Mall, id: EscalatorId) -> FloorId? {
  claim if result is some(floor) {
    exits_spec.would_be_cut_off(mall, Int(floor), id, Blockage(mall))
  }

  claim if result is none {
    every floor in 0..mall.floors.size {
      not exits_spec.would_be_cut_off(mall, floor, id, Blockage(mall))
    }
  }

  blockage = Blockage(mall)
  cut_off_among(mall, :in_service, id, blockage)
    else cut_off_among(mall, :all, id, blockage)
    else cut_off_among(mall, :clear, id, blockage)
}

// The reversed escalator always counts as usable, since staff close it to empty it first.
fn cut_off_among(
  mall: Mall,
  usable: Usable,
  reversed: EscalatorId,
  blockage: Blockage,
) -> FloorId? {
  claim if result is some(floor) {
    exits_spec.depends_on(mall, Int(floor), reversed, usable, blockage)
  }

  claim if result is none {
    every floor in 0..mall.floors.size {
      not exits_spec.depends_on(mall, floor, reversed, usable, blockage)
    }
  }

  now = link(mall, mall.escalators[reversed])
  others = links(mall, mall.escalators[..Int(reversed)], usable, blockage)
    + links(mall, mall.escalators[Int(reversed) + 1..], usable, blockage)
  before = ways_out(mall, others + [now])
  after = ways_out(mall, others + [Link { from: now.to, to: now.from }])
  for id: FloorId, _ in mall.floors {
    if before[Int(id)] and not after[Int(id)] and is_occupied(mall, id, blockage) { return id }
  }

  none
}

// Riders can't turn back, so they count as being on the floor ahead.
fn is_occupied(mall: Mall, id: FloorId, blockage: Blockage) -> Bool {
  claim result == exits_spec.is_occupied(mall, Int(id), blockage)

  mall.floors[id].headcount() > 0
    or mall.landings.any(landing => landing.floor == id and not landing.crowd.is_empty())
    or mall.escalators.any(
      each => mall.landings[each.to].floor == id and not each.riders.is_empty()
    )
    or is_a_goal(mall, id)
    or blockage.on_the_way[Int(id)]
}

fn is_a_goal(mall: Mall, id: FloorId) -> Bool {
  goal = Goal.floor(id)
  mall.floors.any(floor => floor.groups.any(group => group.goal == goal))
    or mall.landings.any(landing => landing.crowd.has(goal))
    or mall.escalators.any(each => each.riders.any(rider => rider.goal == goal))
}

fn links(mall: Mall, escalators: [Escalator], usable: Usable, blockage: Blockage) -> List<Link> {
  claim result == exits_spec.links_of(mall.landings, escalators, usable, blockage)

  escalators.filter(each => is_usable(mall, each, usable, blockage)).map(each => link(mall, each))
}

fn is_usable(mall: Mall, escalator: Escalator, usable: Usable, blockage: Blockage) -> Bool {
  match usable {
    :clear => escalator.is_in_service() and not is_jammed(mall, escalator, blockage)
    :in_service => escalator.is_in_service()
    :all => true
  }
}

// Nobody steps from the floor onto a landing that's half full, and a hold lasts while blocked
// shoppers keep the landing ahead over half full.
fn is_jammed(mall: Mall, escalator: Escalator, blockage: Blockage) -> Bool {
  blockage.on_landings[Int(escalator.from)] >= mall.landings[escalator.from].half_capacity()
    or blockage.on_landings[Int(escalator.to)] > mall.landings[escalator.to].half_capacity()
}

fn link(mall: Mall, escalator: Escalator) -> Link {
  Link {
    from: Int(mall.landings[escalator.from].floor),
    to: Int(mall.landings[escalator.to].floor),
  }
}

// Spreads back from the exits, a floor at a time.
fn ways_out(mall: Mall, links: [Link]) -> List<Bool> {
  claim terminates
  claim result.size == mall.floors.size
  claim every floor in 0..result.size {
    result[floor] == exits_spec.leads_out(mall.floors, links, floor)
  }

  var is_safe = mall.floors.map(floor => floor.has_exit)
  while links.first_where(each => is_safe[each.to] and not is_safe[each.from]) is some(next) {
    decreases is_safe.count(each => not each)
    invariant every floor in 0..is_safe.size {
      (if mall.floors[floor].has_exit { is_safe[floor] })
        and (if is_safe[floor] { exits_spec.leads_out(mall.floors, links, floor) })
    }

    proof exits_spec.one_ride_further(mall.floors, links, next)
    is_safe[next.from] = true
  }

  proof exits_spec.none_is_missed(mall.floors, links, is_safe)
  is_safe
}
