// What a way to an exit is, for the claims about reversals. None of these functions is ever run,
// and they share no helper with exits.stet, which they check.
part proofs/exits_spec

import ./blockage { Blockage }
import ./escalator { Escalator }
import ./exits { Link, Usable }
import ./floor { Floor, Goal }
import ./landing { Landing }
import ./mall { EscalatorId, LandingId, Mall }

// ## Ways out

spec data Rides { count: Int }

// Whether some number of rides leads from this floor to one that has an exit.
pub spec fn leads_out(floors: [Floor], links: [Link], floor: Int) -> Bool {
  any rides: Rides { leads_out_within(floors, links, floor, rides.count) }
}

spec fn leads_out_within(floors: [Floor], links: [Link], floor: Int, rides: Int) -> Bool {
  decreases rides

  if not 0 <= floor < floors.size { return false }
  if floors[floor].has_exit { return true }
  rides > 0 and any link in links {
    link.from == floor and leads_out_within(floors, links, link.to, rides - 1)
  }
}

spec fn floor_of(landings: [Landing], id: LandingId) -> Int {
  if Int(id) < landings.size { Int(landings[Int(id)].floor) } else { -1 }
}

spec fn link_of(landings: [Landing], escalator: Escalator) -> Link {
  Link { from: floor_of(landings, escalator.from), to: floor_of(landings, escalator.to) }
}

spec fn may_use(
  landings: [Landing],
  escalator: Escalator,
  usable: Usable,
  blockage: Blockage,
) -> Bool {
  match usable {
    :clear => is_in_service(escalator) and not is_jammed(landings, escalator, blockage)
    :in_service => is_in_service(escalator)
    :all => true
  }
}

spec fn is_in_service(escalator: Escalator) -> Bool {
  escalator.closed_since is none and escalator.motion is not :emergency_stopped(_)
}

spec fn is_jammed(landings: [Landing], escalator: Escalator, blockage: Blockage) -> Bool {
  blocked_over_half(landings, escalator.from, blockage) >= 0
    or blocked_over_half(landings, escalator.to, blockage) > 0
}

spec fn blocked_over_half(landings: [Landing], id: LandingId, blockage: Blockage) -> Int {
  if Int(id) >= landings.size or Int(id) >= blockage.on_landings.size { return -1 }
  blockage.on_landings[Int(id)] - landings[Int(id)].capacity / 2
}

pub spec fn links_of(
  landings: [Landing],
  escalators: [Escalator],
  usable: Usable,
  blockage: Blockage,
) -> [Link] {
  escalators
    .filter(each => may_use(landings, each, usable, blockage))
    .map(each => link_of(landings, each))
}

pub spec fn has_way_out(mall: Mall, floor: Int, usable: Usable, blockage: Blockage) -> Bool {
  leads_out(mall.floors, links_of(mall.landings, mall.escalators, usable, blockage), floor)
}

// Someone is on the floor, on one of its landings or riding toward one, or has it as their goal. Or
// it's on a blocked shopper's way.
pub spec fn is_occupied(mall: Mall, floor: Int, blockage: Blockage) -> Bool {
  (0 <= floor < mall.floors.size and mall.floors[floor].groups.size > 0)
    or (any landing in mall.landings { Int(landing.floor) == floor and landing.crowd.size > 0 })
    or (any each in mall.escalators {
      floor_of(mall.landings, each.to) == floor and each.riders.size > 0
    })
    or is_a_goal(mall, floor)
    or (0 <= floor < blockage.on_the_way.size and blockage.on_the_way[floor])
}

spec fn is_a_goal(mall: Mall, floor: Int) -> Bool {
  (any each in mall.floors {
    any group in each.groups { is_floor(group.goal, floor) }
  })
    or (any each in mall.landings {
      any goal in each.crowd { is_floor(goal, floor) }
    })
    or (any each in mall.escalators {
      any rider in each.riders { is_floor(rider.goal, floor) }
    })
}

spec fn is_floor(goal: Goal, floor: Int) -> Bool { goal is :floor(id) and Int(id) == floor }

pub spec fn is_trapped(mall: Mall, floor: Int, blockage: Blockage) -> Bool {
  is_occupied(mall, floor, blockage) and not has_way_out(mall, floor, :clear, blockage)
}

// ## The harm

// Every occupied floor that had a way out still has one. That goes for the escalators that are in
// service, for all of them, and for the clear ones, with the same shoppers counted as blocked.
pub spec fn keeps_ways_out(was: Mall, now: Mall, blockage: Blockage) -> Bool {
  keeps_ways_out_among(was, now, :in_service, blockage)
    and keeps_ways_out_among(was, now, :all, blockage)
    and keeps_ways_out_among(was, now, :clear, blockage)
}

spec fn keeps_ways_out_among(was: Mall, now: Mall, usable: Usable, blockage: Blockage) -> Bool {
  every floor in 0..was.floors.size {
    if is_occupied(was, floor, blockage) and has_way_out(was, floor, usable, blockage) {
      has_way_out(now, floor, usable, blockage)
    }
  }
}

// ## The rule

pub spec fn would_be_cut_off(mall: Mall, floor: Int, id: EscalatorId, blockage: Blockage) -> Bool {
  depends_on(mall, floor, id, :in_service, blockage)
    or depends_on(mall, floor, id, :all, blockage)
    or depends_on(mall, floor, id, :clear, blockage)
}

// Beside the other usable escalators, this one gives an occupied floor a way out as it runs now,
// and wouldn't if it ran the other way.
pub spec fn depends_on(
  mall: Mall,
  floor: Int,
  id: EscalatorId,
  usable: Usable,
  blockage: Blockage,
) -> Bool {
  if Int(id) >= mall.escalators.size { return false }
  now = link_of(mall.landings, mall.escalators[id])
  others = other_links(mall, id, usable, blockage)
  is_occupied(mall, floor, blockage)
    and leads_out(mall.floors, others + [now], floor)
    and not leads_out(mall.floors, others + [Link { from: now.to, to: now.from }], floor)
}

spec fn other_links(mall: Mall, id: EscalatorId, usable: Usable, blockage: Blockage) -> [Link] {
  if Int(id) >= mall.escalators.size { return [] }
  links_of(mall.landings, mall.escalators[..Int(id)], usable, blockage)
    + links_of(mall.landings, mall.escalators[Int(id) + 1..], usable, blockage)
}
