// Why the search for ways out is exact, and why an allowed reversal traps nobody.
part of exits_spec

pub proof fn one_ride_further(floors: [Floor], links: [Link], link: Link) {
  require links.has(link), 0 <= link.from < floors.size, leads_out(floors, links, link.to)
  claim leads_out(floors, links, link.from)

  prove every rides: Rides {
    if leads_out_within(floors, links, link.to, rides.count) {
      leads_out_within(floors, links, link.from, Rides { count: max(rides.count, 0) + 1 }.count)
    }
  }
}

// Flags that cover the exits, and can't spread any further, cover every floor that has a way out.
pub proof fn none_is_missed(floors: [Floor], links: [Link], flags: [Bool]) {
  require cannot_spread(floors, links, flags)
  claim every floor in 0..flags.size {
    if leads_out(floors, links, floor) { flags[floor] }
  }

  prove every rides: Rides {
    every floor in 0..flags.size {
      if leads_out_within(floors, links, floor, rides.count) { flags[floor] }
    }
  } by {
    none_is_missed_within(floors, links, flags, rides.count)
  }
}

spec fn cannot_spread(floors: [Floor], links: [Link], flags: [Bool]) -> Bool {
  flags.size == floors.size
    and (every floor in 0..flags.size {
      if floors[floor].has_exit { flags[floor] }
    })
    and every link in links {
      if 0 <= link.from < flags.size and 0 <= link.to < flags.size and flags[link.to] {
        flags[link.from]
      }
    }
}

proof fn none_is_missed_within(floors: [Floor], links: [Link], flags: [Bool], rides: Int) {
  require cannot_spread(floors, links, flags)
  claim every floor in 0..flags.size {
    if leads_out_within(floors, links, floor, rides) { flags[floor] }
  }

  decreases rides

  if rides > 0 { none_is_missed_within(floors, links, flags, rides - 1) }
}

// A way out stays if none of its links is taken away.
proof fn more_links(floors: [Floor], few: [Link], many: [Link]) {
  require every link in few { many.has(link) }
  claim every floor in 0..floors.size {
    if leads_out(floors, few, floor) { leads_out(floors, many, floor) }
  }

  prove every rides: Rides {
    every floor in 0..floors.size {
      if leads_out_within(floors, few, floor, rides.count) {
        leads_out_within(floors, many, floor, rides.count)
      }
    }
  } by {
    more_links_within(floors, few, many, rides.count)
  }
}

proof fn more_links_within(floors: [Floor], few: [Link], many: [Link], rides: Int) {
  require every link in few { many.has(link) }
  claim every floor in 0..floors.size {
    if leads_out_within(floors, few, floor, rides) { leads_out_within(floors, many, floor, rides) }
  }

  decreases rides

  if rides > 0 { more_links_within(floors, few, many, rides - 1) }
}

// A link adds no way out, unless it leads from a floor that has none to a floor that has one.
proof fn useless_link(floors: [Floor], links: [Link], extra: Link, floor: Int) {
  require leads_out(floors, links, extra.from) or not leads_out(floors, links, extra.to)
  claim if leads_out(floors, links + [extra], floor) { leads_out(floors, links, floor) }

  prove every rides: Rides {
    if leads_out_within(floors, links + [extra], floor, rides.count) {
      leads_out(floors, links, floor)
    }
  } by {
    useless_link_within(floors, links, extra, rides.count)
  }
}

proof fn useless_link_within(floors: [Floor], links: [Link], extra: Link, rides: Int) {
  require leads_out(floors, links, extra.from) or not leads_out(floors, links, extra.to)
  claim every floor in 0..floors.size {
    if leads_out_within(floors, links + [extra], floor, rides) { leads_out(floors, links, floor) }
  }

  decreases rides

  if rides > 0 { useless_link_within(floors, links, extra, rides - 1) }

  prove every link in links {
    if 0 <= link.from < floors.size and leads_out(floors, links, link.to) {
      leads_out(floors, links, link.from)
    }
  } by {
    one_ride_further(floors, links, link)
  }
}

spec fn changes_only(was: Mall, now: Mall, id: EscalatorId) -> Bool {
  now.floors == was.floors
    and now.landings == was.landings
    and Int(id) < was.escalators.size
    and now.escalators.size == was.escalators.size
    and now.escalators[..Int(id)] == was.escalators[..Int(id)]
    and now.escalators[Int(id) + 1..] == was.escalators[Int(id) + 1..]
}

// The usable links are the others, and this escalator's own if it may be used.
proof fn split_links(mall: Mall, id: EscalatorId, usable: Usable, blockage: Blockage) {
  require Int(id) < mall.escalators.size

  spec whole = links_of(mall.landings, mall.escalators, usable, blockage)
  spec others = other_links(mall, id, usable, blockage)
  spec own = link_of(mall.landings, mall.escalators[id])
  claim every link: Link {
    whole.has(link)
      == (others.has(link)
        or (may_use(mall.landings, mall.escalators[id], usable, blockage) and link == own))
  }

  (ahead, behind) = (mall.escalators[..Int(id)], mall.escalators[Int(id) + 1..])
  prove whole
    == links_of(mall.landings, ahead, usable, blockage)
      + links_of(mall.landings, [mall.escalators[id]], usable, blockage)
      + links_of(mall.landings, behind, usable, blockage)
}

proof fn reversal_keeps(
  was: Mall,
  now: Mall,
  id: EscalatorId,
  usable: Usable,
  blockage: Blockage,
  floor: Int,
) {
  require changes_only(was, now, id), 0 <= floor < was.floors.size
  require not depends_on(was, floor, id, usable, blockage),
    is_occupied(was, floor, blockage),
    has_way_out(was, floor, usable, blockage)
  claim has_way_out(now, floor, usable, blockage)

  before = links_of(was.landings, was.escalators, usable, blockage)
  after = links_of(now.landings, now.escalators, usable, blockage)
  others = other_links(was, id, usable, blockage)
  own = link_of(was.landings, was.escalators[id])
  split_links(was, id, usable, blockage)
  split_links(now, id, usable, blockage)

  // The floor has a way out that doesn't use this escalator, which may be jammed once it's
  // reversed.
  more_links(was.floors, before, others + [own])

  // That's because it has one whichever way this escalator runs, and only one of those can help.
  if leads_out(was.floors, others, own.from) {
    useless_link(was.floors, others, own, floor)
  } else {
    useless_link(was.floors, others, Link { from: own.to, to: own.from }, floor)
  }

  more_links(was.floors, others, after)
}

// Following the rule prevents the harm, whether the escalator is then reversed or closed.
pub proof fn allowed_reversal_is_safe(was: Mall, now: Mall, id: EscalatorId, blockage: Blockage) {
  require changes_only(was, now, id)
  require every floor in 0..was.floors.size { not would_be_cut_off(was, floor, id, blockage) }
  claim keeps_ways_out(was, now, blockage)

  prove every usable: Usable {
    every floor in 0..was.floors.size {
      if is_occupied(was, floor, blockage)
          and has_way_out(was, floor, usable, blockage)
          and not depends_on(was, floor, id, usable, blockage) {
        has_way_out(now, floor, usable, blockage)
      }
    }
  } by {
    reversal_keeps(was, now, id, usable, blockage, floor)
  }
}

// An escalator that runs the same way, and hasn't left service, takes no way out away.
pub proof fn opening_is_safe(was: Mall, now: Mall, id: EscalatorId, blockage: Blockage) {
  require changes_only(was, now, id)
  require now.escalators[id].from == was.escalators[id].from,
    now.escalators[id].to == was.escalators[id].to
  require if is_in_service(was.escalators[id]) { is_in_service(now.escalators[id]) }
  claim keeps_ways_out(was, now, blockage)

  prove every usable: Usable { keeps_ways_out_among(was, now, usable, blockage) } by {
    split_links(was, id, usable, blockage)
    split_links(now, id, usable, blockage)
    more_links(
      was.floors,
      links_of(was.landings, was.escalators, usable, blockage),
      links_of(now.landings, now.escalators, usable, blockage),
    )
  }
}
