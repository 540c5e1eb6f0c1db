import ./helpers { longest_detour, mall_of, pair, tower, two_ends, values, way }
import ./names { Name }
import ./plain_routes { PlainRoutes }
import ./rehearsals { rehearse }

// The escalators that a shopper who stood at their start would take.
fn taken(script: Str, floor: Name) -> Text {
  mall = mall_of(script)
  routes = Routes(mall)
  goal = Goal.floor(mall.find_floor(floor))
  wanted = mall.escalators.filter(escalator => routes.leads_onto_escalator(goal, escalator))
  wanted.map(escalator => "{escalator.name}").join(" ")
}

const with_express = "{tower}; escalator express l0 l3 60"

test "shoppers take the fewest rides, and use all of the equally good escalators" {
  expect taken(tower, "f2") == "up1 up2"
  expect taken(with_express, "f3") == "up2 up3 express"
  expect taken("{pair}; escalator long l0 l1 50", "f1") == "east long"
}

test "shoppers go around an escalator that's out of service, if they can" {
  verb = each("stop", "close")
  expect taken("{with_express}; {verb} express", "f3") == "up1 up2 up3"
  expect taken("{tower}; {verb} up2", "f3") == "up1 up2 up3"
}

test "shoppers who have no route are reported" {
  mall = mall_of("{tower}; arrive f0 1 exit; arrive f2 2 f3; arrive f2 4 f1; arrive f2 8 exit")
  expect values(mall, "floors", "no_route") == "0 0 12 0"
}

test "shoppers pass any number of doorways to save one ride" {
  rides = each(2, 15)
  wanted = taken("{two_ends}; {way("few", rides, true)}; {way("many", rides + 1, false)}", "roof")
  expect wanted.words().has("few1") and not wanted.words().has("many1")
}

test "shoppers take the longest way that a mall can have to avoid a stopped escalator" {
  wanted =
    taken("{two_ends}; {way("long", 31, true)}; {way("short", 1, false)}; stop short1", "roof")
  expect wanted.words().has("long1") and not wanted.words().has("short1")
}

test "a shopper doesn't need a stopped escalator while the longest way around it is open" {
  (barrier, needing) = each(("open", 0), ("close", 1))
  mall = mall_of("{longest_detour}; {barrier} long31")
  expect Routes(mall).count_needing_stopped_or_closed(mall.landings[0]) == needing
}

test "the routes agree with a plain version" (seed: u64) {
  _ = rehearse(seed, (_, command, mall) => {
    if command == "step 1" { return }
    (routes, plain) = (Routes(mall), PlainRoutes(mall))
    for goal in plain_routes.goals(mall) {
      for id: LandingId, landing in mall.landings {
        floor = landing.floor
        expect routes.has_route(goal, floor) == plain.has_route(goal, floor)
        expect routes.needs_stopped_or_closed(goal, floor)
          == plain.needs_stopped_or_closed(goal, floor)
        expect routes.leads_onto_landing(goal, floor, id) == plain.enters(goal, floor, id)
        expect routes.leads_onto_floor(goal, id, floor) == plain.leaves(goal, id, floor)
      }

      for escalator in mall.escalators {
        expect routes.leads_onto_escalator(goal, escalator) == plain.rides(goal, escalator)
        expect routes.would_use(goal, escalator) == plain.would_ride(goal, escalator)
      }
    }
  })
}
