import ./helpers { mall_of, pair, tower, values }
import ./names { Name }

// The escalators that a shopper who stood at their start would take.
fn taken(script: Str, floor: Name) -> Text {
  mall = mall_of(script)
  routes = Routes(mall)
  goal = Goal.floor(mall.find_floor(floor))
  wanted = mall.escalators.filter(escalator => routes.leads_onto_escalator(goal, escalator))
  wanted.map(escalator => "{escalator.name}").join(" ")
}

const with_express = "{tower}; escalator express l0 l3 60"

test "shoppers take the fewest rides, and use all of the equally good escalators" {
  expect taken(tower, "f2") == "up1 up2"
  expect taken(with_express, "f3") == "up2 up3 express"
  expect taken("{pair}; escalator long l0 l1 50", "f1") == "east long"
}

test "shoppers go around an escalator that's out of service, if they can" {
  verb = each("stop", "close")
  expect taken("{with_express}; {verb} express", "f3") == "up1 up2 up3"
  expect taken("{tower}; {verb} up2", "f3") == "up1 up2 up3"
}

test "shoppers who have no route are reported" {
  mall = mall_of("{tower}; arrive f0 1 exit; arrive f2 2 f3; arrive f2 4 f1; arrive f2 8 exit")
  expect values(mall, "floors", "no_route") == "0 0 12 0"
}
