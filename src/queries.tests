import ./helpers { ask, mall_of, pair, total }
import ./rehearsals { rehearse }

test "landings and escalators are listed in full" {
  var mall = mall_of("{pair}; arrive f0 50 f1; step 3; speed east 3; close west; stop west")
  expect ask(edit mall, "landings").lines() == [
    "ok lines=2",
    "landing=l0 floor=f0 capacity=12 doorway=4 shoppers=6",
    "landing=l1 floor=f1 capacity=12 doorway=4 shoppers=0",
  ]
  expect ask(edit mall, "escalators").lines() == [
    "ok lines=2",
    "escalator=east from=l0 to=l1 direction=up steps=20 speed=3 state=running closed=no riders=4",
    "escalator=west from=l1 to=l0 direction=down steps=20 speed=2 state=emergency_stopped"
      + " closed=yes riders=0",
  ]
}

test "what callers are told adds up, and count agrees with the listings" (seed: u64) {
  _ = rehearse(seed, (_, _, mall) => {
    on_floors = total(mall, "floors", "shoppers")
    on_landings = total(mall, "landings", "shoppers")
    riding = total(mall, "escalators", "riders")
    expect total(mall, "count", "on_floors") == on_floors
    expect total(mall, "count", "on_landings") == on_landings
    expect total(mall, "count", "riding") == riding
    expect total(mall, "count", "arrived")
      == on_floors + on_landings + riding + total(mall, "count", "departed")
  })
}
