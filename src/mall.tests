import ./helpers { ask, evening, mall_of, pair, play, values }
import ./rehearsals { rehearse }

test "floors are listed as they were described, until a reset" {
  var mall = mall_of("floor ground 0 exit; floor parking -1")
  expect ask(edit mall, "floor ground 3") == "error duplicate floor ground already exists"
  expect ask(edit mall, "floors").lines() == [
    "ok lines=2",
    "floor=ground level=0 exit=yes shoppers=0 shopping=0 no_route=0 way_out=yes",
    "floor=parking level=-1 exit=no shoppers=0 shopping=0 no_route=0 way_out=no",
  ]

  play(edit mall, "reset")
  expect ask(edit mall, "floors") == "ok lines=0"
}

test "each kind of part has its own names, and case matters" {
  var mall = mall_of(evening)
  for request in ["floor up1 5", "landing up1 up1 12 4", "floor Ground 6"] {
    expect ask(edit mall, request) == "ok"
  }

  expect ask(edit mall, "stop UP1") == "error not_found there is no escalator UP1"
  expect ask(edit mall, "stop up1") == "ok"
}

test "a mall's size is limited" {
  var mall = Mall()
  for i in 0..32 { play(edit mall, "floor f{i} {i}") }
  expect ask(edit mall, "floor more 0") == "error too_many a mall may have 32 floors"

  for i in 0..512 { play(edit mall, "landing l{i} f{i % 32} 10 2") }
  expect ask(edit mall, "landing more f0 10 2") == "error too_many a mall may have 512 landings"

  for i in 0..256 { play(edit mall, "escalator e{i} l0 l1 20") }
  expect ask(edit mall, "escalator more l0 l1 9") == "error too_many a mall may have 256 escalators"
}

test "an escalator's direction comes from the levels of its landings" {
  mall = mall_of(pair)
  expect values(mall, "landings", "floor") == "f0 f1"
  expect values(mall, "escalators", "to") == "l1 l0"
  expect values(mall, "escalators", "direction") == "up down"
}

test "a description that makes no sense is refused, and changes nothing" {
  (request, code) = each(
    ("landing l0 f1 10 2", "duplicate"),
    ("landing l2 roof 10 2", "not_found"),
    ("escalator east l0 l1 20", "duplicate"),
    ("escalator north l0 l9 20", "not_found"),
    ("escalator north l0 l0 20", "same_level"),
  )
  var mall = mall_of(pair)
  expect ask(edit mall, request).starts_with("error {code} ")
  expect mall == mall_of(pair)
}

test "arrivals are counted on their floor, and only those who are shopping can be sent on" {
  var mall = mall_of("{pair}; arrive f1 5 f1; arrive f1 2 f1; arrive f1 10 exit; arrive f0 1 f1")
  expect values(mall, "floors", "shopping") == "0 7"
  expect ask(edit mall, "send f1 8 exit") == "error too_few floor f1 has 7 shopping"
  expect ask(edit mall, "arrive f1 8 roof") == "error not_found there is no floor roof"

  play(edit mall, "send f1 3 exit; send f1 4 f0")
  expect values(mall, "floors", "shopping") == "0 0"
  expect values(mall, "floors", "shoppers") == "1 17"
  expect values(mall, "count", "arrived") == "18"
  expect values(mall, "count", "on_floors") == "18"
}

fn heading_for(mall: Mall, goal: Goal) -> Int {
  mall.floors.sum(
    floor => floor.groups.filter(group => group.goal == goal).sum(group => group.shoppers)
  )
    + mall.landings.sum(landing => landing.crowd.count(each => each == goal))
    + mall.escalators.sum(escalator => escalator.riders.count(rider => rider.goal == goal))
}

// How many shoppers have each floor as their goal, and last, how many have left or want to.
fn census(mall: Mall) -> List<Int> {
  mall.floors.map(floor => heading_for(mall, :floor(mall.find_floor(floor.name) catch _ {
    panic("no floor")
  }))) + [heading_for(mall, :exit) + mall.departed]
}

test "no landing overfills, and no shopper is lost, doubled or swapped" (seed: u64) {
  _ = rehearse(seed, (before, command, after) => {
    expect after.landings.all(landing => landing.crowd.size <= landing.capacity)
    expect census(after).sum() == after.arrived
    if command == "step 1" { expect census(after) == census(before) }
    for escalator in after.escalators {
      taken = escalator.riders.map(rider => rider.steps_left)
      expect Set.of(taken).size == taken.size and taken.is_sorted()
      expect taken.all(step => 1 <= step <= escalator.steps)
    }
  })
}
