import ./helpers { ask, mall_of, pair, play, tower, values }
import ./rehearsals { rehearse }

// The part of `why`'s reply that gives the cause.
fn cause_of(script: Str, escalator: Str) -> Text {
  var mall = mall_of(script)
  reply = ask(edit mall, "why {escalator}")
  reply.cut_text("cause=").1 else reply
}

test "each stop in a chain is explained by the first press of the emergency stop" {
  var mall = mall_of("{tower}; arrive f0 500 f3; step 60; stop up3; step 1; stop up3; step 60")
  expect ask(edit mall, "why up3")
    == "ok state=emergency_stopped cause=emergency_stop source=up3 since=60"
  expect ask(edit mall, "why up1")
    == "ok state=held landing=l1 capacity=12 predicted=14"
      + " cause=emergency_stop source=up3 since=60 chain=up2,up1"
}

expect cause_of(tower, "up1") == "ok state=running"

test "a closure is a cause" {
  expect cause_of("{tower}; step 7; close up3; arrive f0 500 f3; step 90", "up1")
    == "closure source=up3 since=7 chain=up2,up1"
}

test "a slower escalator is a cause" {
  expect cause_of("{tower}; speed up2 1; arrive f0 500 f3; step 25", "up1")
    .starts_with("slow_escalator source=up2 ")
}

test "a narrow doorway is a cause, and a few who wait for a stopped escalator don't hide it" {
  narrow = tower.replace("l1 f1 12 4", "l1 f1 12 1")
  expect cause_of("{narrow}; stop up2; arrive f0 2 f3; arrive f0 500 f1; step 25", "up1")
    .starts_with("narrow_doorway source=l1 ")
}

test "a landing that's too small for a second's riders is a cause" {
  small = pair.replace("l1 f1 12 4", "l1 f1 2 4")
  expect cause_of("{small}; speed east 3; arrive f0 500 f1; step 10", "east")
    .starts_with("small_landing source=l1 ")
}

test "a stop is blamed for the crowd that it diverts to the escalator beside it" {
  stopped = each("up2", "twin")
  twins = "{tower}; escalator twin l1 l2 20; speed up2 1; speed twin 1"
  expect cause_of("{twins}; arrive f0 500 f2; step 60; stop {stopped}; step 15", "up1")
    == "emergency_stop source={stopped} since=60 chain=up1"
}

test "of two emergency stops, the one that shoppers are waiting for is blamed" {
  script = "{tower}; escalator down l1 l0 20; stop up2; step 1; stop down; arrive f0 99 f3; step 60"
  expect cause_of(script, "up1") == "emergency_stop source=up2 since=0 chain=up1"
}

test "a chain that goes around a ring doesn't grow" {
  mall = mall_of(pair)
  (east, west) = (mall.find_escalator("east"), mall.find_escalator("west"))
  first = Cause { origin: :closure(west), since: 0 }.passed_to(east)
  expect first.passed_to(west).passed_to(east) == first
}

test "riders who walk off count among a second's arrivals, and not as a queue" {
  // Each second, one walks off up1 and two come off twin. Either way on would take all three.
  twins = "{tower.replace("l1 f1 12 4", "l1 f1 2 20")}; escalator twin l0 l1 20; speed up2 3"
  goal = each("f1", "f2")
  script = "{twins}; close twin; arrive f0 500 {goal}; step 15; stop up1; open twin; step 15"
  expect values(mall_of(script), "events", "cause") == "emergency_stop small_landing"
}

test "a doorway that could empty its landing every second is never blamed" (seed: u64) {
  _ = rehearse(seed, (before, _, after) => {
    for event in after.journal.after(before.journal.last_number) {
      :motion(:held(hold)) = event.change else continue
      if hold.cause.origin is :narrow_doorway(id) {
        expect after.landings[id].doorway < after.landings[id].capacity
      }
    }
  })
}

test "a slow escalator dates from the first hold that it causes, all the way up the chain" {
  mall = mall_of("{tower}; speed up3 1; arrive f0 500 f3; step 40")
  expect values(mall, "events 1", "chain") == "up2 up2,up1"
  expect values(mall, "events 1", "source") == "up3 up3"
  first_hold = values(mall, "events 1", "time").cut(' ').0
  expect values(mall, "events 1", "since") == "{first_hold} {first_hold}"
}

test "a stop is blamed for the crowd that it diverts to the doorway" {
  // Everyone who waits counts toward both, and the tie goes to the escalator.
  narrow = tower.replace("l1 f1 12 4", "l1 f1 12 1")
  detour = "{narrow}; landing far f1 12 4; escalator around far l2 20"
  expect cause_of("{detour}; step 3; stop up2; arrive f0 500 f2; step 25", "up1")
    == "emergency_stop source=up2 since=3 chain=up1"
}

test "a stop in the very first second is blamed ahead of a running escalator beside it" {
  stopped = each("up2", "twin")
  twins = "{tower}; escalator twin l1 l2 20; speed up2 1; speed twin 1"
  expect cause_of("{twins}; stop {stopped}; arrive f0 500 f2; step 25", "up1")
    == "emergency_stop source={stopped} since=0 chain=up1"
}

test "a stop is blamed for the crowd that it diverts, when others take that way too" {
  var mall = mall_of("{tower}; escalator express l1 l3 20; speed up2 1")
  play(edit mall, "arrive f0 500 f3; arrive f0 500 f2; step 60")
  expect values(mall, "forecast 600", "cause") == ""

  play(edit mall, "stop express; step 20")
  expect ask(edit mall, "why up1")
    .ends_with("cause=emergency_stop source=express since=60 chain=up1")
}
