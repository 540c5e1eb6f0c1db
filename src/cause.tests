import random { Rng }
import ./helpers { ask, mall_of, pair, pair_with, play, tower, tower_with, values }
import ./landing { Landing }
import ./rehearsals { rehearse }

// The part of `why`'s reply that gives the cause.
fn cause_of(script: Str, escalator: Str) -> Text {
  var mall = mall_of(script)
  reply = ask(edit mall, "why {escalator}")
  reply.cut_text("cause=").1 else reply
}

test "each stop in a chain is explained by the first press of the emergency stop" {
  var mall = mall_of("{tower}; arrive f0 500 f3; step 60; stop up3; step 1; stop up3; step 60")
  expect ask(edit mall, "why up3")
    == "ok state=emergency_stopped cause=emergency_stop source=up3 since=60"
  expect ask(edit mall, "why up1")
    == "ok state=held landing=l1 capacity=12 predicted=14"
      + " cause=emergency_stop source=up3 since=60 chain=up2,up1"
}

expect cause_of(tower, "up1") == "ok state=running"

test "a closure is a cause" {
  expect cause_of("{tower}; step 7; close up3; arrive f0 500 f3; step 90", "up1")
    == "closure source=up3 since=7 chain=up2,up1"
}

test "a slower escalator is a cause" {
  expect cause_of("{tower}; speed up2 1; arrive f0 500 f3; step 25", "up1")
    .starts_with("slow_escalator source=up2 ")
}

test "a narrow doorway is a cause, and a few who wait for a stopped escalator don't hide it" {
  narrow = tower_with(l1: "12 1")
  expect cause_of("{narrow}; stop up2; arrive f0 2 f3; arrive f0 500 f1; step 25", "up1")
    .starts_with("narrow_doorway source=l1 ")
}

test "a landing that's too small for a second's riders is a cause" {
  small = pair_with(l1: "2 4")
  expect cause_of("{small}; speed east 3; arrive f0 500 f1; step 10", "east")
    .starts_with("small_landing source=l1 ")
}

test "a stop is blamed for the crowd that it diverts to the escalator beside it" {
  stopped = each("up2", "twin")
  twins = "{tower}; escalator twin l1 l2 20; speed up2 1; speed twin 1"
  expect cause_of("{twins}; arrive f0 500 f2; step 60; stop {stopped}; step 15", "up1")
    == "emergency_stop source={stopped} since=60 chain=up1"
}

test "of two emergency stops, the one that shoppers are waiting for is blamed" {
  script = "{tower}; escalator down l1 l0 20; stop up2; step 1; stop down; arrive f0 99 f3; step 60"
  expect cause_of(script, "up1") == "emergency_stop source=up2 since=0 chain=up1"
}

test "a chain that goes around a ring doesn't grow" {
  mall = mall_of(pair)
  (east, west) = (mall.find_escalator("east"), mall.find_escalator("west"))
  first = Cause { origin: :closure(west), since: 0 }.passed_to(east)
  expect first.passed_to(west).passed_to(east) == first
}

test "riders who walk off count among a second's arrivals, and not as a queue" {
  // Each second, one walks off up1 and two come off twin. Either way on would take all three.
  twins = "{tower_with(l1: "2 20")}; escalator twin l0 l1 20; speed up2 3"
  goal = each("f1", "f2")
  script = "{twins}; close twin; arrive f0 500 {goal}; step 15; stop up1; open twin; step 15"
  expect values(mall_of(script), "events", "cause") == "emergency_stop small_landing"
}

test "a hold's cause is at its landing, or is that of the next escalator" (seed: u64) {
  _ = rehearse(seed, (before, _, after) => {
    for event in after.journal.after(before.journal.last_number) {
      :changed(held, :motion(:held(hold))) = event.what else continue
      expect hold.landing == after.escalators[held].to
      expect hold.capacity == after.landings[hold.landing].capacity
      expect hold.predicted > after.landings[hold.landing].capacity
      expect hold.cause.chain.last() == held

      outlets = after.escalators_from(hold.landing)
      is_inherited = after.journal.after(0).any(
        earlier => earlier.number < event.number
          and earlier.what is :changed(outlet, :motion(:held(next)))
          and outlets.has(outlet)
          and (next.cause.origin, next.cause.since) == (hold.cause.origin, hold.cause.since)
      )
      landing = after.landings[hold.landing]
      most_arrivals =
        after.escalators.sum(each => if each.to == hold.landing { each.speed } else { 0 })
      is_new = hold.cause.since == after.time and hold.cause.chain.size == 1
      is_here = match hold.cause.origin {
        :emergency_stop(id) =>
          outlets.has(id) and after.escalators[id].motion == :emergency_stopped(hold.cause.since)
        :closure(id) => outlets.has(id) and after.escalators[id].closed_since == hold.cause.since
        :slow_escalator(id) =>
          is_new and outlets.has(id) and before.escalators[id].motion is :running
        :narrow_doorway(id) => is_new and id == hold.landing and landing.doorway < landing.capacity
        :small_landing(id) => is_new and id == hold.landing and most_arrivals > landing.capacity
      }

      expect is_here or is_inherited
    }
  })
}

test "a doorway that could empty its landing every second is never blamed" (seed: u64) {
  // A cause is passed up a chain even after a resize, so it's judged as of the second that it
  // began.
  var landings_at = Map<Int, List<Landing>>()
  _ = rehearse(seed, (before, _, after) => {
    if after.time != before.time { landings_at[after.time] = after.landings }
    for event in after.journal.after(before.journal.last_number) {
      :changed(_, :motion(:held(hold))) = event.what else continue
      if hold.cause.origin is :narrow_doorway(id) {
        landings = landings_at.get(hold.cause.since) else panic("a hold began in that second")
        expect landings[Int(id)].doorway < landings[Int(id)].capacity
      }
    }
  })
}

test "a doorway that has been widened is still the cause of the holds behind its hold" {
  var mall = mall_of("{tower}; resize l2 12 1; arrive f0 500 f2")
  while not mall.escalators[1].is_held() { play(edit mall, "step 1") }
  since = mall.time

  play(edit mall, "resize l2 12 20; step 10")
  expect ask(edit mall, "why up1")
    .ends_with("cause=narrow_doorway source=l2 since={since} chain=up2,up1")
}

test "a slow escalator dates from the first hold that it causes, all the way up the chain" {
  mall = mall_of("{tower}; speed up3 1; arrive f0 500 f3; step 40")
  expect values(mall, "events 1", "chain") == "up2 up2,up1"
  expect values(mall, "events 1", "source") == "up3 up3"
  first_hold = values(mall, "events 1", "time").cut(' ').0
  expect values(mall, "events 1", "since") == "{first_hold} {first_hold}"
}

test "a stop is blamed for the crowd that it diverts to the doorway" {
  // Everyone who waits counts toward both, and the tie goes to the escalator.
  narrow = tower_with(l1: "12 1")
  detour = "{narrow}; landing far f1 12 4; escalator around far l2 20"
  expect cause_of("{detour}; step 3; stop up2; arrive f0 500 f2; step 25", "up1")
    == "emergency_stop source=up2 since=3 chain=up1"
}

test "a stop in the very first second is blamed ahead of a running escalator beside it" {
  stopped = each("up2", "twin")
  twins = "{tower}; escalator twin l1 l2 20; speed up2 1; speed twin 1"
  expect cause_of("{twins}; stop {stopped}; arrive f0 500 f2; step 25", "up1")
    == "emergency_stop source={stopped} since=0 chain=up1"
}

test "a stop is blamed for the crowd that it diverts, when others take that way too" {
  var mall = mall_of("{tower}; escalator express l1 l3 20; speed up2 1")
  play(edit mall, "arrive f0 500 f3; arrive f0 500 f2; step 60")
  expect values(mall, "forecast 600", "cause") == ""

  play(edit mall, "stop express; step 20")
  expect ask(edit mall, "why up1")
    .ends_with("cause=emergency_stop source=express since=60 chain=up1")
}

// `feeder` brings a lasting crowd with several goals to `hub`. From there, out2, out3 and out4 go
// to floors that are also joined to each other, and perhaps to the far side of the hub's floor.
fn random_junction(edit rng: Rng) -> Mall {
  var mall = mall_of("floor f0 0 exit; floor f1 1; landing l0 f0 100 20; landing far f1 100 20")
  play(edit mall, "landing hub f1 {4 + rng.below(20)} {1 + rng.below(3)}")
  play(edit mall, "escalator feeder l0 hub {4 + rng.below(30)}; speed feeder {2 + rng.below(2)}")
  for i in 2..=4 {
    play(edit mall, "floor f{i} {i}; landing l{i} f{i} 100 20; escalator out{i} hub l{i} 4")
    play(edit mall, "speed out{i} {1 + rng.below(2)}")
    if rng.below(3) == 0 { play(edit mall, "escalator around{i} far l{i} 4") }
    if rng.below(4) == 0 {
      play(edit mall, "escalator twin{i} hub l{i} 4; speed twin{i} 1")
    }
  }

  for (from, to) in [(2, 3), (3, 4), (4, 2)] {
    play(edit mall, "escalator on{from} l{from} l{to} 4; speed on{from} 3")
  }

  var goals: List<Int> = [1, 2, 3, 4]
  rng.shuffle(edit goals)
  for goal in goals.first_items(1 + rng.below(4)) { play(edit mall, "arrive f0 9999 f{goal}") }
  mall
}

test "holds that wouldn't happen without a stop or closure at their landing blame it" (seed: u64) {
  var rng = random.new(seed)
  var mall = random_junction(edit rng)
  while values(mall, "forecast 300", "cause") != "" { mall = random_junction(edit rng) }
  play(edit mall, "step {1 + rng.below(40)}")

  for (verb, cause) in [("stop", "emergency_stop"), ("close", "closure")] {
    for outlet in ["out2", "out3", "out4"] {
      var trial = copy mall
      play(edit trial, "{verb} {outlet}; step 120")
      for line in ask(edit trial, "events").lines() {
        if line.contains("change=held") {
          expect line.ends_with("cause={cause} source={outlet} since={mall.time} chain=feeder")
        }
      }
    }
  }
}

test "a few who were diverted don't hide an escalator that's too slow without them" {
  script = "{tower}; escalator express l1 l3 20; speed up2 1; stop express; arrive f0 500 f2"
  delay = each(1..=12)
  expect cause_of("{script}; step {delay}; arrive f0 2 f3; step {30 - delay}", "up1")
    .starts_with("slow_escalator source=up2 ")
}

test "a hold passes its cause on, when its shoppers crowd the escalator beside it" {
  // Those for f3 may go by `side` or by up2, which those for f2 need as well.
  roomy = tower_with(l2: "100 4")
  var mall = mall_of(
    "{roomy}; floor wing 2; landing wing wing 12 4; escalator side l1 wing 20;"
      + "escalator last wing l3 20; speed up2 1; arrive f0 999 f3; arrive f0 999 f2; step 60"
  )
  expect values(mall, "forecast 600", "cause") == ""

  // Both ways to f3 end at a stop, so neither is better, but the small landing fills first.
  play(edit mall, "stop last; stop up3")
  expect values(mall, "forecast 60", "source") == "last last"
  expect values(mall, "forecast 60", "chain") == "side side,up1"
}

// This is as far as rule 5 in NOTES.md goes. README.md gives this limit.
test "a crowd that's diverted to another landing blames that landing's bottleneck" {
  var mall = mall_of("{tower}; escalator express l0 l2 20; speed up2 1; arrive f0 5000 f2; step 60")
  expect values(mall, "forecast 600", "cause") == ""

  play(edit mall, "stop express")
  expect values(mall, "forecast 600", "cause") == "slow_escalator"
  expect values(mall, "forecast 600", "source") == "up2"
}
