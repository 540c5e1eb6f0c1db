import random { Rng }
import ./comparisons { check_next_second }
import ./helpers { ask, evening, mall_of, merge, pair, play, tower, tower_with, values }
import ./plain_routes { PlainRoutes }
import ./rehearsals { crowded_mall }

// Each different list of the escalators' states over the next two minutes.
fn changes_of_state(edit mall: Mall) -> List<Text> {
  var states = List<Text>()
  for _ in 0..120 {
    states.push(values(mall, "escalators", "state"))
    play(edit mall, "step 1")
  }

  states.dedup()
  states
}

test "the escalators upstream of an emergency stop are held in turn, and released in turn" {
  var mall = mall_of("{tower}; arrive f0 500 f3; step 60; stop up3")
  expect changes_of_state(edit mall) == [
    "running running emergency_stopped",
    "running held emergency_stopped",
    "held held emergency_stopped",
  ]

  play(edit mall, "start up3")
  expect changes_of_state(edit mall)
    == ["held held running", "held running running", "running running running"]
}

test "an escalator is held while its landing is still nearly empty" {
  mall = mall_of("{tower}; stop up2; arrive f0 500 f3; step 13")
  expect values(mall, "escalators", "state") == "held emergency_stopped running"
  expect mall.landings[1].crowd.size == 4
}

test "a crowd that exactly fits holds nothing, and one more shopper does" {
  (shoppers, state) = each((12, "running"), (13, "held"))
  mall = mall_of("{tower}; stop up2; arrive f0 {shoppers} f3; step 60")
  expect values(mall, "escalators", "state") == "{state} emergency_stopped running"
}

test "a small landing that drains as fast as it fills holds nothing" {
  small = tower_with(l0: "4 2", l1: "4 2", l2: "4 2", l3: "4 2")
  var mall = mall_of("{small}; arrive f0 500 f3")
  expect changes_of_state(edit mall) == ["running running running"]
}

test "of two feeders, only the busier is held if that's enough" {
  var mall = mall_of("{pair}; escalator north l0 l1 20; speed north 3")
  play(edit mall, "landing side f0 12 4; escalator south side l1 20; close east; arrive f0 999 f1")
  expect changes_of_state(edit mall)[1] == "running running held running"
}

test "escalators that are held for each other's landings don't wait forever" {
  var mall = mall_of("{tower}; escalator down3 l3 l2 20; escalator down2 l2 l1 4; stop down2")
  play(edit mall, "arrive f3 200 f1; step 60; arrive f0 200 f2; step 120")
  expect values(mall, "landings", "shoppers") == "4 12 11 4"  // One made way for walkers.

  // Now up2 waits for l2, which only down2 can clear, and down2 for l1, which only up2 can.
  // So up2 is released, although l2 is still crowded.
  play(edit mall, "start down2; step 1")
  expect values(mall, "escalators", "state") == "held running running held held"
  play(edit mall, "step 600; step 600")
  expect values(mall, "floors", "shopping") == "0 200 200 0"
}

test "an emergency stop of a held escalator isn't released" {
  mall = mall_of("{tower}; stop up2; arrive f0 50 f3; step 60; stop up1; start up2; step 600")
  expect values(mall, "escalators", "state") == "emergency_stopped running running"
}

test "staff may start an empty held escalator, and the landing stays safe" {
  var mall = mall_of("{evening}; stop up2; arrive ground 500 cinema; step 600")
  expect ask(edit mall, "start up1") == "ok"
  expect ask(edit mall, "why up1") == "ok state=running"

  play(edit mall, "step 600")
  expect ask(edit mall, "why up1")
    == "ok state=held landing=turn capacity=12 predicted=14"
      + " cause=emergency_stop source=up2 since=0 chain=up1"
  expect ask(edit mall, "count")
    == "ok time=1200 arrived=500 on_floors=480 on_landings=20 riding=0 departed=0"
}

test "a hold ends when the landing ahead is down to half, and no sooner" {
  capacity = each(12, 13)
  sized = tower_with(l1: "{capacity} 4")
  var mall = mall_of("{sized}; speed up2 1; stop up2; arrive f0 20 f3; step 60; start up2")
  for _ in 0..capacity {
    play(edit mall, "step 1")
    expect mall.escalators[0].is_held() == (mall.landings[1].crowd.size > 6)
  }
}

test "a feeder gets its turn once it has been held and empty for 30 seconds" {
  var mall = mall_of("{merge}; step 60")
  expect values(mall, "why A", "state") == "held"

  play(edit mall, "step 1")
  expect ask(edit mall, "why A") == "ok state=running"
  expect ask(edit mall, "events 3") == "ok lines=1\nevent=4 time=61 escalator=A change=running"

  play(edit mall, "step 57")
  expect values(mall, "events 4", "escalator") == "B A A B"
  expect values(mall, "events 4", "change") == "held held running running"
  expect values(mall, "events 4", "time") == "68 71 118 118"
}

test "a forecast takes turns into account" {
  mall = mall_of("{merge}; step 60")
  expect values(mall, "forecast 60", "escalator") == "B A"
  expect values(mall, "forecast 60", "floor") == "b middle top"  // These have no way out.
  expect values(mall, "forecast 60", "time") == "68 71 120 120 120"
}

test "a turn never ends an emergency stop" {
  mall = mall_of("{merge}; step 60; stop A; step 600")
  expect values(mall, "escalators", "state") == "emergency_stopped running running"
}

test "everyone gets through a landing whose feeders take turns" {
  var mall = mall_of(merge)
  for _ in 0..26 { play(edit mall, "step 600") }
  expect values(mall, "floors", "shopping") == "0 0 0 15000"
}

test "a hold behind an emergency stop gets no turn, and keeps its explanation" {
  var mall = mall_of("{evening}; arrive ground 500 cinema; step 60; stop up2; step 600")
  expect values(mall, "events", "change") == "emergency_stopped held"
  expect ask(edit mall, "why up1")
    == "ok state=held landing=turn capacity=12 predicted=14"
      + " cause=emergency_stop source=up2 since=60 chain=up1"
}

test "an escalator that nobody waits for isn't released with the ring beside it" {
  var mall = mall_of("{tower}; escalator down3 l3 l2 20; escalator down2 l2 l1 4; stop down2")
  play(edit mall, "escalator twin l1 l2 20; arrive f3 200 f1; step 60; arrive f0 200 f2; step 120")
  expect mall.escalators[5].is_held() and mall.escalators[5].riders.is_empty()

  play(edit mall, "close twin; start down2; step 1")
  expect values(mall, "escalators", "state") == "held running running held held held"
}

// Steps a mall with a stopwatch on each escalator that's held and empty, and expects none to be
// passed over. Another escalator is seen to deliver if it ran with a rider within reach of its end.
fn watch_turns(take mall: Mall) {
  plain = PlainRoutes(mall)
  var waits = List.filled(mall.escalators.size, 0)
  for _ in 0..200 {
    before = copy mall.escalators
    play(edit mall, "step 1")
    var fed = Set<LandingId>()
    for at, was in before {
      is_due = was.riders.any(rider => rider.steps_left <= was.speed)
      if is_due and mall.escalators[at].motion is :running { fed.add(was.to) }
    }

    for at, was in before {
      is_waiting =
        was.motion is :held(_) and was.riders.is_empty() and mall.escalators[at].motion is :held(_)
      waits[at] = if is_waiting { waits[at] + 1 } else { 0 }
      is_passed_over = waits[at] >= 30 and fed.has(was.to)
      ahead = mall.landings[was.to]
      expect not is_passed_over
        or 2 * ahead.crowd.count(goal => plain.needs_stopped_or_closed(goal, ahead.floor))
          > ahead.capacity
    }
  }
}

// Several feeders bring lasting crowds to `hub`, and `onward` takes them away. A few shoppers may
// be left on the hub, waiting for `shut`.
fn random_merge(edit rng: Rng) -> Mall {
  capacity = 4 + rng.below(12)
  var mall = mall_of(
    "floor hub 0; floor top 1; floor roof 2; landing hub hub {capacity} {1 + rng.below(6)};"
      + "landing top top 100 20; landing roof roof 100 20; escalator shut hub roof 4; stop shut;"
      + "escalator onward hub top 4; speed onward {1 + rng.below(2)}"
  )
  for i in 0..2 + rng.below(3) {
    play(edit mall, "floor f{i} -1; landing l{i} f{i} 12 4; arrive f{i} 9999 top")
    play(edit mall, "escalator e{i} l{i} hub {4 + rng.below(30)}; speed e{i} {1 + rng.below(3)}")
  }

  if rng.below(2) == 0 {
    play(edit mall, "arrive f0 {capacity / 2 + rng.below(3) - 1} roof")
  }

  mall
}

test "no feeder of a merge is passed over for its turn" (seed: u64) {
  var rng = random.new(seed)
  for _ in 0..5 { watch_turns(random_merge(edit rng)) }
}

test "no escalator of a crowded mall is passed over for its turn" (seed: u64) {
  watch_turns(crowded_mall(seed, 999))
}

// Unlike `watch_turns`, this catches a turn that comes too soon.
test "the turns at a merge agree with the plain version" (seed: u64) {
  var rng = random.new(seed)
  var mall = random_merge(edit rng)
  for _ in 0..150 { check_next_second(edit mall) }
}
