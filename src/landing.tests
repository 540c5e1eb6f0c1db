import ./comparisons { check_next_second }
import ./explain
import ./helpers { ask, evening, listed, mall_of, play, values }
import ./mall { Mall }
import ./plain_second { World }
import ./rehearsals { random_evening, rehearse }

test "a resize shows at once, and is recorded only if it changes something" {
  var mall = mall_of(evening)
  var lines = listed(mall, "landings")
  lines[1] = "landing=turn floor=fashion capacity=6 doorway=2 shoppers=0"
  for _ in 0..2 {
    expect ask(edit mall, "resize turn 6 2") == "ok"
    expect listed(mall, "landings") == lines
    expect listed(mall, "events")
      == ["event=1 time=0 landing=turn change=resized capacity=6 doorway=2"]
  }

  play(edit mall, "step 5; resize turn 6 3; resize turn 7 3")
  expect listed(mall, "events 1") == [
    "event=2 time=5 landing=turn change=resized capacity=6 doorway=3",
    "event=3 time=5 landing=turn change=resized capacity=7 doorway=3",
  ]
}

test "a resize that makes no sense is refused, and changes nothing" {
  (request, code) = each(
    ("resize turn 1 4", "bad_number"),
    ("resize turn 101 4", "bad_number"),
    ("resize turn 12 0", "bad_number"),
    ("resize turn 12 21", "bad_number"),
    ("resize nope 1 4", "bad_number"),
    ("resize a=b 12 4", "bad_name"),
    ("resize nope 12 4", "not_found"),
    ("resize up1 12 4", "not_found"),
    ("resize turn 12", "usage"),
    ("resize turn 12 4 4", "usage"),
  )
  var mall = mall_of(evening)
  expect ask(edit mall, request).starts_with("error {code} ")
  expect mall == mall_of(evening)
}

expect listed(mall_of(evening), "help").has("resize LANDING CAPACITY DOORWAY")

const stopped_crowd = "arrive ground 500 cinema; step 60; stop up2; step 10"

test "holds go by a smaller capacity" {
  var mall = mall_of("{evening}; resize turn 6 4; {stopped_crowd}")
  expect ask(edit mall, "why up1")
    == "ok state=held landing=turn capacity=6 predicted=8"
      + " cause=emergency_stop source=up2 since=60 chain=up1"
  expect ask(edit mall, "count")
    == "ok time=70 arrived=500 on_floors=446 on_landings=15 riding=39 departed=0"
}

test "widening a doorway that was blamed lets the crowd through" {
  mall = mall_of("{evening}; resize foyer 20 1; arrive ground 500 cinema; step 60")
  var narrow = copy mall, wide = copy mall
  expect ask(edit narrow, "why up2").contains(" cause=narrow_doorway source=foyer since=46 ")

  play(edit narrow, "step 240")
  play(edit wide, "resize foyer 20 6; step 240")
  expect values(narrow, "floors", "shopping") == "0 0 249"
  expect values(wide, "floors", "shopping") == "0 0 474"
}

test "a larger landing restarts its feeder, and leaves an emergency stop in place" {
  mall = mall_of("{evening}; {stopped_crowd}; resize turn 80 4; step 40")
  expect listed(mall, "landings")[1].ends_with(" capacity=80 doorway=4 shoppers=42")
  expect values(mall, "escalators", "state") == "running emergency_stopped running running"
  expect mall.escalators[0].riders.size == 28
}

test "a hold is still explained by the capacity that it was made for" {
  var mall = mall_of("{evening}; {stopped_crowd}")
  (why, events) = (ask(edit mall, "why up1"), listed(mall, "events"))
  expect why.contains(" capacity=12 predicted=14 ")

  play(edit mall, "resize turn 80 4")
  expect ask(edit mall, "why up1") == why
  expect listed(mall, "events")[..events.size] == events
}

test "a landing shrinks as far as the crowd that's on it, and no further" {
  script = "{evening}; {stopped_crowd}; resize turn 80 4; step 40"
  var mall = mall_of(script)
  expect ask(edit mall, "resize turn 41 20") == "error occupied landing turn has 42 on it"
  expect mall == mall_of(script)

  // The 28 who are riding toward it don't count, since up1 is held before the next one is set down.
  play(edit mall, "resize turn 42 4; step 1")
  expect values(mall, "why up1", "capacity") == "42"
  expect values(mall, "why up1", "cause") == "emergency_stop"

  play(edit mall, "step 60")
  expect mall.landings[1].crowd.size == 42
  expect mall.escalators[0].riders.is_empty()
}

// Ordinary rehearsals seldom shrink a landing to just around its crowd.
test "the tightest resize changes nothing else, and the next second goes by it" (seed: u64) {
  _ = rehearse(seed, (_, command, before) => {
    if command != "step 1" or before.time % 5 != 0 { return }
    for at, landing in before.landings {
      shoppers = landing.crowd.size
      if shoppers < 3 { continue }

      var mall = copy before, lines = listed(before, "landings")
      expect ask(edit mall, "resize l{at} {shoppers - 1} 1").starts_with("error occupied ")
      expect mall == before

      play(edit mall, "resize l{at} {shoppers} 1")
      lines[at] = "{lines[at].cut_text(" capacity=").0} capacity={shoppers} doorway=1"
        + " shoppers={shoppers}"
      expect listed(mall, "landings") == lines
      expect mall.escalators == before.escalators and World.of(mall) == World.of(before)

      check_next_second(edit mall)
    }
  })
}

// The same empty mall, but each landing is described with other numbers and then resized.
fn by_resizing(model: Mall) -> Mall {
  var mall = Mall()
  for floor in model.floors {
    play(edit mall, "floor {floor.name} {floor.level} {if floor.has_exit { "exit" } else { "" }}")
  }

  for at, landing in model.landings {
    size = if at % 2 == 0 { "100 20" } else { "2 1" }
    play(edit mall, "landing {landing.name} {model.floors[landing.floor].name} {size}")
  }

  for escalator in model.escalators {
    ends = "{model.landings[escalator.from].name} {model.landings[escalator.to].name}"
    play(edit mall, "escalator {escalator.name} {ends} {escalator.steps}")
  }

  for landing in model.landings {
    play(edit mall, "resize {landing.name} {landing.capacity} {landing.doorway}")
  }

  mall
}

// Without their numbers.
fn events_after(mall: Mall, seen: Int) -> List<Text> {
  mall.journal.after(seen).map(event => explain.event(mall, event))
}

test "landings that are resized before anyone arrives act as if described that way" (seed: u64) {
  (start, requests) = random_evening(seed)
  var described = copy start, resized = by_resizing(start)
  resizes = resized.journal.last_number
  for request in requests + ["floors", "landings", "escalators", "timetable", "forecast 60"] {
    expect ask(edit resized, request) == ask(edit described, request)
    expect World.of(resized) == World.of(described)
  }

  expect events_after(resized, resizes) == events_after(described, 0)
}

test "a crowd that's waiting for a stopped escalator won't clear until that's started" {
  var mall = mall_of("{evening}; arrive ground 500 cinema; step 60; stop up2; close up1; step 600")
  expect ask(edit mall, "resize turn 6 4") == "error occupied landing turn has 12 on it"

  play(edit mall, "start up2; step 60")
  expect ask(edit mall, "resize turn 6 4") == "ok"
}
