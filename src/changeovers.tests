import ./helpers { ask, evening, listed, mall_of, pair, pair_with, play, values }

fn line_of(mall: Mall, escalator: Str) -> Text {
  listed(mall, "escalators").first_where(line => line.starts_with("escalator={escalator} "))
    else panic("it isn't listed")
}

// up2 is full of riders at time 20, and would be empty at 34 if it were closed then.
const busy = "{evening}; arrive fashion 100 cinema; step 20"

test "a changeover closes a busy escalator, and reverses and opens it once it's empty" {
  var mall = mall_of("{evening}; arrive ground 500 cinema; step 60; changeover up2 down; step 13")
  expect line_of(mall, "up2")
    .ends_with("direction=up steps=30 speed=2 state=running closed=yes riders=2 changeover=down")
  expect ask(edit mall, "why up1").contains("cause=closure source=up2 since=60")

  play(edit mall, "step 1")
  expect line_of(mall, "up2")
    .ends_with("direction=down steps=30 speed=2 state=running closed=no riders=0")
  expect listed(mall, "events 2") == [
    "event=3 time=74 escalator=up2 change=reversed direction=down",
    "event=4 time=74 escalator=up2 change=opened",
  ]
}

test "an empty escalator changes over at once" {
  expect mall_of("{pair}; changeover east down")
    == mall_of("{pair}; close east; direction east down; open east")
}

test "a changeover is refused for a way out, and fails if that's lost while it waits" {
  script = "{evening}; arrive cinema 100 exit; step 10"
  var mall = mall_of(script)
  expect ask(edit mall, "changeover down2 up")
    == "error no_way_out floor cinema would have no way to an exit"
  expect mall == mall_of(script)
  expect ask(edit mall, "events") == "ok lines=0"

  play(edit mall, "escalator down3 foyer balcony 30; changeover down2 up; stop down3; step 60")
  expect listed(mall, "events 2") == [
    "event=3 time=24 escalator=down2 change=changeover_failed floor=cinema",
    "event=4 time=24 escalator=down2 change=opened",
  ]
  expect line_of(mall, "down2").contains("direction=down")
}

test "an emergency stop doesn't call a changeover off, and outlasts it" {
  mall = mall_of("{busy}; changeover up2 down; step 2; stop up2; step 60")
  expect listed(mall, "events 2") == [
    "event=3 time=46 escalator=up2 change=reversed direction=down",
    "event=4 time=46 escalator=up2 change=opened",
  ]
  expect line_of(mall, "up2").ends_with("state=emergency_stopped closed=no riders=0")
}

test "an escalator that was closed before its changeover stays closed" {
  mall = mall_of("{busy}; close up2; changeover up2 down; step 60")
  expect listed(mall, "events 1")
    == ["event=2 time=34 escalator=up2 change=reversed direction=down"]
  expect line_of(mall, "up2").ends_with("closed=yes riders=0")
}

test "a changeover to the present direction calls one off, and restores the barrier" {
  mall = mall_of("{busy}; changeover up2 down; step 2; changeover up2 up; step 60")
  expect listed(mall, "events") == [
    "event=1 time=20 escalator=up2 change=closed",
    "event=2 time=22 escalator=up2 change=opened",
  ]
  expect mall_of("{busy}; close up2; changeover up2 down; step 2; changeover up2 up")
    == mall_of("{busy}; close up2; step 2")
}

test "open and close call a changeover off, and leave the barrier as asked" {
  (before, verb) = (each("open", "close"), each("open", "close"))
  expect mall_of("{busy}; {before} up2; changeover up2 down; step 2; {verb} up2")
    == mall_of("{busy}; close up2; step 2; {verb} up2")
}

test "a changeover that's waiting or isn't needed does nothing" {
  barrier = "{busy}; {each("open", "close")} up2"
  expect mall_of("{barrier}; changeover up2 up") == mall_of(barrier)

  waiting = "{barrier}; changeover up2 down; step 2"
  expect mall_of("{waiting}; changeover up2 down; direction up2 up") == mall_of(waiting)
}

// Either way down may be reversed, but not both.
const two_ways_down = "{pair}; direction east down; arrive f1 100 exit; step 5"

test "a waiting changeover is no way out, and may be repeated even if it's bound to fail" {
  var mall = mall_of("{two_ways_down}; changeover east up")
  expect ask(edit mall, "changeover west up").starts_with("error no_way_out ")

  play(edit mall, "stop west")
  expect ask(edit mall, "changeover east up") == "ok"
}

test "changeovers that finish together go in the order that escalators were added" {
  mall = mall_of(
    "{two_ways_down}; escalator spare l1 l0 20; changeover west up; changeover east up;"
      + "close spare; step 30"
  )

  // east fails and is opened, which gives f1 the way out that lets west be reversed.
  expect listed(mall, "events 4") == [
    "event=5 time=14 escalator=east change=changeover_failed floor=f1",
    "event=6 time=14 escalator=east change=opened",
    "event=7 time=14 escalator=west change=reversed direction=up",
    "event=8 time=14 escalator=west change=opened",
  ]
}

test "shoppers use the reversed escalator within the same step" {
  mall = mall_of(
    "{pair}; close west; arrive f0 9 f1; arrive f1 5 exit; step 9; changeover east down; step 60"
  )
  expect values(mall, "count", "departed") == "5"
}

test "a reset clears a changeover" {
  expect mall_of("{busy}; changeover up2 down; reset; {evening}") == mall_of(evening)
}

test "a changeover fails at once if those who wait for it jam the other way out" {
  var mall = mall_of(
    "{pair_with(l1: "12 6")}; floor f2 2; landing l2 f2 12 4;"
      + "escalator up2 l1 l2 20; escalator express l2 l0 20; arrive f1 50 f2; step 1"
  )
  play(edit mall, "changeover up2 down")
  expect values(mall, "events", "change") == "closed changeover_failed opened"
}
