import ./helpers { ask, mall_of, pair, play, tower, values }
import ./rehearsals { rehearse }

test "staff's changes are recorded, but not those that change nothing" {
  var mall = mall_of("{pair}; stop east; stop east; step 5; close east; direction east down")
  play(edit mall, "speed east 2; speed east 1; open east; start east; start east")
  expect ask(edit mall, "events").lines() == [
    "ok lines=6",
    "event=1 time=0 escalator=east change=emergency_stopped cause=emergency_stop source=east since=0",
    "event=2 time=5 escalator=east change=closed",
    "event=3 time=5 escalator=east change=reversed direction=down",
    "event=4 time=5 escalator=east change=speed speed=1",
    "event=5 time=5 escalator=east change=opened",
    "event=6 time=5 escalator=east change=running",
  ]
}

test "a hold keeps its explanation after it's released" {
  mall = mall_of("{tower}; stop up3; arrive f0 99 f3; step 90; start up3; step 90")
  expect values(mall, "events 1", "change") == "held held running running running"
  expect values(mall, "events 1", "escalator") == "up2 up1 up3 up2 up1"
  expect values(mall, "events 1", "chain") == "up2 up2,up1"
}

test "the latest thousand events are kept, and come a hundred at a time" {
  var mall = mall_of(pair)
  for _ in 0..501 { play(edit mall, "close east; open east") }
  expect values(mall, "events", "lines") == "100"
  expect values(mall, "events", "event").starts_with("3 4 ")
  expect values(mall, "events 1000", "event") == "1001 1002"
  expect ask(edit mall, "events 1002") == "ok lines=0"
}

test "every stop and restart is recorded, with its reason" (seed: u64) {
  _ = rehearse(seed, (before, _, after) => {
    var motions = before.escalators.map(escalator => copy escalator.motion)
    for event in after.journal.after(before.journal.last_number) {
      expect event.time == after.time
      if event.what is :changed(id, :motion(motion)) { motions[Int(id)] = motion }
    }

    expect motions == after.escalators.map(escalator => copy escalator.motion)
  })
}

test "holds are still recorded after a day of rehearsing" {
  var mall = mall_of(tower)
  for _ in 0..144 { play(edit mall, "step 600") }
  play(edit mall, "stop up2; arrive f0 99 f3; step 60")
  expect values(mall, "events", "change") == "emergency_stopped held"
  expect values(mall, "events", "time") == "86400 86413"
}
