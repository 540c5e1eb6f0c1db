import ./comparisons { check_next_second }
import ./explain
import ./helpers { ask, listed, mall_of, pair, play, total, tower, values }
import ./plain_second { World }
import ./plain_staff { PlainStaff, outcome }
import ./rehearsals {
  crowd_every_floor, crowded_mall, floor_count, random_evening, rehearse, start_and_open_all,
  used_mall,
}

test "a shopper crosses a landing, rides step by step, and leaves the mall" {
  var mall = mall_of("{pair}; arrive f1 1 exit")
  expect ask(edit mall, "step 1") == "ok time=1"
  expect values(mall, "landings", "shoppers") == "0 1"

  // Twenty steps take ten seconds, the last of which ends on the landing.
  for _ in 0..9 {
    play(edit mall, "step 1")
    expect values(mall, "escalators", "riders") == "0 1"
  }

  play(edit mall, "step 1")
  expect values(mall, "landings", "shoppers") == "1 0"
  play(edit mall, "step 1")
  expect values(mall, "floors", "shoppers") == "1 0"
  play(edit mall, "step 1")
  expect ask(edit mall, "count")
    == "ok time=13 arrived=1 on_floors=0 on_landings=0 riding=0 departed=1"
}

test "an escalator carries as many shoppers a second as its speed" {
  speed = each(1, 2, 3)
  var mall = mall_of("{pair}; speed west {speed}; arrive f1 999 exit; step 30")
  before = mall.departed
  play(edit mall, "step 10")
  expect mall.departed - before == 10 * speed
}

test "shoppers stay on the floor that they wanted, or where they are if there's no route" {
  mall = mall_of("{tower}; arrive f0 30 f3; arrive f0 5 f1; arrive f2 4 exit; step 90")
  expect values(mall, "floors", "shopping") == "0 5 0 30"
  expect values(mall, "floors", "shoppers") == "0 5 4 30"
}

test "shoppers cross a floor from one landing to another" {
  mall = mall_of(
    "{pair}; floor f2 2; landing far f1 12 4; landing top f2 12 4; escalator north far top 8;"
      + "arrive f0 9 f2; step 40"
  )
  expect values(mall, "floors", "shopping") == "0 0 9"
}

test "a large group doesn't keep a small one waiting" {
  mall = mall_of("{tower}; arrive f0 9999 f3; arrive f0 1 f1; step 15")
  expect values(mall, "floors", "shopping") == "0 1 0 0"
}

test "shoppers leave only by an exit, whatever its level" {
  level = each(-200, -1, 0, 1, 200)
  mall = mall_of(
    "floor shut {level}; floor open {level} exit; arrive shut 3 exit; arrive open 4 exit; arrive open 5 open; step 9"
  )
  expect values(mall, "floors", "shoppers") == "3 5"
  expect values(mall, "count", "departed") == "4"
}

test "once every escalator is back in service, everyone who has a route gets there" (seed: u64) {
  var mall = used_mall(seed)
  play(edit mall, "step 200")
  for at in 0..mall.escalators.size {
    if mall.escalators[at].motion is :emergency_stopped(_) { play(edit mall, "start e{at}") }
    play(edit mall, "open e{at}")
  }

  var quiet_seconds = 0
  while quiet_seconds < 3 {
    play(edit mall, "step 1")
    expect mall.time < 20_000
    is_quiet = mall.landings.all(landing => landing.crowd.is_empty())
      and mall.escalators.all(escalator => escalator.riders.is_empty())
    quiet_seconds = if is_quiet { quiet_seconds + 1 } else { 0 }
  }

  expect total(mall, "floors", "shoppers")
    == total(mall, "floors", "shopping") + total(mall, "floors", "no_route")
}

test "one long step does what as many steps of a second do" (seed: u64) {
  start = used_mall(seed)
  var slow = copy start
  for seconds in 1..=max_seconds {
    play(edit slow, "step 1")
    if seconds is 2 | 7 | 60 | 600 {
      var quick = copy start
      play(edit quick, "step {seconds}")
      expect quick == slow
    }
  }
}

test "each second's moves, holds, causes and releases agree with a plain version" (seed: u64) {
  _ = rehearse(seed, (before, command, after) => {
    if command == "step 1" {
      expect World.of(after) == plain_second.after_a_second(before)
    }
  })
}

// Ordinary rehearsals are too quiet for long chains and rings of holds.
test "each second agrees with the plain version when every floor is crowded" (seed: u64) {
  var mall = used_mall(seed)
  for goal in 0..floor_count { crowd_every_floor(edit mall, 60, goal) }
  start_and_open_all(edit mall)

  for _ in 0..100 { check_next_second(edit mall) }
}

test "working the controls of a stopped escalator never delays its riders" (seed: u64) {
  var mall = crowded_mall(seed, 999)

  for _ in 0..40 {
    before = copy mall
    play(edit mall, "step 1")
    for at, escalator in before.escalators {
      if escalator.is_running() or escalator.riders.is_empty() { continue }

      // It's closed in both, so that everyone else takes the same routes.
      var left_alone = copy before
      play(edit left_alone, "close e{at}; step 1")
      for control in ["stop e{at}", "speed e{at} 1", "open e{at}"] {
        var trial = copy before
        play(edit trial, "{control}; close e{at}; step 1")
        expect trial.escalators[at].riders.size == left_alone.escalators[at].riders.size
      }
    }
  }
}

test "an evening goes as it would if staff did it all by hand, a second at a time" (seed: u64) {
  (start, requests) = random_evening(seed)
  var mall = copy start, staff = PlainStaff { mall: start }
  for request in requests {
    seen = mall.journal.last_number
    before = copy mall
    reply = ask(edit mall, request)
    expect outcome(reply) == staff.handle(request)
    if reply.starts_with("error") { expect mall == before }
    if reply.starts_with("ok entry=") { expect reply == "ok entry={staff.notes.size}" }
    expect mall.journal.after(seen).map(event => explain.event(mall, event)) == staff.events[seen..]
    expect World.of(mall) == World.of(staff.mall)
    expect mall.landings == staff.mall.landings

    var lines = listed(staff.mall, "escalators")
    for at, escalator in start.escalators {
      if staff.changeovers.get(escalator.name) is some(waiting) {
        lines[at].add(" changeover={waiting.direction}")
      }
    }

    expect listed(mall, "escalators") == lines
    expect mall.timetable.entries.map(entry => (entry.number, entry.plan.next))
      == staff.notes.filter(note => note.times.size > 0).map(note => (note.number, note.times[0]))
  }
}
