import ./helpers { ask, mall_of, pair, pair_with, play, tower, values }
import ./rehearsals { crowded_mall, rehearse }

test "stopping, closing and speed are separate controls" {
  var mall = mall_of("{pair}; stop east; close east; close west; speed east 3")
  expect values(mall, "escalators", "state") == "emergency_stopped running"
  expect values(mall, "escalators", "speed") == "3 2"

  play(edit mall, "start east; stop west; open west")
  expect values(mall, "escalators", "state") == "running emergency_stopped"
  expect values(mall, "escalators", "closed") == "yes no"
  expect not mall.escalators.any(escalator => escalator.is_in_service())
}

test "an escalator doesn't start with anyone on it" {
  var mall = mall_of("{pair}; arrive f0 1 f1; step 3; start east; stop east")
  expect ask(edit mall, "start east") == "error occupied escalator east has 1 on it"
  expect values(mall, "escalators", "state") == "emergency_stopped running"
}

test "a closed escalator carries its riders off, and takes no more" {
  mall = mall_of("{pair}; arrive f0 50 f1; step 4; close east; step 30")
  expect values(mall, "escalators", "riders") == "0 0"
  expect values(mall, "floors", "shopping") == "0 6"
}

test "riders walk off a stopped escalator, and only then can it start" {
  var mall = mall_of("{pair}; arrive f0 2 f1; step 2; stop east; step 17")
  expect ask(edit mall, "start east") == "error occupied escalator east has 1 on it"

  play(edit mall, "step 1")
  expect values(mall, "escalators", "riders") == "0 0"
  play(edit mall, "step 600")
  expect values(mall, "escalators", "state") == "emergency_stopped running"
  expect ask(edit mall, "start east") == "ok"
}

test "a full landing makes way for those who are walking off" {
  mall = mall_of("{tower}; stop up2; arrive f0 15 f2; step 9; stop up1; step 30")
  expect values(mall, "escalators", "riders") == "0 0 0"
  expect values(mall, "landings", "shoppers") == "0 12 0 0"
  expect values(mall, "floors", "shoppers") == "0 3 0 0"
}

test "an escalator doesn't reverse until it's empty" {
  var mall =
    mall_of("{pair}; arrive f0 1 f1; step 3; direction east up; {each("start", "stop")} east")
  expect ask(edit mall, "direction east down") == "error occupied escalator east has 1 on it"

  play(edit mall, "step 30; direction east down")
  expect values(mall, "escalators", "direction") == "down down"
  expect values(mall, "escalators", "to") == "l0 l0"
}

test "reversing ends a hold, but not an emergency stop" {
  var mall = mall_of("{tower}; stop up2; arrive f0 50 f3; step 60")
  expect values(mall, "escalators", "state") == "held emergency_stopped running"
  play(edit mall, "direction up1 down; direction up2 down")
  expect values(mall, "escalators", "state") == "running emergency_stopped running"
}

test "a running escalator can't keep riders stranded on the stopped one beside it" {
  var mall = mall_of("{pair_with(l1: "2 1")}; escalator twin l0 l1 4")
  play(edit mall, "speed east 1; speed twin 1; arrive f0 9999 f1; step 15; stop east; step 25")
  expect ask(edit mall, "start east") == "ok"
}

test "an emergency stop doesn't keep a held escalator's riders on it for longer" {
  var mall = mall_of("{tower}; escalator twin l0 l1 20; stop up2; arrive f0 500 f2; step 16")
  expect values(mall, "events 1", "escalator") == "up1 twin"

  if each(false, true) { play(edit mall, "stop up1") }
  play(edit mall, "step 15")
  expect values(mall, "escalators", "riders") == "0 0 0 16"
}

test "escalators start and reverse only when empty, and emergency stops stay" (seed: u64) {
  _ = rehearse(seed, (before, command, after) => {
    for at, was in before.escalators {
      now = after.escalators[at]
      if was.motion is not :running and now.motion is :running { expect now.riders.is_empty() }
      has_halted = was.motion is :running and now.motion is not :running
      expect now.halted_at == if has_halted { after.time } else { was.halted_at }
      if was.to != now.to { expect was.riders.is_empty() }
      is_restarted = command == "start {was.name}" and was.riders.is_empty()
      stays = was.motion is :emergency_stopped(_) and not is_restarted
      expect (now.motion is :emergency_stopped(_)) == (stays or command == "stop {was.name}")
    }
  })
}

test "however long a crowd lasts, nobody is stranded on a stopped escalator" (seed: u64) {
  var mall = crowded_mall(seed, 9999)
  play(edit mall, "step 200")

  // At worst, ten full escalators of 15 steps empty onto one landing, a rider each second.
  for escalator in mall.escalators {
    if not escalator.is_running() {
      expect escalator.riders.is_empty() or mall.time - escalator.halted_at <= 150
    }
  }
}
