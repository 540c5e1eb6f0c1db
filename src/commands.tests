// Random rehearsals in random malls, held to the rules in NOTES.md after every command.
import ./comparisons { check_ways_out }
import ./floor { Goal }
import ./helpers { play, total }
import ./rehearsals { crowded_mall, rehearse, used_mall }

fn heading_for(mall: Mall, goal: Goal) -> Int {
  mall.floors.sum(
    floor => floor.groups.filter(group => group.goal == goal).sum(group => group.shoppers)
  )
    + mall.landings.sum(landing => landing.crowd.count(each => each == goal))
    + mall.escalators.sum(escalator => escalator.riders.count(rider => rider.goal == goal))
}

// How many shoppers have each floor as their goal, and last, how many have left or want to.
fn census(mall: Mall) -> List<Int> {
  mall.floors.map(floor => heading_for(mall, :floor(mall.find_floor(floor.name) catch _ {
    panic("no floor")
  }))) + [heading_for(mall, :exit) + mall.departed]
}

test "no landing overfills, and no shopper is lost, doubled or swapped" (seed: u64) {
  _ = rehearse(seed, (before, command, after) => {
    expect after.landings.all(landing => landing.crowd.size <= landing.capacity)
    expect census(after).sum() == after.arrived
    if command == "step 1" { expect census(after) == census(before) }
    for escalator in after.escalators {
      taken = escalator.riders.map(rider => rider.steps_left)
      expect Set.of(taken).size == taken.size and taken.is_sorted()
      expect taken.all(step => 1 <= step <= escalator.steps)
    }
  })
}

test "escalators start and reverse only when empty, and emergency stops stay" (seed: u64) {
  _ = rehearse(seed, (before, command, after) => {
    for at, was in before.escalators {
      now = after.escalators[at]
      if was.motion is not :running and now.motion is :running { expect now.riders.is_empty() }
      has_halted = was.motion is :running and now.motion is not :running
      expect now.halted_at == if has_halted { after.time } else { was.halted_at }
      if was.to != now.to { expect was.riders.is_empty() }
      is_restarted = command == "start {was.name}" and was.riders.is_empty()
      stays = was.motion is :emergency_stopped(_) and not is_restarted
      expect (now.motion is :emergency_stopped(_)) == (stays or command == "stop {was.name}")
    }
  })
}

test "a hold's cause is at its landing, or is that of the next escalator" (seed: u64) {
  _ = rehearse(seed, (before, _, after) => {
    for event in after.journal.after(before.journal.last_number) {
      :changed(held, :motion(:held(hold))) = event.what else continue
      expect hold.landing == after.escalators[held].to
      expect hold.capacity == after.landings[hold.landing].capacity
      expect hold.predicted > after.landings[hold.landing].capacity
      expect hold.cause.chain.last() == held

      outlets = after.escalators_from(hold.landing)
      is_inherited = after.journal.after(0).any(
        earlier => earlier.number < event.number
          and earlier.what is :changed(outlet, :motion(:held(next)))
          and outlets.has(outlet)
          and (next.cause.origin, next.cause.since) == (hold.cause.origin, hold.cause.since)
      )
      landing = after.landings[hold.landing]
      most_arrivals =
        after.escalators.sum(each => if each.to == hold.landing { each.speed } else { 0 })
      is_new = hold.cause.since == after.time and hold.cause.chain.size == 1
      is_here = match hold.cause.origin {
        :emergency_stop(id) =>
          outlets.has(id) and after.escalators[id].motion == :emergency_stopped(hold.cause.since)
        :closure(id) => outlets.has(id) and after.escalators[id].closed_since == hold.cause.since
        :slow_escalator(id) =>
          is_new and outlets.has(id) and before.escalators[id].motion is :running
        :narrow_doorway(id) => is_new and id == hold.landing and landing.doorway < landing.capacity
        :small_landing(id) => is_new and id == hold.landing and most_arrivals > landing.capacity
      }

      expect is_here or is_inherited
    }
  })
}

test "a reversal is refused exactly when it has riders or would trap someone" (seed: u64) {
  _ = rehearse(seed, (_, command, mall) => {
    if command != "step 1" or mall.time % 10 == 0 { check_ways_out(mall) }
  })
}

test "however long a crowd lasts, nobody is stranded on a stopped escalator" (seed: u64) {
  var mall = crowded_mall(seed, 9999)
  play(edit mall, "step 200")

  // At worst, ten full escalators of 15 steps empty onto one landing, a rider each second.
  for escalator in mall.escalators {
    if not escalator.is_running() {
      expect escalator.riders.is_empty() or mall.time - escalator.halted_at <= 150
    }
  }
}

test "once every escalator is back in service, everyone who has a route gets there" (seed: u64) {
  var mall = used_mall(seed)
  play(edit mall, "step 200")
  for at in 0..mall.escalators.size {
    if mall.escalators[at].motion is :emergency_stopped(_) { play(edit mall, "start e{at}") }
    play(edit mall, "open e{at}")
  }

  var quiet_seconds = 0
  while quiet_seconds < 3 {
    play(edit mall, "step 1")
    expect mall.time < 20_000
    is_quiet = mall.landings.all(landing => landing.crowd.is_empty())
      and mall.escalators.all(escalator => escalator.riders.is_empty())
    quiet_seconds = if is_quiet { quiet_seconds + 1 } else { 0 }
  }

  expect total(mall, "floors", "shoppers")
    == total(mall, "floors", "shopping") + total(mall, "floors", "no_route")
}
