// Makes up malls and rehearsals, for the tests of any module.
import random { Rng }
import ./helpers { ask, play }
import ./mall { Mall }

pub const floor_count = 4
const landing_count = 6  // Landing i is on floor i % floor_count.

// Tosses a coin.
pub fn either(edit rng: Rng, heads: Str, tails: Str) -> Text {
  if rng.below(2) == 0 { heads } else { tails }
}

fn random_goal(edit rng: Rng, floors: Int) -> Text {
  if rng.below(4) == 0 { "exit" } else { "f{rng.below(floors)}" }
}

// A landing's capacity and doorway.
fn random_size(edit rng: Rng) -> Text {
  doorway = if rng.below(5) == 0 { 20 } else { 1 + rng.below(3) }
  "{2 + rng.below(10)} {doorway}"
}

// The landings are few and small, so that escalators share them and are often held.
fn random_mall(edit rng: Rng) -> Mall {
  var mall = Mall()
  basements = rng.below(floor_count)
  for i in 0..floor_count {
    exit = if i == 0 or rng.below(8) == 0 { "exit" } else { "" }
    play(edit mall, "floor f{i} {i - basements} {exit}")
  }

  for i in 0..landing_count {
    play(edit mall, "landing l{i} f{i % floor_count} {random_size(edit rng)}")
  }

  wanted = 3 + rng.below(8)
  while mall.escalators.size < wanted {
    ends = "l{rng.below(landing_count)} l{rng.below(landing_count)}"
    _ = ask(edit mall, "escalator e{mall.escalators.size} {ends} {4 + rng.below(12)}")
  }

  mall
}

fn random_command(edit rng: Rng, mall: Mall) -> Text {
  escalator = "e{rng.below(mall.escalators.size)}"
  goal = random_goal(edit rng, floor_count)
  match rng.below(26) {
    0..=2 => "arrive f{rng.below(floor_count)} {1 + rng.below(40)} {goal}"
    3 => "send f{rng.below(floor_count)} {1 + rng.below(5)} {goal}"
    4 => "stop {escalator}"
    5 | 6 => "start {escalator}"
    7 => "close {escalator}"
    8 | 9 => "open {escalator}"
    10 => "speed {escalator} {1 + rng.below(3)}"
    11 => "direction {escalator} {either(edit rng, "up", "down")}"
    12 => "resize l{rng.below(landing_count)} {random_size(edit rng)}"
    else => "step 1"
  }
}

// Calls `check` with the mall before each command, the command, and the mall after it.
pub fn rehearse(seed: u64, check: fn(Mall, Str, Mall)) -> Mall {
  var rng = random.new(seed)
  var mall = random_mall(edit rng)
  for _ in 0..150 {
    before = copy mall
    command = random_command(edit rng, mall)
    if ask(edit mall, command).starts_with("error") { expect mall == before }
    check(before, command, mall)
  }

  mall
}

// A mall as a random rehearsal leaves it, with shoppers about and some escalators out of service.
pub fn used_mall(seed: u64) -> Mall {
  rehearse(seed, (_, _, _) => {})
}

// Brings that many shoppers to each floor of a used mall, all bound for one floor.
pub fn crowd_every_floor(edit mall: Mall, shoppers: Int, goal: Int) {
  for from in 0..floor_count { play(edit mall, "arrive f{from} {shoppers} f{goal}") }
}

pub fn crowded_mall(seed: u64, shoppers_per_floor: Int) -> Mall {
  var mall = used_mall(seed)
  crowd_every_floor(edit mall, shoppers_per_floor, Int(seed % floor_count))
  mall
}

// An escalator that has riders can't start, and stays stopped.
pub fn start_and_open_all(edit mall: Mall) {
  for at in 0..mall.escalators.size {
    _ = ask(edit mall, "start e{at}")
    play(edit mall, "open e{at}")
  }
}

// ## Evenings, which also have changeovers, entries and long steps

fn random_changeover(edit rng: Rng, mall: Mall) -> Text {
  "changeover e{rng.below(mall.escalators.size)} {either(edit rng, "up", "down")}"
}

fn random_repeat(edit rng: Rng, mall: Mall) -> Text {
  first = mall.time + rng.below(10)
  verb = either(edit rng, "arrive", "send")
  goal = random_goal(edit rng, floor_count)
  "every {1 + rng.below(6)} {first} {first - 1 + rng.below(30)}"
    + " {verb} f{rng.below(floor_count)} {1 + rng.below(4)} {goal}"
}

fn random_evening_command(edit rng: Rng, mall: Mall) -> Text {
  match rng.below(20) {
    0..=2 => random_changeover(edit rng, mall)
    3 | 4 => "step {2 + rng.below(20)}"
    5 | 6 => "at {mall.time + rng.below(15)} {random_changeover(edit rng, mall)}"
    7..=10 => "at {mall.time + rng.below(15)} {random_command(edit rng, mall)}"
    11 => random_repeat(edit rng, mall)
    12 => "cancel {(mall.timetable.entries.last()?.number else 0) - rng.below(4)}"
    else => random_command(edit rng, mall)
  }
}

// Returns a mall, and the requests of an evening there.
pub fn random_evening(seed: u64) -> (Mall, List<Text>) {
  var rng = random.new(seed)
  start = random_mall(edit rng)
  var mall = copy start, requests = List<Text>()
  for _ in 0..150 {
    request = random_evening_command(edit rng, mall)
    _ = ask(edit mall, request)
    requests.push(request)
  }

  (start, requests)
}

// ## Backlogs, which spread from one stop through many landings

const tree_floors = 7

// Each floor is joined to one lower floor, by an escalator each way. So there's only one route
// between any two floors, unless there are shortcuts.
fn random_tree(edit rng: Rng, shortcuts: Int) -> Mall {
  var mall = Mall()
  for i in 0..tree_floors {
    play(edit mall, "floor f{i} {i} {if i == 0 { "exit" } else { "" }}")
    for side in ["a", "b"] {
      play(edit mall, "landing {side}{i} f{i} {random_size(edit rng)}")
    }
  }

  for i in 1..tree_floors {
    below = if rng.below(4) == 0 { rng.below(i) } else { i - 1 }
    join(edit mall, edit rng, below, i)
    join(edit mall, edit rng, i, below)
  }

  for _ in 0..shortcuts {
    from = rng.below(tree_floors)
    join(edit mall, edit rng, from, (from + 1 + rng.below(tree_floors - 1)) % tree_floors)
  }

  mall
}

// Most escalators share a landing, since a floor between two landings ends a chain of holds.
fn join(edit mall: Mall, edit rng: Rng, from: Int, to: Int) {
  var ends = List<Text>()
  for floor in [from, to] {
    ends.push("{if rng.below(8) == 0 { "b" } else { "a" }}{floor}")
  }

  play(edit mall, "escalator e{mall.escalators.size} {ends.join(" ")} {4 + rng.below(12)}")
}

// Returns a mall in which some escalators are out of service, and one party has just set off.
pub fn lone_party(seed: u64) -> Mall {
  var rng = random.new(seed)
  var mall = random_tree(edit rng, rng.below(8))
  for _ in 0..4 {
    play(edit mall, "{either(edit rng, "stop", "close")} e{rng.below(mall.escalators.size)}")
  }

  goal = random_goal(edit rng, tree_floors)
  play(edit mall, "arrive f{rng.below(tree_floors)} {1 + rng.below(30)} {goal}")
  for _ in 0..rng.below(8) { play(edit mall, "step 1") }
  mall
}

// Stops or closes an escalator, and then works upstream from it. Each crowd rides a feeder of the
// last crowd's first escalator, and wants to go one floor further. Calls `check` after each.
pub fn back_up(seed: u64, shortcuts: Int, check: fn(Mall)) {
  var rng = random.new(seed)
  var mall = random_tree(edit rng, shortcuts)
  stopped = copy mall.escalators[rng.below(mall.escalators.size)]
  play(edit mall, "{either(edit rng, "stop", "close")} {stopped.name}")

  var next = copy stopped
  for _ in 0..6 {
    feeders = mall.escalators.filter(each => each.to == next.from and each.from != next.to)
    feeder = rng.choice(if feeders.is_empty() { mall.escalators } else { feeders })
      else panic("the mall has escalators")
    (from, goal) = (mall.landings[feeder.from].floor, mall.landings[next.to].floor)
    next = copy feeder
    play(
      edit mall,
      "arrive f{Int(from)} {1 + rng.below(30)} f{Int(goal)}; step {1 + rng.below(60)}",
    )
    check(mall)
  }
}
