// Who is blocked mostly shows in `floors`, and in which reversals are refused.
import ./comparisons { check_ways_out, reversal_of }
import ./helpers {
  ask, express, jam_with_queue, listed, longest_detour, mall_of, no_way_out, play, reply, total,
  tower, values,
}
import ./rehearsals {
  back_up, crowd_every_floor, floor_count, lone_party, start_and_open_all, used_mall,
}

// ## Who is blocked

test "the longest way around a stopped escalator is enough for a shopper not to be blocked" {
  (barrier, blocked) = each(("open", 0), ("close", 1))
  expect Blockage(mall_of("{longest_detour}; {barrier} long31")).on_landings[0] == blocked
}

test "a crowd jams nothing if it has a way around the stop" {
  mall = mall_of("{jam_with_queue(50)}; close spare; escalator around side l2 20")
  expect values(mall, "floors", "way_out") == "yes yes no"
}

test "being on a stopped escalator doesn't make a rider blocked" {
  script = "{tower}; escalator down1 l1 l0 20; escalator down2 l2 l0 20; arrive f0 1 f3"
  expect reply("{script}; step 3; stop up1", "direction down2 up") == "ok"
  expect reply("{script}; stop up1", "direction down2 up") == no_way_out("f2")
}

// ## The floors on a blocked shopper's way

test "a floor keeps its way out while a blocked crowd is about to be stranded on it" {
  var mall = mall_of("{express}; stop up2; arrive ground 500 cinema")
  expect ask(edit mall, "{each("direction", "changeover")} down1 up") == no_way_out("fashion")

  play(edit mall, "step 600")
  expect values(mall, "floors", "shoppers").words().get(1) == "22"
  expect values(mall, "floors", "way_out") == "yes yes yes"
}

test "it takes both a stop and a crowd to occupy a floor that's only on the way" {
  request = each("stop up2", "arrive ground 500 cinema")
  expect reply("{express}; {request}", "{each("direction", "changeover")} down1 up") == "ok"
}

// The ways to the roof by `east` and `west` tie, and the one by `far` passes two more doorways.
// Each of those floors has its own way out, and the roof has none.
const forks = "floor street 0 exit; floor east 1; floor west 2; floor far 3; floor roof 4;"
  + "landing s street 12 4; landing e east 12 4; landing w west 12 4; landing f far 12 4;"
  + "landing f2 far 12 4; landing r roof 12 4; escalator se s e 20; escalator sw s w 20;"
  + "escalator sf s f 20; escalator er e r 20; escalator wr w r 20; escalator fr f2 r 20;"
  + "escalator east e s 20; escalator west w s 20; escalator far f s 20;"
  + "stop er; close wr; stop fr; arrive street 1 roof"

fn occupied_forks(script: Str) -> Text {
  ["east", "west", "far"]
    .filter(floor => reply(script, "direction {floor} up") == no_way_out(floor))
    .join(" ")
}

test "a blocked shopper occupies the floors on each of their best routes, from where they are" {
  expect occupied_forks(forks) == "east west"
  expect occupied_forks("{forks}; step 1") == "east west"
  expect occupied_forks("{forks}; step 2") == "east"
  expect occupied_forks("{forks}; close se; close sw") == "far"
  expect occupied_forks("{forks}; start fr") == ""
}

test "a blocked shopper occupies the floors beyond the stop" {
  expect reply("{express}; stop up1; stop up2; arrive ground 1 cinema", "direction down1 up")
    == no_way_out("fashion")
}

// ## Stuck escalators

// Twelve shoppers are waiting on S for sr, and nothing is held yet.
const quiet_chain = "floor g 0 exit; floor m 1; floor t 2; floor s 3; floor r 4;"
  + "landing G g 12 4; landing M m 12 4; landing T t 12 4; landing T2 t 12 4; landing S s 12 4;"
  + "landing R r 12 4; escalator tm T M 10; escalator mg M G 10; escalator express T2 G 10;"
  + "escalator ms M S 10; escalator sr S R 10; stop sr; arrive m 12 r; step 30"

// Now ms is held for S, and those who wait for ms fill M, so tm is held too.
const chain = "{quiet_chain}; arrive t 40 s; step 60"

test "a way out isn't clear if it's held for as long as a stop further on lasts" {
  var mall = mall_of(chain)
  expect values(mall, "floors", "way_out") == "yes jammed yes no no"
  expect ask(edit mall, "{each("direction", "changeover")} express up") == no_way_out("t")

  play(edit mall, "arrive t 50 exit; step 600")
  expect ask(edit mall, "count")
    == "ok time=690 arrived=102 on_floors=25 on_landings=27 riding=0 departed=50"
}

test "a way out that's held for a stop further on is clear again as soon as the stop ends" {
  var mall = mall_of("{chain}; start sr")
  expect values(mall, "floors", "way_out") == "yes yes yes no no"

  play(edit mall, "direction express up; arrive t 50 exit; step 600")
  expect mall.departed == 50
}

test "a stuck escalator jams a way out, but takes away no feeder's turn" {
  var mall = mall_of("{chain}; resize M 20 4; escalator gm G M 10; arrive g 100 m; step 5")
  expect values(mall, "why tm", "state") == "held"
  expect listed(mall, "floors")[1].ends_with(" way_out=jammed")

  play(edit mall, "step 1")
  expect ask(edit mall, "why tm") == "ok state=running"
  expect listed(mall, "events").last() == "event=5 time=96 escalator=tm change=running"
  expect listed(mall, "floors")[1].ends_with(" way_out=jammed")
}

test "an escalator that isn't held isn't stuck, however many blocked shoppers are ahead of it" {
  expect values(mall_of(quiet_chain), "escalators", "state")
    == "running running running running emergency_stopped"
  expect values(mall_of(quiet_chain), "floors", "way_out") == "yes yes yes no no"
  expect reply(quiet_chain, "direction express up") == "ok"
}

test "a shopper who is blocked only by a stuck escalator occupies the floors on their way" {
  script = "floor wing 5; floor attic 6; landing W wing 12 4; landing A attic 12 4;"
    + "escalator aw A W 10; escalator wt W T 10; escalator ag A G 10; arrive attic 1 s"
  expect reply("{chain}; {script}", "direction wt up") == no_way_out("wing")
  expect reply("{quiet_chain}; {script}", "direction wt up") == "ok"
}

// Each landing is full of shoppers who only want to go one floor further.
test "one stop makes escalators stuck all the way down the tallest mall" {
  var mall = mall_of("floor f0 0; landing l0 f0 12 4")
  for i in 1..32 {
    play(edit mall, "floor f{i} {i} {if i == 31 { "exit" } else { "" }}; landing l{i} f{i} 12 4")
    play(edit mall, "escalator up{i} l{i - 1} l{i} 20")
  }

  play(edit mall, "stop up31")
  for i in reverse 0..30 { play(edit mall, "arrive f{i} 40 f{i + 2}; step 60") }
  expect Blockage(mall).on_landings[1..31] == List.filled(30, 12)

  play(edit mall, "start up31")
  expect Blockage(mall).on_landings == List.filled(32, 0)
}

test "a ring of held escalators isn't stuck, since it doesn't begin with a stop" {
  var mall = mall_of(
    "floor a 0 exit; floor b 1; floor c 2; landing A a 6 1; landing B b 12 6; landing C c 6 4;"
      + "escalator ab A B 60; escalator bc B C 60; escalator ca C A 20;"
      + "arrive b 5000 a; arrive c 5000 b; arrive a 5000 c; arrive a 5000 b"
  )
  while values(mall, "escalators", "state") != "held held held"
      or mall.landings.any(landing => landing.crowd.size <= landing.half_capacity()) {
    play(edit mall, "step 1")
  }

  expect values(mall, "floors", "way_out") == "yes yes yes"
}

// README.md gives this limit.
test "shoppers who wait for a stuck escalator aren't blocked if there's a longer way round" {
  var mall = mall_of(
    "{chain}; floor wing 5; landing W wing 12 4; escalator over G W 10; escalator back W S 10"
  )
  expect values(mall, "floors", "way_out") == "yes yes yes no no no"

  play(edit mall, "arrive m 1 exit; step 600")
  expect mall.departed == 0
}

// ## Random jams, backlogs and blocked parties

// Ordinary rehearsals seldom have a jam.
test "reversals and way_out go by the jams that form behind each stop" (seed: u64) {
  var start = used_mall(seed)
  start_and_open_all(edit start)

  for stopped in start.escalators {
    var mall = copy start
    crowd_every_floor(edit mall, 60, Int(stopped.to) % floor_count)
    play(edit mall, "step 2; stop {stopped.name}")
    for seconds in [1, 2, 4, 30] {
      play(edit mall, "step {seconds}")
      check_ways_out(mall)
    }
  }
}

test "reversals and way_out go by the jams that spread through many landings" (seed: u64) {
  back_up(seed, Int(seed % 4), mall => check_ways_out(mall))
}

test "reversals go by the floors on a blocked party's routes, wherever it is" (seed: u64) {
  for at in 0..10 { check_ways_out(lone_party(seed +% u64(at))) }
}

// Steps until everyone has got as far as they can.
fn settled(take mall: Mall) -> Mall {
  loop {
    before = copy mall
    play(edit mall, "step 60")
    if mall.floors == before.floors
        and mall.landings == before.landings
        and total(mall, "escalators", "riders") == 0 {
      return mall
    }
  }
}

// This doesn't go by the rules for jams. There are no shortcuts, since shoppers don't go around
// one.
test "once the queues have formed, a shopper gets out of any floor with a clear way" (seed: u64) {
  back_up(seed, 0, busy => {
    mall = settled(busy)
    for floor, way_out in values(mall, "floors", "way_out").words().list() {
      if way_out != "yes" { continue }
      var trial = copy mall
      play(edit trial, "arrive f{floor} 1 exit")
      expect settled(trial).departed == mall.departed + 1
    }
  })
}

// The floors where shoppers are left waiting, on the floor or one of its landings.
fn stranded_on(mall: Mall) -> List<FloorId> {
  var floors = mall.landings.filter(landing => landing.crowd.size > 0).map(landing => landing.floor)
  for id: FloorId, floor in mall.floors {
    if floor.groups.any(group => group.goal != :floor(id)) { floors.push(id) }
  }

  floors
}

// This doesn't go by the rule for occupied floors, but by where the shoppers really get to.
test "no reversal cuts off a floor where a party was going to be stranded" (seed: u64) {
  for at in 0..10 {
    mall = lone_party(seed +% u64(at))
    stranded = stranded_on(settled(mall))
    before = values(mall, "floors", "way_out").words().map(word => word != "no")
    for escalator in mall.escalators {
      var trial = copy mall
      _ = ask(edit trial, reversal_of(escalator))
      after = values(trial, "floors", "way_out").words().map(word => word != "no")
      expect stranded.all(floor => after[Int(floor)] or not before[Int(floor)])
    }
  }
}
