import ./helpers { ask, evening, express, listed, mall_of, pair, play, tower, values }

fn reply(script: Str, request: Str) -> Text {
  var mall = mall_of(script)
  ask(edit mall, request)
}

fn no_way_out(floor: Str) -> Text {
  "error no_way_out floor {floor} would have no way to an exit"
}

test "the only way down can be reversed only while nobody depends on it" {
  expect reply(pair, "direction west up") == "ok"

  on_floor = "arrive f1 1 f1"
  on_landing = "arrive f1 1 exit; step 1"
  riding_toward_it = "arrive f0 1 f1; step 3"
  shopper = each(on_floor, on_landing, riding_toward_it)
  expect reply("{pair}; {shopper}", "direction west up") == no_way_out("f1")
}

test "stopping or closing the way out first doesn't get around the rule" {
  verb = each("stop", "close")
  expect reply("{pair}; arrive f1 1 f1; {verb} west", "direction west up") == no_way_out("f1")
}

test "another way out only helps if it's in service" {
  spare = "{pair}; escalator spare l1 l0 20; arrive f1 1 f1"
  expect reply(spare, "direction west up") == "ok"
  expect reply("{spare}; {each("stop", "close")} spare", "direction west up") == no_way_out("f1")
}

test "a floor further up is protected, even while its own way down is stopped" {
  downward = "{tower}; direction up1 down; direction up2 down; arrive f2 1 f2"
  expect reply("{downward}; {each("start", "stop")} up2", "direction up1 up") == no_way_out("f2")
}

test "floors that are already cut off can be mended, one reversal at a time" {
  var mall = mall_of("{tower}; arrive f1 1 exit; arrive f2 1 exit")
  expect values(mall, "floors", "way_out") == "yes no no no"
  play(edit mall, "direction up2 down; direction up1 down; step 30")
  expect values(mall, "floors", "way_out") == "yes yes yes no"
  expect mall.departed == 2

  play(edit mall, "stop up2")
  expect values(mall, "floors", "way_out") == "yes yes no no"
}

test "the top of the tallest mall depends on its lowest escalator" {
  var mall = mall_of("floor f0 0 exit; landing l0 f0 12 4")
  for i in 1..32 { play(edit mall, "floor f{i} {i}; landing l{i} f{i} 12 4") }
  for i in reverse 1..32 { play(edit mall, "escalator down{i} l{i} l{i - 1} 20") }
  play(edit mall, "arrive f31 1 f31")
  expect ask(edit mall, "direction down1 up") == no_way_out("f31")
}

test "a crowd that's on its way to a floor keeps that floor's way out" {
  var mall = mall_of("{evening}; arrive ground 500 cinema; step 10")
  expect ask(edit mall, "direction down2 up") == no_way_out("cinema")

  play(edit mall, "step 600")
  expect values(mall, "floors", "shopping") == "0 0 500"
  expect values(mall, "floors", "way_out") == "yes yes yes"
}

test "one shopper's goal occupies a floor, wherever they are, and even with no route to it" {
  on_floor = "arrive ground 1 cinema"
  on_landing = "{on_floor}; step 1"
  riding = "{on_floor}; step 3"
  sent = "arrive ground 1 ground; send ground 1 cinema"
  with_no_route = "direction up1 down; {on_floor}"
  shopper = each(on_floor, on_landing, riding, sent, with_no_route)
  expect reply("{evening}; {shopper}", "direction down2 up") == no_way_out("cinema")
  expect reply("{evening}; {on_floor}", "direction down1 up") == no_way_out("cinema")
}

test "a floor that nobody is heading for may lose its way out, and shoppers may still go there" {
  var mall = mall_of("{evening}; arrive ground 500 fashion; step 10; direction down2 up")
  expect ask(edit mall, "arrive ground 5 cinema") == "ok"

  play(edit mall, "step 60")
  expect ask(edit mall, "send fashion 5 cinema") == "ok"
}

test "a floor keeps its way out while a blocked crowd is about to be stranded on it" {
  var mall = mall_of("{express}; stop up2; arrive ground 500 cinema")
  expect ask(edit mall, "{each("direction", "changeover")} down1 up") == no_way_out("fashion")

  play(edit mall, "step 600")
  expect values(mall, "floors", "shoppers").words().get(1) == "22"
  expect values(mall, "floors", "way_out") == "yes yes yes"
}

test "it takes both a stop and a crowd to occupy a floor that's only on the way" {
  request = each("stop up2", "arrive ground 500 cinema")
  expect reply("{express}; {request}", "{each("direction", "changeover")} down1 up") == "ok"
}

// The ways to the roof by `east` and `west` tie, and the one by `far` passes two more doorways.
// Each of those floors has its own way out, and the roof has none.
const forks = "floor street 0 exit; floor east 1; floor west 2; floor far 3; floor roof 4;"
  + "landing s street 12 4; landing e east 12 4; landing w west 12 4; landing f far 12 4;"
  + "landing f2 far 12 4; landing r roof 12 4; escalator se s e 20; escalator sw s w 20;"
  + "escalator sf s f 20; escalator er e r 20; escalator wr w r 20; escalator fr f2 r 20;"
  + "escalator east e s 20; escalator west w s 20; escalator far f s 20;"
  + "stop er; close wr; stop fr; arrive street 1 roof"

fn occupied_forks(script: Str) -> Text {
  ["east", "west", "far"]
    .filter(floor => reply(script, "direction {floor} up") == no_way_out(floor))
    .join(" ")
}

test "a blocked shopper occupies the floors on each of their best routes, from where they are" {
  expect occupied_forks(forks) == "east west"
  expect occupied_forks("{forks}; step 1") == "east west"
  expect occupied_forks("{forks}; step 2") == "east"
  expect occupied_forks("{forks}; close se; close sw") == "far"
  expect occupied_forks("{forks}; start fr") == ""
}

test "they also occupy the floors beyond the stop" {
  expect reply("{express}; stop up1; stop up2; arrive ground 1 cinema", "direction down1 up")
    == no_way_out("fashion")
}

test "being on a stopped escalator doesn't make a rider blocked" {
  script = "{tower}; escalator down1 l1 l0 20; escalator down2 l2 l0 20; arrive f0 1 f3"
  expect reply("{script}; step 3; stop up1", "direction down2 up") == "ok"
  expect reply("{script}; stop up1", "direction down2 up") == no_way_out("f2")
}

// `main` leaves l1, where shoppers queue for up2, and `spare` usually has a landing of its own.
fn jam(l1_capacity: Int = 12, spare_from: Str = "side") -> Text {
  "floor f0 0 exit; floor f1 1; floor f2 2; landing l0 f0 12 4; landing l1 f1 {l1_capacity} 4;"
    + "landing l2 f2 12 4; landing side f1 12 4; escalator up1 l0 l1 20; escalator up2 l1 l2 20;"
    + "escalator main l1 l0 20; escalator spare {spare_from} l0 20"
}

fn jam_with_queue(shoppers: Int, l1_capacity: Int = 12, spare_from: Str = "side") -> Text {
  "{jam(l1_capacity, spare_from)}; stop up2; arrive f0 {shoppers} f2; step 100; arrive f1 100 exit"
}

test "the last clear way out can't be reversed, though a jammed one would be left" {
  var mall = mall_of(jam_with_queue(50))
  expect ask(edit mall, "direction spare up") == no_way_out("f1")

  play(edit mall, "step 600")
  expect ask(edit mall, "count")
    == "ok time=700 arrived=150 on_floors=34 on_landings=16 riding=0 departed=100"
}

test "a way out is jammed until its queue's escalator is back in service" {
  var mall = mall_of("{jam_with_queue(50)}; close spare")
  expect values(mall, "floors", "way_out") == "yes jammed no"
  expect ask(edit mall, "direction spare up") == no_way_out("f1")

  play(edit mall, "start up2")
  expect values(mall, "floors", "way_out") == "yes yes no"
  play(edit mall, "direction spare up; step 600")
  expect mall.departed == 100
}

test "blocked shoppers jam an escalator once they fill half of the landing that it leaves" {
  l1_capacity = each(12, 13)
  mall = mall_of("{jam_with_queue(5, l1_capacity)}; direction spare up; step 600")
  expect mall.departed == 100
  expect reply(jam_with_queue(6, l1_capacity), "direction spare up") == no_way_out("f1")
}

test "they jam it once they fill more than half of the landing that it leads to" {
  (shoppers, state, answer) = each((6, "yes", "ok"), (7, "jammed", no_way_out("f2")))
  var mall = mall_of(
    "{jam_with_queue(shoppers, l1_capacity: each(12, 13))};"
      + "escalator down2 l2 l1 20; escalator express l2 l0 20; close express"
  )
  expect values(mall, "floors", "way_out") == "yes yes {state}"
  expect ask(edit mall, "direction express up") == answer
}

test "jams go by a landing's new capacity at once" {
  var mall = mall_of("{jam_with_queue(6)}; close spare; resize l1 14 4")
  expect values(mall, "floors", "way_out") == "yes yes no"
  expect reply("{jam_with_queue(6)}; resize l1 14 4", "direction spare up") == "ok"

  // Like a stop, a resize isn't refused for taking the last clear way out.
  play(edit mall, "resize l1 13 4")
  expect values(mall, "floors", "way_out") == "yes jammed no"
}

test "a crowd jams nothing if it has a way around the stop" {
  mall = mall_of("{jam_with_queue(50)}; close spare; escalator around side l2 20")
  expect values(mall, "floors", "way_out") == "yes yes no"
}

test "the escalator that's being reversed counts as clear, even if it's jammed" {
  script = jam_with_queue(50, spare_from: "l1")
  expect values(mall_of(script), "floors", "way_out") == "yes jammed no"
  expect reply(script, "direction spare up") == no_way_out("f1")
  expect reply(script, "direction up1 down") == "ok"
}

// Twelve shoppers are waiting on S for sr, and nothing is held yet.
const quiet_chain = "floor g 0 exit; floor m 1; floor t 2; floor s 3; floor r 4;"
  + "landing G g 12 4; landing M m 12 4; landing T t 12 4; landing T2 t 12 4; landing S s 12 4;"
  + "landing R r 12 4; escalator tm T M 10; escalator mg M G 10; escalator express T2 G 10;"
  + "escalator ms M S 10; escalator sr S R 10; stop sr; arrive m 12 r; step 30"

// Now ms is held for S, and those who wait for ms fill M, so tm is held too.
const chain = "{quiet_chain}; arrive t 40 s; step 60"

test "a way out isn't clear if it's held for as long as a stop further on lasts" {
  var mall = mall_of(chain)
  expect values(mall, "floors", "way_out") == "yes jammed yes no no"
  expect ask(edit mall, "{each("direction", "changeover")} express up") == no_way_out("t")

  play(edit mall, "arrive t 50 exit; step 600")
  expect ask(edit mall, "count")
    == "ok time=690 arrived=102 on_floors=25 on_landings=27 riding=0 departed=50"
}

test "it's clear again as soon as that stop ends" {
  var mall = mall_of("{chain}; start sr")
  expect values(mall, "floors", "way_out") == "yes yes yes no no"

  play(edit mall, "direction express up; arrive t 50 exit; step 600")
  expect mall.departed == 50
}

test "a stuck escalator jams a way out, but takes away no feeder's turn" {
  var mall = mall_of("{chain}; resize M 20 4; escalator gm G M 10; arrive g 100 m; step 5")
  expect values(mall, "why tm", "state") == "held"
  expect listed(mall, "floors")[1].ends_with(" way_out=jammed")

  play(edit mall, "step 1")
  expect ask(edit mall, "why tm") == "ok state=running"
  expect listed(mall, "events").last() == "event=5 time=96 escalator=tm change=running"
  expect listed(mall, "floors")[1].ends_with(" way_out=jammed")
}

test "an escalator that isn't held isn't stuck, however many blocked shoppers are ahead of it" {
  expect values(mall_of(quiet_chain), "escalators", "state")
    == "running running running running emergency_stopped"
  expect values(mall_of(quiet_chain), "floors", "way_out") == "yes yes yes no no"
  expect reply(quiet_chain, "direction express up") == "ok"
}

test "a shopper who is blocked only by a stuck escalator occupies the floors on their way" {
  script = "floor wing 5; floor attic 6; landing W wing 12 4; landing A attic 12 4;"
    + "escalator aw A W 10; escalator wt W T 10; escalator ag A G 10; arrive attic 1 s"
  expect reply("{chain}; {script}", "direction wt up") == no_way_out("wing")
  expect reply("{quiet_chain}; {script}", "direction wt up") == "ok"
}

// Each landing is full of shoppers who only want to go one floor further.
test "one stop makes escalators stuck all the way down the tallest mall" {
  var mall = mall_of("floor f0 0; landing l0 f0 12 4")
  for i in 1..32 {
    play(edit mall, "floor f{i} {i} {if i == 31 { "exit" } else { "" }}; landing l{i} f{i} 12 4")
    play(edit mall, "escalator up{i} l{i - 1} l{i} 20")
  }

  play(edit mall, "stop up31")
  for i in reverse 0..30 { play(edit mall, "arrive f{i} 40 f{i + 2}; step 60") }
  expect Blockage(mall).on_landings[1..31] == List.filled(30, 12)

  play(edit mall, "start up31")
  expect Blockage(mall).on_landings == List.filled(32, 0)
}

test "a ring of held escalators isn't stuck, since it doesn't begin with a stop" {
  var mall = mall_of(
    "floor a 0 exit; floor b 1; floor c 2; landing A a 6 1; landing B b 12 6; landing C c 6 4;"
      + "escalator ab A B 60; escalator bc B C 60; escalator ca C A 20;"
      + "arrive b 5000 a; arrive c 5000 b; arrive a 5000 c; arrive a 5000 b"
  )
  while values(mall, "escalators", "state") != "held held held"
      or mall.landings.any(landing => landing.crowd.size <= landing.half_capacity()) {
    play(edit mall, "step 1")
  }

  expect values(mall, "floors", "way_out") == "yes yes yes"
}

// README.md gives these limits.
test "a jam that forms after a reversal isn't foreseen" {
  var mall = mall_of("{jam()}; stop up2; arrive f0 50 f2; arrive f1 1 f1; direction spare up")
  expect values(mall, "floors", "way_out") == "yes yes no"
  play(edit mall, "step 100")
  expect values(mall, "floors", "way_out") == "yes jammed no"
}

test "nor is a crowd that's only blocked after the reversal" {
  mall = mall_of("{express}; arrive ground 500 cinema; direction down1 up; stop up2; step 600")
  expect listed(mall, "floors")[1].ends_with(" shoppers=22 shopping=0 no_route=0 way_out=no")
}

test "nor is a jam of shoppers who are blocked only by the reversal" {
  var mall = mall_of("{jam_with_queue(50)}; close spare; escalator around side l2 20")
  play(edit mall, "direction around down")
  expect values(mall, "floors", "way_out") == "yes jammed jammed"
}

test "shoppers wait for a jammed way out if the clear one is longer" {
  var mall = mall_of(
    "{jam_with_queue(50)}; floor wing 3; landing wing wing 12 4; escalator over side wing 20;"
      + "escalator back wing l0 20; direction spare up; step 600"
  )
  expect values(mall, "floors", "way_out") == "yes yes no yes"
  expect mall.departed == 0

  play(edit mall, "close main; step 600")
  expect mall.departed == 100
}

test "shoppers who wait for a stuck escalator aren't blocked if there's a longer way round" {
  var mall = mall_of(
    "{chain}; floor wing 5; landing W wing 12 4; escalator over G W 10; escalator back W S 10"
  )
  expect values(mall, "floors", "way_out") == "yes yes yes no no no"

  play(edit mall, "arrive m 1 exit; step 600")
  expect mall.departed == 0
}
