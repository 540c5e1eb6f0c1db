import ./comparisons { check_ways_out }
import ./helpers {
  ask, evening, express, jam, jam_with_queue, listed, mall_of, no_way_out, pair, play, reply, tower,
  values,
}
import ./rehearsals { rehearse }

// ## Ways out and occupied floors

test "the only way down can be reversed only while nobody depends on it" {
  expect reply(pair, "direction west up") == "ok"

  on_floor = "arrive f1 1 f1"
  on_landing = "arrive f1 1 exit; step 1"
  riding_toward_it = "arrive f0 1 f1; step 3"
  shopper = each(on_floor, on_landing, riding_toward_it)
  expect reply("{pair}; {shopper}", "direction west up") == no_way_out("f1")
}

test "an occupied floor's only way out can't be reversed, even if it's stopped or closed first" {
  verb = each("stop", "close")
  expect reply("{pair}; arrive f1 1 f1; {verb} west", "direction west up") == no_way_out("f1")
}

test "a spare way out allows a reversal only while it's in service" {
  spare = "{pair}; escalator spare l1 l0 20; arrive f1 1 f1"
  expect reply(spare, "direction west up") == "ok"
  expect reply("{spare}; {each("stop", "close")} spare", "direction west up") == no_way_out("f1")
}

test "a floor further up is protected, even while its own way down is stopped" {
  downward = "{tower}; direction up1 down; direction up2 down; arrive f2 1 f2"
  expect reply("{downward}; {each("start", "stop")} up2", "direction up1 up") == no_way_out("f2")
}

test "floors that are already cut off can be mended, one reversal at a time" {
  var mall = mall_of("{tower}; arrive f1 1 exit; arrive f2 1 exit")
  expect values(mall, "floors", "way_out") == "yes no no no"
  play(edit mall, "direction up2 down; direction up1 down; step 30")
  expect values(mall, "floors", "way_out") == "yes yes yes no"
  expect mall.departed == 2

  play(edit mall, "stop up2")
  expect values(mall, "floors", "way_out") == "yes yes no no"
}

test "the top of the tallest mall depends on its lowest escalator" {
  var mall = mall_of("floor f0 0 exit; landing l0 f0 12 4")
  for i in 1..32 { play(edit mall, "floor f{i} {i}; landing l{i} f{i} 12 4") }
  for i in reverse 1..32 { play(edit mall, "escalator down{i} l{i} l{i - 1} 20") }
  play(edit mall, "arrive f31 1 f31")
  expect ask(edit mall, "direction down1 up") == no_way_out("f31")
}

test "a crowd that's on its way to a floor keeps that floor's way out" {
  var mall = mall_of("{evening}; arrive ground 500 cinema; step 10")
  expect ask(edit mall, "direction down2 up") == no_way_out("cinema")

  play(edit mall, "step 600")
  expect values(mall, "floors", "shopping") == "0 0 500"
  expect values(mall, "floors", "way_out") == "yes yes yes"
}

test "one shopper's goal occupies a floor, wherever they are, and even with no route to it" {
  on_floor = "arrive ground 1 cinema"
  on_landing = "{on_floor}; step 1"
  riding = "{on_floor}; step 3"
  sent = "arrive ground 1 ground; send ground 1 cinema"
  with_no_route = "direction up1 down; {on_floor}"
  shopper = each(on_floor, on_landing, riding, sent, with_no_route)
  expect reply("{evening}; {shopper}", "direction down2 up") == no_way_out("cinema")
  expect reply("{evening}; {on_floor}", "direction down1 up") == no_way_out("cinema")
}

test "a floor that nobody is heading for may lose its way out, and shoppers may still go there" {
  var mall = mall_of("{evening}; arrive ground 500 fashion; step 10; direction down2 up")
  expect ask(edit mall, "arrive ground 5 cinema") == "ok"

  play(edit mall, "step 60")
  expect ask(edit mall, "send fashion 5 cinema") == "ok"
}

test "a reversal is refused exactly when it has riders or would trap someone" (seed: u64) {
  _ = rehearse(seed, (_, command, mall) => {
    if command != "step 1" or mall.time % 10 == 0 { check_ways_out(mall) }
  })
}

// ## Jams

test "the last clear way out can't be reversed, though a jammed one would be left" {
  var mall = mall_of(jam_with_queue(50))
  expect ask(edit mall, "direction spare up") == no_way_out("f1")

  play(edit mall, "step 600")
  expect ask(edit mall, "count")
    == "ok time=700 arrived=150 on_floors=34 on_landings=16 riding=0 departed=100"
}

test "a way out is jammed until its queue's escalator is back in service" {
  var mall = mall_of("{jam_with_queue(50)}; close spare")
  expect values(mall, "floors", "way_out") == "yes jammed no"
  expect ask(edit mall, "direction spare up") == no_way_out("f1")

  play(edit mall, "start up2")
  expect values(mall, "floors", "way_out") == "yes yes no"
  play(edit mall, "direction spare up; step 600")
  expect mall.departed == 100
}

test "blocked shoppers jam an escalator once they fill half of the landing that it leaves" {
  l1_capacity = each(12, 13)
  mall = mall_of("{jam_with_queue(5, l1_capacity)}; direction spare up; step 600")
  expect mall.departed == 100
  expect reply(jam_with_queue(6, l1_capacity), "direction spare up") == no_way_out("f1")
}

test "blocked shoppers jam an escalator once they fill over half of the landing it leads to" {
  (shoppers, state, answer) = each((6, "yes", "ok"), (7, "jammed", no_way_out("f2")))
  var mall = mall_of(
    "{jam_with_queue(shoppers, l1_capacity: each(12, 13))};"
      + "escalator down2 l2 l1 20; escalator express l2 l0 20; close express"
  )
  expect values(mall, "floors", "way_out") == "yes yes {state}"
  expect ask(edit mall, "direction express up") == answer
}

test "jams go by a landing's new capacity at once" {
  var mall = mall_of("{jam_with_queue(6)}; close spare; resize l1 14 4")
  expect values(mall, "floors", "way_out") == "yes yes no"
  expect reply("{jam_with_queue(6)}; resize l1 14 4", "direction spare up") == "ok"

  // Like a stop, a resize isn't refused for taking the last clear way out.
  play(edit mall, "resize l1 13 4")
  expect values(mall, "floors", "way_out") == "yes jammed no"
}

test "the escalator that's being reversed counts as clear, even if it's jammed" {
  script = jam_with_queue(50, spare_from: "l1")
  expect values(mall_of(script), "floors", "way_out") == "yes jammed no"
  expect reply(script, "direction spare up") == no_way_out("f1")
  expect reply(script, "direction up1 down") == "ok"
}

// ## The limits that README.md gives

test "a jam that forms after a reversal isn't foreseen" {
  var mall = mall_of("{jam()}; stop up2; arrive f0 50 f2; arrive f1 1 f1; direction spare up")
  expect values(mall, "floors", "way_out") == "yes yes no"
  play(edit mall, "step 100")
  expect values(mall, "floors", "way_out") == "yes jammed no"
}

test "a reversal doesn't foresee a crowd that's only blocked later" {
  mall = mall_of("{express}; arrive ground 500 cinema; direction down1 up; stop up2; step 600")
  expect listed(mall, "floors")[1].ends_with(" shoppers=22 shopping=0 no_route=0 way_out=no")
}

test "a reversal doesn't foresee a jam of the shoppers whom it leaves blocked" {
  var mall = mall_of("{jam_with_queue(50)}; close spare; escalator around side l2 20")
  play(edit mall, "direction around down")
  expect values(mall, "floors", "way_out") == "yes jammed jammed"
}

test "shoppers wait for a jammed way out if the clear one is longer" {
  var mall = mall_of(
    "{jam_with_queue(50)}; floor wing 3; landing wing wing 12 4; escalator over side wing 20;"
      + "escalator back wing l0 20; direction spare up; step 600"
  )
  expect values(mall, "floors", "way_out") == "yes yes no yes"
  expect mall.departed == 0

  play(edit mall, "close main; step 600")
  expect mall.departed == 100
}
