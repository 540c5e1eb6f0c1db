import ./helpers { ask, evening, express, listed, mall_of, mishaps, play, values }

test "an entry runs at the end of the second that brings the clock to its time" {
  var mall = mall_of("{evening}; step 10")
  expect ask(edit mall, "at 86410 stop up1") == "ok entry=1"
  expect ask(edit mall, "cancel 1") == "ok"
  expect ask(edit mall, "cancel 1") == "error not_found there is no entry 1"
  expect ask(edit mall, "at 20 stop up1") == "ok entry=2"

  play(edit mall, "step 9")
  expect ask(edit mall, "why up1") == "ok state=running"
  play(edit mall, "step 1")
  expect ask(edit mall, "why up1")
    == "ok state=emergency_stopped cause=emergency_stop source=up1 since=20"
  expect ask(edit mall, "timetable") == "ok lines=0"
}

test "an entry that makes no sense is refused, and uses up no number" {
  (request, code) = each(
    ("at 10 stop up1", "bad_number"),
    ("at 86411 stop up1", "bad_number"),
    ("at soon stop up1", "bad_number"),
    ("at 20 speed up1 4", "bad_number"),
    ("at 20 arrive ground 0 cinema", "bad_number"),
    ("at 20 start up1", "usage"),
    ("at 20 step 5", "usage"),
    ("at 20 dance", "usage"),
    ("at 20 at 30 stop up1", "usage"),
    ("at 20 stop", "usage"),
    ("at 20", "usage"),
    ("at", "usage"),
    ("at soon step 999", "usage"),
    ("at 10 stop a=b", "bad_name"),
    ("at 10 stop nope", "bad_number"),
    ("at 20 stop nope", "not_found"),
    ("at 20 changeover nope up", "not_found"),
    ("at 20 arrive roof 1 exit", "not_found"),
    ("at 20 send ground 1 roof", "not_found"),
    ("at 20 resize turn 1 4", "bad_number"),
    ("at 20 resize nope 12 4", "not_found"),
    ("at 20 resize turn 12", "usage"),
    ("every 5 20 30 resize turn 12 4", "usage"),
    ("every 5 20 19 arrive ground 1 cinema", "bad_number"),
    ("every 5 10 30 arrive ground 1 cinema", "bad_number"),
    ("every 5 20 86411 arrive ground 1 cinema", "bad_number"),
    ("every 5 20 never arrive ground 1 cinema", "bad_number"),
    ("every 5 20 30 stop up1", "usage"),
    ("every 5 20 arrive ground 1 cinema", "usage"),
    ("every 5 20 30", "usage"),
    ("every 5 20 30 send roof 1 exit", "not_found"),
    ("cancel 0", "not_found"),
    ("cancel all", "bad_number"),
  )
  var mall = mall_of("{evening}; step 10")
  expect ask(edit mall, request).starts_with("error {code} ")
  expect mall == mall_of("{evening}; step 10")
}

test "each kind of entry is listed in the words that planned it" {
  request = each(
    "arrive ground 2 cinema",
    "send cinema 40 exit",
    "stop up1",
    "close up1",
    "open up1",
    "speed up1 3",
    "direction up1 down",
    "changeover down1 up",
    "resize turn 6 2",
  )
  expect listed(mall_of("{evening}; at 9 stop up2; at 5 {request}"), "timetable")
    == ["entry=1 next=9 request=stop,up2", "entry=2 next=5 request={request.replace(" ", ",")}"]
}

test "the timetable writes numbers plainly, and cancel takes any whole number of 64 bits" {
  var mall = mall_of("{evening}; at +05 speed up1 +03")
  expect listed(mall, "timetable") == ["entry=1 next=5 request=speed,up1,3"]
  expect ask(edit mall, "cancel -1") == "error not_found there is no entry -1"
  expect ask(edit mall, "cancel 99999999999999999999")
    == "error bad_number N must be a whole number"
}

test "256 entries may wait, and a reset clears them and restarts the numbering" {
  var mall = mall_of(evening)
  for time in 1..=256 { play(edit mall, "at {time} open up1") }
  expect ask(edit mall, "at 9 open up1") == "error too_many a timetable may have 256 entries"

  play(edit mall, "step 1")
  expect ask(edit mall, "at 9 open up1") == "ok entry=257"

  play(edit mall, "reset; {evening}")
  expect ask(edit mall, "timetable") == "ok lines=0"
  expect ask(edit mall, "at 9 open up1") == "ok entry=1"
}

test "entries run after that second's changeovers, in order, and a refusal stops none of them" {
  mall = mall_of(
    "{evening}; arrive fashion 100 cinema; at 34 speed up2 1; at 34 direction down2 up;"
      + "at 34 direction up1 down; at 20 changeover up2 down; at 20 direction up2 down; step 60"
  )
  expect listed(mall, "events") == [
    "event=1 time=20 escalator=up2 change=closed",
    "event=2 time=20 entry=5 refused=occupied",
    "event=3 time=34 escalator=up2 change=reversed direction=down",
    "event=4 time=34 escalator=up2 change=opened",
    "event=5 time=34 escalator=up2 change=speed speed=1",
    "event=6 time=34 escalator=down2 change=reversed direction=up",
    "event=7 time=34 escalator=up1 change=reversed direction=down",
  ]
}

test "a planned changeover is judged after the entries before it" {
  (crowd, changeover) = ("at 5 arrive ground 500 cinema", "at 5 changeover down1 up")
  expect listed(mall_of("{express}; stop up2; {crowd}; {changeover}; step 5"), "events 1")
    == ["event=2 time=5 entry=2 refused=no_way_out"]

  lines = listed(mall_of("{express}; stop up2; {changeover}; {crowd}"), "forecast 600")
  expect not lines.any(line => line.contains(" refused="))
  expect lines.last() == "time=600 floor=fashion shoppers=22 way_out=no"
}

test "canceling an entry that has run leaves its changeover waiting" {
  var mall = mall_of("{evening}; arrive fashion 100 cinema; at 20 changeover up2 down; step 21")
  expect ask(edit mall, "cancel 1").starts_with("error not_found ")
  expect values(mall, "escalators", "changeover") == "down"
}

// README.md gives this limit.
test "planned shoppers aren't counted, and don't keep a floor's way out" {
  var mall = mall_of("{evening}; at 5 arrive cinema 10 exit")
  expect values(mall, "count", "arrived") == "0"

  play(edit mall, "direction down2 up; step 60")
  expect values(mall, "floors", "no_route") == "0 0 10"
}

const film = "{evening}; every 1 1 200 arrive ground 2 cinema; at 300 changeover up2 down;"
  + "at 300 changeover up1 down; every 10 310 400 send cinema 40 exit; step 100"

test "a planned evening brings a crowd in, turns the escalators around and takes it home" {
  var mall = mall_of(film)
  expect values(mall, "count", "arrived") == "200"
  expect ask(edit mall, "timetable").lines() == [
    "ok lines=4",
    "entry=1 next=101 every=1 last=200 request=arrive,ground,2,cinema",
    "entry=2 next=300 request=changeover,up2,down",
    "entry=3 next=300 request=changeover,up1,down",
    "entry=4 next=310 every=10 last=400 request=send,cinema,40,exit",
  ]

  play(edit mall, "step 350")
  expect ask(edit mall, "count")
    == "ok time=450 arrived=400 on_floors=0 on_landings=0 riding=0 departed=400"
  expect ask(edit mall, "timetable") == "ok lines=0"
}

test "a planned evening takes longer to send its crowd home if its changeovers are canceled" {
  var mall = mall_of("{film}; cancel 2; cancel 3; step 350")
  expect ask(edit mall, "count")
    == "ok time=450 arrived=400 on_floors=114 on_landings=14 riding=56 departed=216"
}

test "a repeat runs up to and including LAST, and goes after its last run" {
  (last, runs) = each((10, 1), (19, 1), (20, 2), (45, 4))
  var mall = mall_of("{evening}; every 10 10 {last} arrive ground 1 ground; step {10 * runs - 1}")
  expect values(mall, "timetable", "last") == "{last}"

  play(edit mall, "step 1")
  expect mall.arrived == runs
  expect ask(edit mall, "timetable") == "ok lines=0"
}

test "a repeat may end a whole day after the present" {
  var mall = mall_of("{evening}; step 10; every 86399 11 86410 arrive ground 1 ground")
  for _ in 0..144 { play(edit mall, "step 600") }
  expect mall.arrived == 2
}

test "a refused run doesn't stop its repeats" {
  var mall = mall_of("{mishaps}; step 100")
  expect listed(mall, "events")
    == ["event=1 time=5 entry=2 refused=no_way_out", "event=2 time=30 entry=3 refused=too_few"]
  expect ask(edit mall, "count")
    == "ok time=100 arrived=12 on_floors=0 on_landings=0 riding=0 departed=12"
}

test "only an entry's first refusal is recorded, even if it has run since" {
  mall = mall_of(
    "{evening}; every 1 1 9 send cinema 1 exit; at 4 arrive cinema 1 cinema; step 3;"
      + "every 1 7 9 send cinema 1 exit; step 60"
  )
  expect listed(mall, "events")
    == ["event=1 time=1 entry=1 refused=too_few", "event=2 time=7 entry=3 refused=too_few"]
  expect mall.departed == 1
}

test "a planned resize is judged by the crowd at its time, and isn't tried again" {
  var mall = mall_of("{evening}; arrive ground 500 cinema; at 90 resize turn 11 4; step 60")
  play(edit mall, "stop up2; step 20; at 200 resize turn 11 3")
  expect listed(mall, "landings")[1].ends_with(" capacity=12 doorway=4 shoppers=12")
  expect listed(mall, "forecast 20").last() == "time=90 entry=1 refused=occupied"

  play(edit mall, "step 20; start up2; close up1; step 99")
  expect listed(mall, "events 2")[0] == "event=3 time=90 entry=1 refused=occupied"
  expect listed(mall, "landings")[1].ends_with(" capacity=12 doorway=4 shoppers=0")

  play(edit mall, "step 1")
  expect listed(mall, "landings")[1].ends_with(" capacity=11 doorway=3 shoppers=0")
}
