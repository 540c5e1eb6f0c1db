import ./helpers { ask, evening, listed, mall_of, mishaps, pair, play, tower, values }
import ./mall { FloorId }
import ./plain_exits { PlainExits }
import ./rehearsals { back_up, lone_party, random_evening, rehearse }

test "a forecast gives each landing's peak and the holds to come, and changes nothing" {
  script = "{tower}; stop up2; arrive f0 99 f3"
  var mall = mall_of(script)
  hold = "time=13 escalator=up1 change=held landing=l1 capacity=12 predicted=14"
    + " cause=emergency_stop source=up2 since=0 chain=up1"
  expect ask(edit mall, "forecast 60").lines() == [
    "ok lines=8",
    "landing=l0 capacity=12 shoppers=0 peak=6 peak_time=2",
    "landing=l1 capacity=12 shoppers=0 peak=12 peak_time=21",
    "landing=l2 capacity=12 shoppers=0 peak=0 peak_time=0",
    "landing=l3 capacity=12 shoppers=0 peak=0 peak_time=0",
    hold,
    "time=60 floor=f1 shoppers=12 way_out=no",
    "time=60 floor=f2 shoppers=0 way_out=no",
    "time=60 floor=f3 shoppers=0 way_out=no",
  ]
  expect mall == mall_of(script)

  play(edit mall, "step 60")
  expect ask(edit mall, "events 1") == "ok lines=1\nevent=2 {hold}"
}

test "an escalator that will be held again and again is listed once" {
  mall = mall_of("{tower}; speed up2 1; arrive f0 999 f3")
  expect values(mall, "forecast 600", "escalator") == "up1"
}

test "a forecast covers its last second, and no more" {
  mall = mall_of("{tower}; stop up2; arrive f0 99 f3")
  expect values(mall, "forecast 1", "peak") == "4 0 0 0"
  expect values(mall, "forecast 12", "escalator") == ""
  expect values(mall, "forecast 13", "escalator") == "up1"
}

// What a caller would learn by stepping a second at a time, watching the landings and events, and
// then asking for the floors.
fn watch(take mall: Mall, seconds: Int) -> List<Text> {
  start = copy mall
  var crowds: List<List<Int>> = mall.landings.map(landing => [landing.crowd.size])
  var capacities: List<List<Int>> = mall.landings.map(landing => [landing.capacity])
  var holds = List<Text>(), setbacks = List<Text>()
  for _ in 0..seconds {
    seen = mall.journal.last_number
    play(edit mall, "step 1")
    for at, landing in mall.landings {
      crowds[at].push(landing.crowd.size)
      capacities[at].push(landing.capacity)
    }

    for line in ask(edit mall, "events {seen}").lines() {
      if line.contains(" refused=") or line.contains(" change=changeover_failed ") {
        setbacks.push(line.cut(' ').1 else panic("it has several words"))
      }

      [_, _, escalator, "change=held", ..] = line.words().list() else continue
      if not holds.any(earlier => earlier.words().has(escalator)) {
        holds.push(line.cut(' ').1 else panic("it has several words"))
      }
    }
  }

  var lines = List<Text>()
  for at, landing in start.landings {
    peak = crowds[at].max() else panic("it has the first second")
    delay = crowds[at].find(peak) else panic("it has its largest item")
    lines.push(
      "landing={landing.name} capacity={capacities[at][delay]} shoppers={landing.crowd.size}"
        + " peak={peak} peak_time={start.time + delay}"
    )
  }

  lines + holds + setbacks + trapped_floors(mall)
}

fn trapped_floors(mall: Mall) -> List<Text> {
  (plain, floors) = (PlainExits(mall), listed(mall, "floors"))
  var lines = List<Text>()
  for id: FloorId, _ in mall.floors {
    [name, _, _, shoppers, _, _, way_out] =
      floors[Int(id)].words().list() else panic("a floor's line has seven words")
    if plain.occupied.has(id) and way_out != "way_out=yes" {
      lines.push("time={mall.time} {name} {shoppers} {way_out}")
    }
  }

  lines
}

test "a forecast says what stepping for as long would show" (seed: u64) {
  _ = rehearse(seed, (_, command, mall) => {
    if not command.starts_with("arrive") { return }
    seconds = 1 + mall.arrived % 30
    lines = watch(mall, seconds)
    var asked = copy mall
    expect ask(edit asked, "forecast {seconds}") == "ok lines={lines.size}\n{lines.join("\n")}"
  })
}

test "a forecast of entries and changeovers says what stepping would show" (seed: u64) {
  (start, requests) = random_evening(seed)
  var mall = copy start
  for request in requests {
    if request.starts_with("step") { expect listed(mall, "forecast 25") == watch(mall, 25) }

    _ = ask(edit mall, request)
  }
}

test "a forecast of a backlog or a blocked party says what stepping would show" (seed: u64) {
  seconds = 1 + Int(seed % 20)
  back_up(seed, Int(seed % 3), mall => {
    expect listed(mall, "forecast {seconds}") == watch(mall, seconds)
  })

  mall = lone_party(seed)
  expect listed(mall, "forecast {seconds}") == watch(mall, seconds)
}

test "the longest forecast still lists holds that the journal will have forgotten" {
  var mall = mall_of("floor f0 0 exit; floor f1 1; arrive f0 99999 f1")
  for i in 0..8 {
    play(
      edit mall,
      "landing a{i} f0 12 4; landing b{i} f1 2 4; escalator e{i} a{i} b{i} 4; speed e{i} 3",
    )
  }

  expect ask(edit mall, "forecast 600").lines()[1..].join("\n") == watch(mall, 600).join("\n")
  play(edit mall, "step 600")
  expect mall.journal.last_number > 1100
}

test "a forecast lists the changeovers that will fail" {
  mall = mall_of(
    "{evening}; arrive cinema 100 exit; step 10; escalator down3 foyer balcony 30;"
      + "changeover down2 up; stop down3"
  )
  expect listed(mall, "forecast 60").last()
    == "time=24 escalator=down2 change=changeover_failed floor=cinema"
}

test "a forecast lists the entries that will be refused, and leaves them waiting" {
  var mall = mall_of(mishaps)
  lines = ask(edit mall, "forecast 100").lines().map(line => copy line)
  expect lines[0] == "ok lines=6"
  expect lines[5..] == ["time=5 entry=2 refused=no_way_out", "time=30 entry=3 refused=too_few"]
  expect mall == mall_of(mishaps)
}

test "a forecast misses nothing in a second that has more events than the journal keeps" {
  var mall = mall_of(
    "{pair}; floor f2 2; landing l2 f2 12 4; escalator main l2 l0 4; escalator spare l2 l0 4;"
      + "arrive f2 99 exit; arrive f0 99999 f1"
  )
  for i in 0..250 {
    play(edit mall, "landing a{i} f0 12 4; landing b{i} f1 12 4; escalator e{i} a{i} b{i} 4")
  }

  // In the next second main's changeover fails, and then each of the others is reversed twice.
  play(edit mall, "step 3; changeover main up; close spare")
  for i in 0..250 {
    play(edit mall, "changeover e{i} down; at 4 changeover e{i} up")
  }

  expect listed(mall, "forecast 1").last()
    == "time=4 escalator=main change=changeover_failed floor=f2"
  play(edit mall, "step 1")
  expect not mall.journal.after(0).any(event => event.what is :changed(_, :changeover_failed(_)))
}

test "a forecast follows a planned resize, and leaves it waiting" {
  var mall = mall_of("{evening}; arrive ground 500 cinema; at 50 resize foyer 10 1")
  expect listed(mall, "timetable") == ["entry=1 next=50 request=resize,foyer,10,1"]

  lines = listed(mall, "forecast 100")
  expect lines.size == 6
  expect lines.has("landing=foyer capacity=10 shoppers=0 peak=6 peak_time=54")
  expect lines.has(
    "time=55 escalator=up2 change=held landing=foyer capacity=10 predicted=11"
      + " cause=narrow_doorway source=foyer since=55 chain=up2"
  )
  expect listed(mall, "landings")[3].contains(" capacity=20 doorway=6 ")

  play(edit mall, "step 100")
  expect listed(mall, "events")[0]
    == "event=1 time=50 landing=foyer change=resized capacity=10 doorway=1"
}

test "a forecast gives the capacity at the peak, even if that's the second of a resize" {
  (time, capacity) = each((1, 30), (2, 12))
  mall = mall_of("{pair}; arrive f0 1 f1; at {time} resize l0 30 4; at 1 resize l1 30 4")
  expect listed(mall, "forecast 5") == [
    "landing=l0 capacity={capacity} shoppers=0 peak=1 peak_time=1",
    "landing=l1 capacity=12 shoppers=0 peak=0 peak_time=0",
  ]
}

test "a forecast warns of a floor that's occupied at its end, and has no way out" {
  mall = mall_of("{evening}; at 50 arrive ground 500 cinema; direction down2 up")
  expect listed(mall, "forecast 49").size == 4
  expect listed(mall, "forecast 50")[4..] == ["time=50 floor=cinema shoppers=0 way_out=no"]
  expect listed(mall, "forecast 600")[4..] == ["time=600 floor=cinema shoppers=500 way_out=no"]
}

test "a forecast lists trapped floors last, and leaves out a floor that isn't occupied" {
  mall = mall_of("{evening}; arrive ground 500 fashion; at 100 stop down1; at 5 send cinema 1 exit")
  expect listed(mall, "forecast 600")[4..]
    == ["time=5 entry=2 refused=too_few", "time=600 floor=fashion shoppers=500 way_out=no"]
}

test "a forecast warns of jammed and missing ways out, in the order that floors were added" {
  mall = mall_of(
    "floor g 0 exit; floor m 1; floor t 2; landing a g 20 6; landing b m 12 4; landing c t 20 6;"
      + "landing d g 20 6; escalator up1 a b 10; escalator up2 b c 10; escalator down1 b d 10;"
      + "stop up2; arrive g 4 t; step 30; resize b 8 4; arrive m 50 exit"
  )
  expect listed(mall, "forecast 600")[4..]
    == ["time=630 floor=m shoppers=50 way_out=jammed", "time=630 floor=t shoppers=0 way_out=no"]
}

test "a forecast judges ways out only at its end" {
  mall = mall_of("{evening}; arrive fashion 5 fashion; at 10 close down1; at 20 open down1")
  expect listed(mall, "forecast {each(9, 20)}").size == 4
  expect listed(mall, "forecast 19")[4..] == ["time=19 floor=fashion shoppers=5 way_out=no"]
}
