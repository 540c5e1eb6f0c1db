import ./helpers { ask, mall_of, play, tower, values }
import ./rehearsals { rehearse }

test "a forecast gives each landing's peak and the holds to come, and changes nothing" {
  script = "{tower}; stop up2; arrive f0 99 f3"
  var mall = mall_of(script)
  hold = "time=13 escalator=up1 change=held landing=l1 capacity=12 predicted=14"
    + " cause=emergency_stop source=up2 since=0 chain=up1"
  expect ask(edit mall, "forecast 60").lines() == [
    "ok lines=5",
    "landing=l0 capacity=12 shoppers=0 peak=6 peak_time=2",
    "landing=l1 capacity=12 shoppers=0 peak=12 peak_time=21",
    "landing=l2 capacity=12 shoppers=0 peak=0 peak_time=0",
    "landing=l3 capacity=12 shoppers=0 peak=0 peak_time=0",
    hold,
  ]
  expect mall == mall_of(script)

  play(edit mall, "step 60")
  expect ask(edit mall, "events 1") == "ok lines=1\nevent=2 {hold}"
}

test "an escalator that will be held again and again is listed once" {
  mall = mall_of("{tower}; speed up2 1; arrive f0 999 f3")
  expect values(mall, "forecast 600", "escalator") == "up1"
}

test "a forecast covers its last second, and no more" {
  mall = mall_of("{tower}; stop up2; arrive f0 99 f3")
  expect values(mall, "forecast 1", "peak") == "4 0 0 0"
  expect values(mall, "forecast 12", "escalator") == ""
  expect values(mall, "forecast 13", "escalator") == "up1"
}

// What a caller would learn by stepping a second at a time, and watching the landings and events.
fn watch(take mall: Mall, seconds: Int) -> List<Text> {
  start = copy mall
  var crowds: List<List<Int>> = mall.landings.map(landing => [landing.crowd.size])
  var holds = List<Text>()
  for _ in 0..seconds {
    seen = mall.journal.last_number
    play(edit mall, "step 1")
    for at, landing in mall.landings { crowds[at].push(landing.crowd.size) }
    for line in ask(edit mall, "events {seen}").lines() {
      [_, _, escalator, "change=held", ..] = line.words().list() else continue
      if not holds.any(earlier => earlier.words().has(escalator)) {
        holds.push(line.cut(' ').1 else panic("it has several words"))
      }
    }
  }

  var lines = List<Text>()
  for at, landing in start.landings {
    peak = crowds[at].max() else panic("it has the first second")
    delay = crowds[at].find(peak) else panic("it has its largest item")
    lines.push(
      "landing={landing.name} capacity={landing.capacity} shoppers={landing.crowd.size}"
        + " peak={peak} peak_time={start.time + delay}"
    )
  }

  lines + holds
}

test "a forecast says what stepping for as long would show" (seed: u64) {
  _ = rehearse(seed, (_, command, mall) => {
    if not command.starts_with("arrive") { return }
    seconds = 1 + mall.arrived % 30
    lines = watch(mall, seconds)
    var asked = copy mall
    expect ask(edit asked, "forecast {seconds}") == "ok lines={lines.size}\n{lines.join("\n")}"
  })
}

test "the longest forecast still lists holds that the journal will have forgotten" {
  var mall = mall_of("floor f0 0 exit; floor f1 1; arrive f0 99999 f1")
  for i in 0..8 {
    play(
      edit mall,
      "landing a{i} f0 12 4; landing b{i} f1 2 4; escalator e{i} a{i} b{i} 4; speed e{i} 3",
    )
  }

  expect ask(edit mall, "forecast 600").lines()[1..].join("\n") == watch(mall, 600).join("\n")
  play(edit mall, "step 600")
  expect mall.journal.last_number > 1100
}
