import ./helpers { ask, mall_of, play, tower, values }

test "a forecast gives each landing's peak and the holds to come, and changes nothing" {
  script = "{tower}; stop up2; arrive f0 99 f3"
  var mall = mall_of(script)
  hold = "time=13 escalator=up1 change=held landing=l1 capacity=12 predicted=14"
    + " cause=emergency_stop source=up2 since=0 chain=up1"
  expect ask(edit mall, "forecast 60").lines() == [
    "ok lines=5",
    "landing=l0 capacity=12 shoppers=0 peak=6 peak_time=2",
    "landing=l1 capacity=12 shoppers=0 peak=12 peak_time=21",
    "landing=l2 capacity=12 shoppers=0 peak=0 peak_time=0",
    "landing=l3 capacity=12 shoppers=0 peak=0 peak_time=0",
    hold,
  ]
  expect mall == mall_of(script)

  play(edit mall, "step 60")
  expect ask(edit mall, "events 1") == "ok lines=1\nevent=2 {hold}"
}

test "an escalator that will be held again and again is listed once" {
  mall = mall_of("{tower}; speed up2 1; arrive f0 999 f3")
  expect values(mall, "forecast 600", "escalator") == "up1"
}
