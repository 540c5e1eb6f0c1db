import ./helpers { ask, mall_of, play }

test "floors are listed as they were described, until a reset" {
  var mall = mall_of("floor ground 0 exit; floor parking -1")
  expect ask(edit mall, "floor ground 3") == "error duplicate floor ground already exists"
  expect ask(edit mall, "floors").lines()
    == ["ok lines=2", "floor=ground level=0 exit=yes", "floor=parking level=-1 exit=no"]

  play(edit mall, "reset")
  expect ask(edit mall, "floors") == "ok lines=0"
}

test "a mall's size is limited" {
  var mall = Mall()
  for i in 0..32 { play(edit mall, "floor f{i} {i}") }
  expect ask(edit mall, "floor more 0") == "error too_many a mall may have 32 floors"
}
