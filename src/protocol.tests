expect parse("  floor  ground 0\texit") == :command(:add_floor("ground", 0, true))
expect parse("floor ground") fails :usage("floor NAME LEVEL [exit]")
expect parse("direction east sideways") fails :usage("direction ESCALATOR up|down")
expect parse("dance") fails :unknown_command

test "a name can't be mistaken for another part of a reply" {
  word = each("exit", "a=b", "a,b", "café", "abcdefghijklmnopqrstuvwxyz0123456")
  expect parse("floor {word} 0") fails :bad_name
}

test "a number has to be in its range" {
  line = each(
    "floor a 201",
    "floor a -201",
    "floor a one",
    "landing a b 1 1",
    "landing a b 101 1",
    "landing a b 10 0",
    "escalator a b c 3",
    "arrive a 0 exit",
    "step 0",
    "step 601",
    "speed a 4",
    "send a 1000001 exit",
    "floor a 99999999999999999999",
  )
  expect parse(line) fails :bad_number(_, _, _)
}
