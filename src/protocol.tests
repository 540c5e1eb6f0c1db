expect parse("  floor  ground 0\texit") == :command(:add_floor("ground", 0, true))
expect parse("floor ground") fails :usage("floor NAME LEVEL [exit]")
expect parse("direction east sideways") fails :usage("direction ESCALATOR up|down")
expect parse("changeover east over") fails :usage("changeover ESCALATOR up|down")
expect parse("dance") fails :unknown_command

test "a name can't be mistaken for another part of a reply" {
  word = each("exit", "a=b", "a,b", "café", "abcdefghijklmnopqrstuvwxyz0123456")
  expect parse("floor {word} 0") fails :bad_name
}

test "a number has to be in its range" {
  line = each(
    "floor a 201",
    "floor a -201",
    "floor a one",
    "landing a b 1 1",
    "landing a b 101 1",
    "landing a b 10 0",
    "escalator a b c 3",
    "arrive a 0 exit",
    "step 0",
    "step 601",
    "speed a 4",
    "send a 1000001 exit",
    "floor a 99999999999999999999",
  )
  expect parse(line) fails :bad_number(_, _, _)
}

test "each range takes both of its ends, and nothing beyond them" {
  (form, low, high) = each(
    ("floor a N", -200, 200),
    ("landing a b N 1", 2, 100),
    ("landing a b 10 N", 1, 20),
    ("resize a N 1", 2, 100),
    ("resize a 10 N", 1, 20),
    ("escalator a b c N", 4, 200),
    ("arrive a N exit", 1, 1_000_000),
    ("send a N exit", 1, 1_000_000),
    ("speed a N", 1, 3),
    ("step N", 1, 600),
    ("forecast N", 1, 600),
    ("every N 1 1 arrive a 1 exit", 1, 86_400),
  )
  expect parse(form.replace("N", "{each(low, high)}")) succeeds
  expect parse(form.replace("N", "{each(low - 1, high + 1)}")) fails :bad_number(_, _, _)
}

test "a name may have up to 32 letters, digits, hyphens and underscores" {
  word: Name = each("a", "Exit", "azAZ09-_", "abcdefghijklmnopqrstuvwxyz012345")
  expect parse("stop {word}") == :command(:act(:control(word, :stop)))
}

// A caller who adds a remark to a stop is told of the mistake, and isn't met with silence.
expect not is_comment("stop up1 # at once")
expect is_comment("  # stop up1")
