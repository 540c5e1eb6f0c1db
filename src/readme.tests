// Replays the rehearsals in README.md, so that they go on running as shown.
import ./helpers { ask, evening, mall_of }

const readme: Str = embed "../README.md"

test "each rehearsal in README.md runs as shown, in a fresh copy of its mall" {
  rehearsals = readme.split_text("\n\n").list().filter(block => block.starts_with("    > "))
  expect rehearsals.size == 2

  for rehearsal in rehearsals {
    var mall = mall_of(evening), transcript = List<Text>()
    shown = rehearsal.lines().map(line => copy line.trim())
    for line in shown {
      request = line.strip_prefix("> ") else continue
      transcript.extend([line, ask(edit mall, request)])
    }

    expect transcript.join("\n") == shown.join("\n")
  }
}
