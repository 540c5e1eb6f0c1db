// These tests run the real main on a simulated network and clock.
import net
import random { Rng }
import tasks
import server/scenarios { checkpoint, send_sigterm, wait, write_bytes }
import ./helpers { evening, pair }
import ./rehearsals { either }

fn with_server(scenario: fn()) {
  scenarios.run(main, settings: ["--listen", "127.0.0.1:8090"], scenario)
}

// Sends text on the named connection, which stays open, and returns what arrives within a second.
fn send(connection: Str, text: Str) -> Text {
  write_bytes(connection, text, 1s).bytes().utf8_lossy()
}

fn describe(script: Str) {
  for line in script.split(';') { expect send("setup", "{line}\n") == "ok\n" }
}

test "callers share one mall, and comments get no reply" with scenarios {
  with_server(() => {
    expect send("a", "# The street\n\nfloor ground 0 exit\r\n") == "ok\n"
    expect send("b", "floors\n").starts_with("ok lines=1\nfloor=ground ")
  })
}

test "a mistake keeps the connection, but a line that's no command closes it" with scenarios {
  with_server(() => {
    reply = write_bytes("a", "floors 1\ndance\nfloor ground 0\n", 1s)
    expect reply.bytes().utf8_lossy().lines() == [
      "error usage floors",
      "error unknown_command connect again, and send help for the commands",
    ]
    expect reply.is_closed()
    expect send("b", "floors\n") == "ok lines=0\n"
  })
}

test "a line that's too long closes the connection" with scenarios {
  with_server(() => {
    reply = write_bytes("a", "floor {"a".repeat(300)} 0\n", 1s)
    expect reply.bytes() == "error too_long a line may have 256 bytes\n"
    expect reply.is_closed()
  })
}

// Sends the text in one write, closes the connection without reading, and waits a second.
fn send_and_hang_up(text: Str) {
  caller = net.connect("127.0.0.1", 8090)
  caller.add(text.bytes)
  Net.close(caller)
  wait(1s)
}

test "stops are pressed even if their caller hangs up without reading" with scenarios {
  with_server(() => {
    send_and_hang_up("{evening};stop up1;stop up2;stop down1;stop down2;".replace(";", "\n"))
    expect send("b", "floors\n").starts_with("ok lines=3\n")
    expect send("b", "landings\n").starts_with("ok lines=4\n")
    expect send("b", "escalators\n").count("state=emergency_stopped") == 4
  })
}

fn escalator_states() -> List<Text> {
  send("b", "escalators\n")
    .words()
    .filter_map(word => word.strip_prefix("state="))
    .map(state => copy state)
}

test "an unknown command ends the lines of a caller who has hung up" with scenarios {
  with_server(() => {
    send_and_hang_up("{evening};stop up1;stop up2;STOP;stop down1;stop down2;".replace(";", "\n"))
    expect escalator_states() == ["emergency_stopped", "emergency_stopped", "running", "running"]
  })
}

test "a last line with no newline isn't carried out when its caller hangs up" with scenarios {
  with_server(() => {
    describe(evening)
    send_and_hang_up("count\r\n# now\r\nstop nope\r\nstop up1\r\nstop up2")
    expect escalator_states() == ["emergency_stopped", "running", "running", "running"]
  })
}

// One line in about 200 closes the connection.
fn random_line(edit rng: Rng) -> Text {
  escalator = either(edit rng, "east", "west")
  match rng.below(400) {
    0 => "STOP"
    1 => either(edit rng, "#", "stop east").pad_end(257)
    2..=5 => "arrive f0 1 f1".pad_start(256)
    6..=30 => ""
    31..=50 => "# stop {escalator}"
    51..=80 => "stop nothing"
    81..=110 => "landings"
    111..=160 => "stop {escalator}"
    161..=240 => "start {escalator}"
    241..=320 => "arrive f0 {1 + rng.below(9)} f1"
    else => "step {1 + rng.below(20)}"
  }
}

// It may end partway through a line.
fn random_batch(seed: u64) -> Text {
  var rng = random.new(seed), batch = ""
  size = if rng.below(2) == 0 { 4000 } else { rng.below(4000) }
  while batch.size < size {
    batch.add("{random_line(edit rng)}{if rng.below(4) == 0 { "\r\n" } else { "\n" }}")
  }

  batch[..size]
}

test "lines do the same whether or not their caller stays for the replies" (seed: u64)
    with scenarios {
  with_server(() => {
    batch = random_batch(seed)
    describe(pair)
    _ = send("patient", batch)
    expected = send("b", "count\nescalators\nevents\n")

    describe("reset; {pair}")
    send_and_hang_up(batch)
    expect send("b", "count\nescalators\nevents\n") == expected
  })
}

test "a caller who never reads has its lines carried out once it's disconnected" with scenarios {
  with_server(() => {
    describe(pair)
    caller = net.connect("127.0.0.1", 8090)
    caller.add("{"help\n".repeat(700)}stop east\n".bytes)
    wait(50s)
    expect send("b", "why east\n") == "ok state=running\n"

    wait(20s)
    expect send("b", "why east\n").starts_with("ok state=emergency_stopped ")
    Net.close(caller)
  })
}

test "of callers who describe the same floor at once, one succeeds" with scenarios {
  with_server(() => {
    replies = simulate(only: [], () => tasks.map_index(3, i => send("c{i}", "floor ground {i}\n")))
    expect replies.count(reply => reply == "ok\n") == 1
  })
}

test "of two callers who reverse the last two ways out at once, one is refused" with scenarios {
  with_server(() => {
    describe("{pair}; direction east down; arrive f1 5 f1")
    replies = simulate(
      only: [],
      () => tasks.map(["east", "west"], name => send(name, "direction {name} up\n")),
    )
    expect replies.sorted() == ["error no_way_out floor f1 would have no way to an exit\n", "ok\n"]
  })
}

test "a stop holds, whatever other callers ask of that escalator at the same time" with scenarios {
  with_server(() => {
    describe(pair)
    requests = ["stop west", "direction west up", "close west\nopen west", "start east", "step 60"]
    replies =
      simulate(only: [], () => tasks.map_index(requests.size, i => send("c{i}", "{requests[i]}\n")))
    expect replies == ["ok\n", "ok\n", "ok\nok\n", "ok\n", "ok time=60\n"]
    expect send("setup", "why west\n")
      .starts_with("ok state=emergency_stopped cause=emergency_stop source=west ")
    expect send("setup", "why east\n") == "ok state=running\n"
  })
}

test "callers who inject and step at once lose no shopper and no second" with scenarios {
  with_server(() => {
    describe(pair)
    _ = simulate(
      only: [],
      () => tasks.map_index(3, i => send("c{i}", "arrive f1 10 exit\nstep 5\n")),
    )
    expect send("setup", "step 60\n") == "ok time=75\n"
    expect send("setup", "count\n")
      == "ok time=75 arrived=30 on_floors=0 on_landings=0 riding=0 departed=30\n"
  })
}

test "a landing that's shrunk while another caller fills it is never overfull" with scenarios {
  with_server(() => {
    describe("{evening}; stop up2; arrive ground 500 cinema")
    requests = ["step 60\n", "resize turn 4 4\n", "resize turn 4 4\n"]
    replies = simulate(only: [], () => tasks.map_index(3, i => send("c{i}", requests[i])))
    size = if replies.has("ok\n") { 4 } else { 12 }
    expect replies[1..].all(
      reply => reply
        == if size == 4 { "ok\n" } else { "error occupied landing turn has 12 on it\n" }
    )
    expect send("setup", "landings\n")
      .contains("landing=turn floor=fashion capacity={size} doorway=4 shoppers={size}\n")
    expect send("setup", "events\n").count("change=resized") == if size == 4 { 1 } else { 0 }
  })
}

test "planning what can't be planned keeps the connection" with scenarios {
  with_server(() => {
    describe(pair)
    usage = "error usage REQUEST must begin with arrive|send"
    reply = send("a", "at 20 dance\nevery 5 20 30 stop east\nat 20 stop east\n")
    expect reply.lines()
      == ["{usage}|stop|close|open|speed|direction|changeover|resize", usage, "ok entry=1"]
  })
}

test "mistaken resizes keep the connection, and leave no event or entry" with scenarios {
  with_server(() => {
    describe(evening)
    for (request, code) in [
      ("resize turn 1 4", "bad_number"),
      ("resize turn 101 4", "bad_number"),
      ("resize turn 12 0", "bad_number"),
      ("resize turn 12 21", "bad_number"),
      ("at 5 resize turn 1 4", "bad_number"),
      ("resize nope 12 4", "not_found"),
      ("at 5 resize nope 12 4", "not_found"),
      ("resize turn 12", "usage"),
      ("every 5 5 20 resize turn 12 4", "usage"),
    ] {
      expect send("a", "{request}\n").starts_with("error {code} ")
    }

    expect send("a", "events\ntimetable\n") == "ok lines=0\nok lines=0\n"
  })
}

test "callers who plan, cancel and step at once each get a number of their own" with scenarios {
  with_server(() => {
    describe(pair)
    expect send("setup", "at 50 arrive f0 100 f0\n") == "ok entry=1\n"
    requests = "every 10 20 50 arrive f0 1 f0\nstep 5\ncancel 1\n"
    replies = simulate(only: [], () => tasks.map_index(3, i => send("c{i}", requests)))
    expect replies.map(reply => copy reply.lines()[0]).sorted()
      == ["ok entry=2", "ok entry=3", "ok entry=4"]
    expect replies.count(reply => reply.ends_with("\nok\n")) == 1
    expect send("setup", "step 60\ncount\n").contains("time=75 arrived=12 ")
  })
}

test "a caller is disconnected after 30 silent minutes, and not before" with scenarios {
  with_server(() => {
    expect send("a", "reset\n") == "ok\n"
    expect not write_bytes("a", "", 29m).is_closed()
    expect write_bytes("a", "", 2m).is_closed()
  })
}

test "a shutdown doesn't wait for an idle caller" with scenarios {
  with_server(() => {
    expect send("a", "reset\n") == "ok\n"
    since = checkpoint()
    send_sigterm()
    expect since.exit_codes() == [0]
    expect checkpoint().at - since.at < 1000
  })
}
