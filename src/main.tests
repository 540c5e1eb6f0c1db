// These tests run the real main on a simulated network and clock.
import tasks
import server/scenarios { checkpoint, send_sigterm, write_bytes }

fn with_server(scenario: fn()) {
  scenarios.run(main, settings: ["--listen", "127.0.0.1:8090"], scenario)
}

// Sends text on the named connection, which stays open, and returns what arrives within a second.
fn send(connection: Str, text: Str) -> Text {
  write_bytes(connection, text, 1s).bytes().utf8_lossy()
}

test "callers share one mall, and comments get no reply" with scenarios {
  with_server(() => {
    expect send("a", "# The street\n\nfloor ground 0 exit\r\n") == "ok\n"
    expect send("b", "floors\n").starts_with("ok lines=1\nfloor=ground ")
  })
}

test "a mistake keeps the connection, but a line that's no command closes it" with scenarios {
  with_server(() => {
    reply = write_bytes("a", "floors 1\ndance\nfloor ground 0\n", 1s)
    expect reply.bytes().utf8_lossy().lines() == [
      "error usage floors",
      "error unknown_command connect again, and send help for the commands",
    ]
    expect reply.is_closed()
    expect send("b", "floors\n") == "ok lines=0\n"
  })
}

test "a line that's too long closes the connection" with scenarios {
  with_server(() => {
    reply = write_bytes("a", "floor {"a".repeat(300)} 0\n", 1s)
    expect reply.bytes() == "error too_long a line may have 256 bytes\n"
    expect reply.is_closed()
  })
}

test "of callers who describe the same floor at once, one succeeds" with scenarios {
  with_server(() => {
    replies = simulate(only: [], () => tasks.map_index(3, i => send("c{i}", "floor ground {i}\n")))
    expect replies.count(reply => reply == "ok\n") == 1
  })
}

test "a shutdown doesn't wait for an idle caller" with scenarios {
  with_server(() => {
    expect send("a", "reset\n") == "ok\n"
    since = checkpoint()
    send_sigterm()
    expect since.exit_codes() == [0]
    expect checkpoint().at - since.at < 1000
  })
}
