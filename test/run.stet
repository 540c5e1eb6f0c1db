// Checks the built server, for what a simulation can't show: real sockets, many callers, and the
// largest mall that's allowed. The stages share one mall, and each goes on from where the last one
// left it, so it asks for the time before it plans anything.
import net
import tasks
import ./harness { ask, numbers, read_reply, with_server }

fn time_now(client: net.Conn) -> Int { numbers(ask(client, "count"), "time").sum() }

// Each floor has escalators to four others, and narrow doorways where they arrive.
fn describe_largest_mall(client: net.Conn) {
  for i in 0..32 {
    _ = ask(client, "floor f{i} {i} {if i == 0 { "exit" } else { "" }}")
  }

  for i in 0..256 {
    _ = ask(client, "landing start{i} f{i % 32} 100 20")
    _ = ask(client, "landing end{i} f{(i + 1 + i / 64 * 7) % 32} 100 1")
    _ = ask(client, "escalator e{i} start{i} end{i} 200")
    _ = ask(client, "speed e{i} {1 + i % 3}")
  }
}

// A million shoppers go from each floor to each floor.
const largest_crowd = 32 * 32 * 1_000_000

fn rehearse_largest_crowd(client: net.Conn) {
  _ = ask(client, "direction e0 down")
  for from in 0..32 {
    for to in 0..32 { _ = ask(client, "arrive f{from} 1000000 f{to}") }
    _ = ask(client, "send f{from} 1000000 exit")
  }

  for request in ["step 600", "stop e1", "close e2", "step 600", "start e1", "open e2", "why e5"] {
    _ = ask(client, request)
  }

  for (request, lines) in [
    ("floors", 32),
    ("landings", 512),
    ("escalators", 256),
    ("events", 100),
  ] {
    if numbers(ask(client, request), "lines") != [lines] { panic("{request} has the wrong size") }
  }

  peaks = numbers(ask(client, "forecast 600"), "peak")
  if peaks.size != 512 or peaks.any(peak => peak > 100) { panic("the forecast is unsafe") }

  count = ask(client, "count")
  found = ["on_floors", "on_landings", "riding", "departed"].sum(key => numbers(count, key).sum())
  if found != largest_crowd { panic("shoppers were lost: {count}") }
  if numbers(count, "time") != [2 * 600] { panic("two long steps led to {count}") }
}

fn step_from_many_callers(port: net.Port, now: Int) {
  var clients = List<net.Conn>()
  for _ in 0..100 { clients.push(net.connect("127.0.0.1", port)) }
  for client in clients { client.add("step 1\n".bytes) }
  times = clients.flat_map(client => numbers(read_reply(client), "time"))
  if times.sorted() != List.filled_by(100, i => now + 1 + i) { panic("the steps overlapped") }
}

// Changes every escalator over, with a full timetable of crowds.
fn run_fullest_crowds(client: net.Conn) {
  now = time_now(client)
  for i in 0..256 {
    _ = ask(client, "every 1 {now + 1} {now + 600} arrive f{i % 32} 1000000 f{i / 8}")
  }

  for i in 0..256 {
    client.add("changeover e{i} {if i % 2 == 0 { "up" } else { "down" }}\n".bytes)
    _ = read_reply(client)  // It may be refused.
  }

  forecast_and_run(client)
  if numbers(ask(client, "count"), "arrived") != [largest_crowd + 256 * 600 * 1_000_000] {
    panic("some runs were missed")
  }
}

fn run_fullest_changeovers(client: net.Conn) {
  now = time_now(client)
  for i in 0..256 {
    _ = ask(client, "at {now + 1 + i} changeover e{i} {if i % 2 == 0 { "down" } else { "up" }}")
  }

  forecast_and_run(client)
}

// Tries to shrink every landing under its crowd, and then plans a resize for each of 256 seconds.
fn resize_every_landing(client: net.Conn) {
  for at, shoppers in numbers(ask(client, "landings"), "shoppers") {
    client.add("resize {if at % 2 == 0 { "start" } else { "end" }}{at / 2} 50 2\n".bytes)
    expected = if shoppers > 50 { "error occupied " } else { "ok" }
    if not read_reply(client).starts_with(expected) { panic("a resize was misjudged") }
  }

  now = time_now(client)
  for i in 0..256 { _ = ask(client, "at {now + 1 + i} resize end{i} 100 20") }
  forecast_and_run(client)
  if ask(client, "landings")
      .lines()
      .any(
        line => line.starts_with("landing=end") and not line.contains(" capacity=100 doorway=20 ")
      ) {
    panic("some resizes were missed")
  }
}

fn forecast_and_run(client: net.Conn) {
  start = time_now(client)
  if numbers(ask(client, "timetable"), "lines") != [256] { panic("the timetable isn't full") }
  if numbers(ask(client, "forecast 600"), "peak").any(peak => peak > 100) {
    panic("the forecast is unsafe")
  }

  if ask(client, "step 600") != "ok time={start + 600}\n" { panic("the clock is wrong") }
  if ask(client, "timetable") != "ok lines=0\n" { panic("some entries are left") }
}

// Each caller sends 4,000 bytes together and hangs up. One does so while the server is still busy
// with its earlier requests, and one with a reply unread, which resets the connection.
fn hang_up_without_reading(client: net.Conn, port: net.Port) {
  for earlier in ["", "step 600\nstep 600\nstep 600\n", "count\n"] {
    expected = [numbers(ask(client, "count"), "arrived").sum() + 250]
    caller = net.connect("127.0.0.1", port)
    caller.add(earlier.bytes)
    _ = tasks.sleep(50ms)
    caller.add("arrive f10 1 f1\n".repeat(250).bytes)
    Net.close(caller)

    deadline = Clock.monotonic() + 30s
    while numbers(ask(client, "count"), "arrived") != expected {
      if Clock.monotonic() > deadline { panic("a caller's lines were lost when it hung up") }
      _ = tasks.sleep(50ms)
    }
  }
}

fn main() {
  with_server(port => {
    client = net.connect("127.0.0.1", port)
    describe_largest_mall(client)
    rehearse_largest_crowd(client)
    step_from_many_callers(port, time_now(client))
    run_fullest_crowds(client)
    run_fullest_changeovers(client)
    resize_every_landing(client)
    hang_up_without_reading(client, port)
  })
}
