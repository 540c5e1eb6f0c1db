// Checks that callers of the built server take turns, which a simulation can't show, since work
// takes no time there. It needs a fresh server, as earlier callers change how new ones are queued.
import net
import tasks
import ./harness { ask, numbers, read_reply, with_server }

// All of its escalators are busy, so each `step 600` is slow.
fn describe_busy_ring(client: net.Conn) {
  for i in 0..32 { _ = ask(client, "floor f{i} {i}") }
  for i in 0..256 {
    _ = ask(client, "landing a{i} f{i % 32} 100 20")
    _ = ask(client, "landing b{i} f{(i + 1) % 32} 100 1")
    _ = ask(client, "escalator e{i} a{i} b{i} 200")
  }

  for i in 0..32 { _ = ask(client, "arrive f{i} 1000000 f{(i + 5) % 32}") }
}

const batch_size = 80

// A caller who has sent many of the longest steps together, and the times that it has been told.
type Batch { stepper: net.Conn, times: List<Int> = [] }

// Reads the replies that have come, or else waits for one.
fn Batch.catch_up(edit self) {
  if @times.size < batch_size { @times.extend(numbers(read_reply(@stepper), "time")) }
}

// A new caller asks for something, and half a second after the reply presses a stop.
fn stop_after(earlier: Str, escalator: Str, edit batch: Batch, port: net.Port) {
  caller = net.connect("127.0.0.1", port)
  _ = ask(caller, earlier)
  _ = tasks.sleep(500ms)
  batch.catch_up()
  _ = ask(caller, "stop {escalator}")
  steps = numbers(ask(caller, "why {escalator}"), "since").sum() / 600 - batch.times.size
  if steps > 4 { panic("after {earlier}, a stop waited for {steps} steps") }
}

fn stop_during_a_batch(port: net.Port) {
  client = net.connect("127.0.0.1", port)
  describe_busy_ring(client)
  var batch = Batch { stepper: net.connect("127.0.0.1", port) }
  batch.stepper.add("step 600\n".repeat(batch_size).bytes)
  _ = tasks.sleep(1s)
  for at, earlier in ["forecast 60", "step 60", "forecast 600", "changeover e9 down", "landings"] {
    stop_after(earlier, "e{at + 1}", edit batch, port)
  }

  // This makes the rest of the steps quick, and starts their times again.
  _ = ask(client, "reset")
  while batch.times.size < batch_size { batch.catch_up() }
  restart = batch.times.find_last_where(time => time == 600) else panic("no step began at 0")
  for times in [batch.times[..restart], batch.times[restart..]] {
    if times.map(time => time / 600) != List.filled_by(times.size, i => i + 1) {
      panic("the steps replied out of order")
    }
  }
}

fn main() { with_server(port => stop_during_a_batch(port)) }
