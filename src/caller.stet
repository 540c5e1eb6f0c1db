// Reads a caller's lines and sends its replies. The lines that have arrived can still be read after
// a reply has failed, so that an emergency stop isn't lost because its caller hung up.
import tasks
import server/listener { Connection, EndReason }

// A caller who has hung up gives its input at once. This limit is for one who stays but has stopped
// reading, and may never send more. Any short time would do, but with 0s nothing would be read.
const leftover_wait = 5s

// This is far more than the 4,000 bytes that README.md promises, and bounds the memory and the work
// that are spent on a caller who has gone.
const max_leftover_size = 64 << 10

// The input of a caller who is taking no more replies, and why it isn't.
type Leftover { input: List<u8>, consumed: Size = 0, reason: EndReason }

pub type Caller { leftover: Leftover? = none }

pub fn Caller.new() -> Caller { Caller {} }

pub fn Caller.read_line(edit self, edit connection: Connection, max_bytes: Int) -> List<u8> {
  if edit @leftover is some(leftover) { return leftover.read_line(max_bytes) }

  connection.mark_idle()  // A shutdown doesn't wait for a connection that is between requests.
  connection.read_line(max_bytes)
}

// Once a reply has failed, the later ones are dropped.
pub fn Caller.send(edit self, edit connection: Connection, reply: Str) {
  if @leftover is not none { return }
  send_now(edit connection, reply) catch reason {
    @leftover = Leftover { input: unread_input(connection), reason }
  }
}

// Fails as the first lost reply did, if there was one, so the listener knows how the connection
// ended.
pub fn Caller.finish(self) {
  if @leftover is some(leftover) { fail leftover.reason }
}

fn send_now(edit connection: Connection, text: Str) {
  connection.send(text)
  connection.flush()
}

// Once a write has failed, so do the connection's reads, but its buffer and the socket still have
// the input.
fn unread_input(connection: Connection) -> List<u8> {
  var input = copy connection.buffered()
  _ = tasks.limit_waits(
    leftover_wait,
    () => Net.read(connection.socket, edit input, max_leftover_size),
  )
  input
}

// Stands in for `Connection.read_line`, so it fails if the next line is unfinished or too long.
fn Leftover.read_line(edit self, max_bytes: Int) -> List<u8> {
  (bytes, rest) = @input[@consumed..].cut('\n')
  line = bytes.strip_suffix("\r") else bytes
  if rest is none or line.size > max_bytes { fail @reason }
  @consumed += bytes.size + 1
  copy line
}
