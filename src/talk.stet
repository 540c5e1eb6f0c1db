// Handles one connection: it reads each line, has it carried out, and sends the reply.
import net
import shared_state { SharedState }
import tasks
import server/listener
import ./commands
import ./mall { Mall }
import ./protocol { Request }
import ./queries

const max_line_size = 256

// The one mall that all callers share. A command edits a draft, so one that's refused or that
// panics changes nothing.
pub shared port Rehearsal = SharedState<Mall>

pub const options: listener.Options = listener.Options {
  idle_timeout: 30m,  // Staff type by hand, and stop to think.
  read_timeout: 60s,
  shutdown_timeout: 4s,
  // Otherwise new callers whose work is heavy run one after another, so an emergency stop from one
  // of them would wait for another's whole batch.
  queues_new_callers: false,
  limits: tasks.Limits { cpu: :per_slice(10s), memory: 64 << 20, queues_new_callers: false },
}

data Reply { text: Text, is_last: Bool = false }

pub fn handle_connection(edit connection: listener.Connection) {
  loop {
    connection.mark_idle()  // A shutdown doesn't wait for a connection that is between requests.
    reply = carry_out(connection.read_line(max_line_size)) else continue
    if reply.is_last { return connection.send(reply.text) }

    send_now(edit connection, reply.text) catch reason {
      carry_out_unanswered(unread_input(connection))
      fail reason
    }

    // A caller who sends many long steps together has to take turns with the others.
    if not tasks.yield_now() { return }
  }
}

fn send_now(edit connection: listener.Connection, text: Str) {
  connection.send(text)
  connection.flush()
}

// What has arrived from a caller who is taking no more replies. Once a write has failed, so do the
// connection's reads, but its buffer and the socket still have the input.
fn unread_input(connection: listener.Connection) -> List<u8> {
  var input = copy connection.buffered()
  _ = tasks.limit_waits(5s, () => Net.read(connection.socket, edit input, 64 << 10))
  input
}

// Carries out the whole lines, as far as `handle_connection` would have.
fn carry_out_unanswered(input: [u8]) {
  end = input.find_last('\n') else return
  for bytes in input[..end].split('\n') {
    line = bytes.strip_suffix("\r") else bytes
    if line.size > max_line_size or not tasks.yield_now() { return }
    if carry_out(line) is some(reply) and reply.is_last { return }
  }
}

// A comment has no reply.
fn carry_out(bytes: [u8]) -> Reply? {
  line = bytes.utf8_lossy()
  if protocol.is_comment(line) { return none }

  text = answer(protocol.parse(line)) catch refusal {
    // The client may be speaking some other protocol, so nothing more of it is read.
    return Reply { text: "{refusal.reply()}\n", is_last: refusal is :unknown_command }
  }

  Reply { text: "{text}\n" }
}

fn answer(request: Request) -> Text {
  match request {
    :command(command) =>
      shared_state.change(Rehearsal, (mall, _) => commands.run(edit mall, command))
    :query(query) => shared_state.read(Rehearsal, mall => queries.answer(mall, query))
  }
}

// The listener calls this whenever a connection ends, unless handle_connection returned normally.
pub fn send_goodbye(socket: net.Conn, reason: listener.EndReason) {
  match reason {
    :full => _ = Net.write(socket, "error busy the server has too many callers\n")
    :too_long => _ = Net.write(socket, "error too_long a line may have {max_line_size} bytes\n")
    :draining | :idle | :stopped(_) | :closed | :aborted => {}
  }
}
