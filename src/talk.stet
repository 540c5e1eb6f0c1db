// Handles one connection: it reads each line, has it carried out, and sends the reply.
import net
import shared_state { SharedState }
import tasks
import server/listener
import ./caller { Caller }
import ./commands
import ./mall { Mall }
import ./protocol { Request }
import ./queries

const max_line_size = 256

// The one mall that all callers share. A command edits a draft, so one that's refused or that
// panics changes nothing.
pub shared port Rehearsal = SharedState<Mall>

pub const options: listener.Options = listener.Options {
  idle_timeout: 30m,  // Staff type by hand, and stop to think.
  read_timeout: 60s,
  shutdown_timeout: 4s,
  // A new caller may have an emergency stop to press, so it mustn't wait for another's whole batch.
  // There are two queues, each with its own switch. The listener's makes new callers wait to begin
  // while the server is busy, and the one in `limits` runs those with heavy work one after another.
  queues_new_callers: false,
  limits: tasks.Limits { cpu: :per_slice(10s), memory: 64 << 20, queues_new_callers: false },
}

data Reply { text: Text, is_last: Bool = false }

// The lines are treated the same whether or not the caller stays for the replies.
pub fn handle_connection(edit connection: listener.Connection) {
  var caller = Caller()
  loop {
    reply = carry_out(caller.read_line(edit connection, max_line_size)) else continue
    caller.send(edit connection, reply.text)

    // A caller who sends many long steps together has to take turns with the others.
    if reply.is_last or not tasks.yield_now() { return caller.finish() }
  }
}

// A comment has no reply.
fn carry_out(bytes: [u8]) -> Reply? {
  line = bytes.utf8_lossy()
  if protocol.is_comment(line) { return none }

  text = answer(protocol.parse(line)) catch refusal {
    // The client may be speaking some other protocol, so nothing more of it is read.
    return Reply { text: "{refusal.reply()}\n", is_last: refusal is :unknown_command }
  }

  Reply { text: "{text}\n" }
}

fn answer(request: Request) -> Text {
  match request {
    :command(command) =>
      shared_state.change(Rehearsal, (mall, _) => commands.run(edit mall, command))
    :query(query) => shared_state.read(Rehearsal, mall => queries.answer(mall, query))
  }
}

// The listener calls this whenever a connection ends, unless handle_connection returned normally.
pub fn send_goodbye(socket: net.Conn, reason: listener.EndReason) {
  match reason {
    :full => _ = Net.write(socket, "error busy the server has too many callers\n")
    :too_long => _ = Net.write(socket, "error too_long a line may have {max_line_size} bytes\n")
    :draining | :idle | :stopped(_) | :closed | :aborted => {}
  }
}
