// Handles one connection: it reads each line, has it carried out, and sends the reply.
import net
import shared_state { SharedState }
import tasks
import server/listener
import ./commands
import ./mall { Mall }
import ./protocol { Request }
import ./queries

const max_line_size = 256

// The one mall that all callers share. A command edits a draft, so one that's refused or that
// panics changes nothing.
pub shared port Rehearsal = SharedState<Mall>

pub const options: listener.Options = listener.Options {
  idle_timeout: 30m,  // Staff type by hand, and stop to think.
  read_timeout: 60s,
  shutdown_timeout: 4s,
  limits: tasks.Limits { cpu: :per_slice(10s), memory: 64 << 20 },
}

pub fn handle_connection(edit connection: listener.Connection) {
  loop {
    connection.mark_idle()  // A shutdown doesn't wait for a connection that is between requests.
    line = connection.read_line(max_line_size).utf8_lossy()
    if protocol.is_comment(line) { continue }

    reply = answer(protocol.parse(line)) catch refusal {
      // The client may be speaking some other protocol, so nothing more of it is read.
      if refusal is :unknown_command { return connection.send("{refusal.reply()}\n") }
      refusal.reply()
    }

    connection.send("{reply}\n")

    // A caller who sends many long steps together has to take turns with the others.
    connection.flush()
    if not tasks.yield_now() { return }
  }
}

fn answer(request: Request) -> Text {
  match request {
    :command(command) =>
      shared_state.change(Rehearsal, (mall, _) => commands.run(edit mall, command))
    :query(query) => shared_state.read(Rehearsal, mall => queries.answer(mall, query))
  }
}

// The listener calls this whenever a connection ends, unless handle_connection returned normally.
pub fn send_goodbye(socket: net.Conn, reason: listener.EndReason) {
  match reason {
    :full => _ = Net.write(socket, "error busy the server has too many callers\n")
    :too_long => _ = Net.write(socket, "error too_long a line may have {max_line_size} bytes\n")
    :draining | :idle | :stopped(_) | :closed | :aborted => {}
  }
}
