// Starts the built server for a script, and talks to it.
import error
import exec
import net
import settings
import unix

pub fn with_server(script: fn(net.Port) fails error.Error) {
  program = Env.get("PROGRAM") else panic("PROGRAM isn't set")
  port = settings.port("PORT") else panic("PORT isn't set")
  command = exec.any_program(program, ["--listen", "127.0.0.1:{port}"])
  :started(server) = exec.start(command, exec.Start { output: :pipe, error: :inherit })
    else panic("the server didn't start")
  if Exec.stream(server, :output)?.next() is none { panic("the server didn't start") }

  script(port)

  // On Windows, :term is a kill.
  stopped = exec.stop(server, :term, 10s)
  if stopped is not :exited(0) and Process.system() is not :windows {
    panic("the server didn't stop cleanly")
  }
}

// Sends a request that has to succeed, and returns the whole reply.
pub fn ask(client: net.Conn, request: Str) -> Text {
  client.add("{request}\n".bytes)
  reply = read_reply(client)
  if not reply.starts_with("ok") { panic("{request}: {reply}") }
  reply
}

pub fn read_reply(client: net.Conn) -> Text {
  var reply = ""
  while reply.count("\n") < 1 + numbers(reply, "lines").sum() {
    reply.add((client.next() else panic("the server hung up")).utf8_lossy())
  }

  reply
}

pub fn numbers(reply: Str, key: Str) -> List<Int> {
  reply.words().filter_map(word => word.strip_prefix("{key}=")?.to_int())
}
