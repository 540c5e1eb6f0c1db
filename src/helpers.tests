// Lets a test drive a mall in the protocol's own words, with no server.
import ./commands
import ./mall { Mall }
import ./protocol
import ./queries

// Returns the reply to one request.
pub fn ask(edit mall: Mall, line: Str) -> Text {
  {
    match protocol.parse(line) {
      :command(command) => commands.run(edit mall, command)
      :query(query) => queries.answer(mall, query)
    }
  } catch refusal {
    refusal.reply()
  }
}

// Runs requests that are separated by semicolons, all of which have to succeed.
pub fn play(edit mall: Mall, script: Str) {
  for line in script.split(';') {
    reply = ask(edit mall, line)
    if not reply.starts_with("ok") { panic("{line}: {reply}") }
  }
}

pub fn mall_of(script: Str) -> Mall {
  var mall = Mall()
  play(edit mall, script)
  mall
}
