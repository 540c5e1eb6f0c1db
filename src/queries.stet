// Answers the requests that change nothing.
import ./floor { Floor }
import ./mall { Mall }
import ./protocol { Query }

pub fn answer(mall: Mall, query: Query) -> Text {
  match query {
    :floors => listing(mall.floors.map(floor => floor_line(floor)))
    :help => listing(protocol.forms)
  }
}

fn listing(lines: [Text]) -> Text {
  var reply = "ok lines={lines.size}"
  for line in lines { reply.add("\n{line}") }
  reply
}

fn yes_or_no(is_so: Bool) -> Str {
  if is_so { "yes" } else { "no" }
}

fn floor_line(floor: Floor) -> Text {
  "floor={floor.name} level={floor.level} exit={yes_or_no(floor.has_exit)}"
}
