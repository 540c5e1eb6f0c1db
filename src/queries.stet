// Answers the requests that change nothing.
import ./escalator { Escalator }
import ./floor { Floor }
import ./landing { Landing }
import ./mall { Mall }
import ./protocol { Query }

pub fn answer(mall: Mall, query: Query) -> Text {
  match query {
    :floors => listing(mall.floors.map(floor => floor_line(floor)))
    :landings => listing(mall.landings.map(landing => landing_line(mall, landing)))
    :escalators => listing(mall.escalators.map(escalator => escalator_line(mall, escalator)))
    :help => listing(protocol.forms)
  }
}

fn listing(lines: [Text]) -> Text {
  var reply = "ok lines={lines.size}"
  for line in lines { reply.add("\n{line}") }
  reply
}

fn yes_or_no(is_so: Bool) -> Str {
  if is_so { "yes" } else { "no" }
}

fn floor_line(floor: Floor) -> Text {
  "floor={floor.name} level={floor.level} exit={yes_or_no(floor.has_exit)}"
}

fn landing_line(mall: Mall, landing: Landing) -> Text {
  "landing={landing.name} floor={mall.floors[landing.floor].name} capacity={landing.capacity}"
    + " doorway={landing.doorway}"
}

fn escalator_line(mall: Mall, escalator: Escalator) -> Text {
  "escalator={escalator.name} from={mall.landings[escalator.from].name}"
    + " to={mall.landings[escalator.to].name} direction={escalator.direction.name}"
    + " steps={escalator.steps}"
}
