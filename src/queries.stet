// Answers the requests that change nothing.
import ./escalator { Escalator }
import ./explain
import ./floor { Floor }
import ./landing { Landing }
import ./mall { FloorId, Mall }
import ./protocol { Query }
import ./routes { Routes }

pub fn answer(mall: Mall, query: Query) -> Text {
  match query {
    :floors => listing(floor_lines(mall))
    :landings => listing(mall.landings.map(landing => landing_line(mall, landing)))
    :escalators => listing(mall.escalators.map(escalator => escalator_line(mall, escalator)))
    :count => count(mall)
    :why(escalator) => {
      id = mall.find_escalator(escalator)
      "ok state={explain.motion(mall, id, mall.escalators[id].motion)}"
    }
    :help => listing(protocol.forms)
  }
}

fn listing(lines: [Text]) -> Text {
  var reply = "ok lines={lines.size}"
  for line in lines { reply.add("\n{line}") }
  reply
}

fn yes_or_no(is_so: Bool) -> Str {
  if is_so { "yes" } else { "no" }
}

fn count(mall: Mall) -> Text {
  "ok time={mall.time} arrived={mall.arrived}"
    + " on_floors={mall.floors.sum(floor => floor.headcount())}"
    + " on_landings={mall.landings.sum(landing => landing.crowd.size)}"
    + " riding={mall.escalators.sum(escalator => escalator.riders.size)}"
    + " departed={mall.departed}"
}

fn floor_lines(mall: Mall) -> List<Text> {
  routes = Routes(mall)
  var lines = List<Text>()
  for id: FloorId, floor in mall.floors { lines.push(floor_line(id, floor, routes)) }
  lines
}

fn floor_line(id: FloorId, floor: Floor, routes: Routes) -> Text {
  lost = floor.groups.filter(group => not routes.has_route(group.goal, id))
  "floor={floor.name} level={floor.level} exit={yes_or_no(floor.has_exit)}"
    + " shoppers={floor.headcount()} shopping={floor.heading_for(:floor(id))}"
    + " no_route={lost.sum(group => group.shoppers)}"
}

fn landing_line(mall: Mall, landing: Landing) -> Text {
  "landing={landing.name} floor={mall.floors[landing.floor].name} capacity={landing.capacity}"
    + " doorway={landing.doorway} shoppers={landing.crowd.size}"
}

fn escalator_line(mall: Mall, escalator: Escalator) -> Text {
  "escalator={escalator.name} from={mall.landings[escalator.from].name}"
    + " to={mall.landings[escalator.to].name} direction={escalator.direction.name}"
    + " steps={escalator.steps} speed={escalator.speed}"
    + " state={explain.state_word(escalator.motion)}"
    + " closed={yes_or_no(escalator.is_closed())} riders={escalator.riders.size}"
}
