// Answers the requests that change nothing.
import ./blockage { Blockage }
import ./escalator { Escalator }
import ./exits
import ./explain
import ./forecast { Forecast }
import ./landing { Landing }
import ./mall { FloorId, Mall }
import ./protocol { Query }
import ./routes { Routes }
import ./timetable { Entry }

const events_per_reply = 100

pub fn answer(mall: Mall, query: Query) -> Text {
  match query {
    :floors => listing(floor_lines(mall))
    :landings => listing(mall.landings.map(landing => landing_line(mall, landing)))
    :escalators => listing(mall.escalators.map(escalator => escalator_line(mall, escalator)))
    :count => count(mall)
    :why(escalator) => {
      id = mall.find_escalator(escalator)
      "ok state={explain.motion(mall, id, mall.escalators[id].motion)}"
    }
    :events(after) => {
      events = mall.journal.after(after)
      page = events.first_items(events_per_reply)
      listing(page.map(event => "event={event.number} {explain.event(mall, event)}"))
    }
    :forecast(seconds) => listing(forecast_lines(mall, forecast.of(mall, seconds)))
    :timetable => listing(mall.timetable.entries.map(entry_line))
    :help => listing(protocol.forms)
  }
}

fn listing(lines: [Text]) -> Text {
  var reply = "ok lines={lines.size}"
  for line in lines { reply.add("\n{line}") }
  reply
}

fn yes_or_no(is_so: Bool) -> Str {
  if is_so { "yes" } else { "no" }
}

fn count(mall: Mall) -> Text {
  "ok time={mall.time} arrived={mall.arrived}"
    + " on_floors={mall.floors.sum(floor => floor.headcount())}"
    + " on_landings={mall.landings.sum(landing => landing.crowd.size)}"
    + " riding={mall.escalators.sum(escalator => escalator.riders.size)}"
    + " departed={mall.departed}"
}

fn floor_lines(mall: Mall) -> List<Text> {
  routes = Routes(mall)
  ways_out = exits.best_ways_out(mall, Blockage(mall))
  var lines = List<Text>()
  for id: FloorId, floor in mall.floors {
    lost = floor.groups.filter(group => not routes.has_route(group.goal, id))
    lines.push(
      "floor={floor.name} level={floor.level} exit={yes_or_no(floor.has_exit)}"
        + " shoppers={floor.headcount()} shopping={floor.heading_for(:floor(id))}"
        + " no_route={lost.sum(group => group.shoppers)} way_out={ways_out[Int(id)].name}"
    )
  }

  lines
}

fn landing_line(mall: Mall, landing: Landing) -> Text {
  "landing={landing.name} floor={mall.floors[landing.floor].name} capacity={landing.capacity}"
    + " doorway={landing.doorway} shoppers={landing.crowd.size}"
}

fn escalator_line(mall: Mall, escalator: Escalator) -> Text {
  "escalator={escalator.name} from={mall.landings[escalator.from].name}"
    + " to={mall.landings[escalator.to].name} direction={escalator.direction.name}"
    + " steps={escalator.steps} speed={escalator.speed}"
    + " state={explain.state_word(escalator.motion)}"
    + " closed={yes_or_no(escalator.is_closed())} riders={escalator.riders.size}"
    + if escalator.changeover is some(waiting) {
      " changeover={waiting.direction.name}"
    } else {
      ""
    }
}

fn entry_line(entry: Entry) -> Text {
  request = protocol.words_of(entry.plan.action).join(",")
  repeats = if entry.plan.repeat is some(repeat) {
    " every={repeat.seconds} last={repeat.last}"
  } else {
    ""
  }

  "entry={entry.number} next={entry.plan.next}{repeats} request={request}"
}

fn forecast_lines(mall: Mall, ahead: Forecast) -> List<Text> {
  var lines = List<Text>()
  for at, landing in mall.landings {
    peak = ahead.peaks[at]
    lines.push(
      "landing={landing.name} capacity={peak.capacity} shoppers={landing.crowd.size}"
        + " peak={peak.shoppers} peak_time={peak.time}"
    )
  }

  for event in ahead.first_holds + ahead.setbacks { lines.push(explain.event(mall, event)) }
  for trap in ahead.traps {
    lines.push(
      "time={ahead.end} floor={mall.floors[trap.floor].name} shoppers={trap.shoppers}"
        + " way_out={trap.way_out.name}"
    )
  }

  lines
}
