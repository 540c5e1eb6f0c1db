// Looks ahead by running a copy of the mall, so it's exact until a caller changes something.
import ./exits { Trap }
import ./journal { Event }
import ./landing { Capacity, Landing }
import ./mall { EscalatorId, Mall }
import ./routes { Routes }
import ./simulation { Seconds }

// A landing's largest crowd, when it's first reached, and the landing's capacity at that time.
pub data Peak { shoppers: Int, time: Int, capacity: Capacity }

fn Peak.of(landing: Landing, time: Int) -> Peak {
  Peak { shoppers: landing.crowd.size, time, capacity: landing.capacity }
}

pub data Forecast {
  peaks: List<Peak>,         // One for each landing.
  first_holds: List<Event>,  // One for each escalator that will be held, earliest first.
  setbacks: List<Event>,     // The refusals and failed changeovers, in order.
  end: Int,
  traps: List<Trap>,  // The occupied floors that have no clear way out at the end.
}

pub fn of(take mall: Mall, seconds: Seconds) -> Forecast {
  var routes = Routes(mall)
  var peaks = mall.landings.map(landing => Peak.of(landing, mall.time))
  var first_holds = Map<EscalatorId, Event>(), setbacks = List<Event>()
  for _ in 0..seconds {
    mall.begin_unlimited_journal()
    simulation.run_second(edit mall, edit routes)
    for at, landing in mall.landings {
      if landing.crowd.size > peaks[at].shoppers { peaks[at] = Peak.of(landing, mall.time) }
    }

    for event in mall.journal.after(0) {
      match event.what {
        :changed(id, :motion(:held(_))) if not first_holds.has(id) => first_holds[id] = event
        :refused(_, _) | :changed(_, :changeover_failed(_)) => setbacks.push(event)
        :changed(_, _) | :resized(_, _, _) => {}
      }
    }
  }

  Forecast {
    peaks,
    first_holds: first_holds.values(),
    setbacks,
    end: mall.time,
    traps: exits.traps(mall),
  }
}
