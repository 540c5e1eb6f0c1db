// Words what happened to an escalator, a landing or an entry, and why.
import ./cause { Cause }
import ./escalator { Hold, Motion }
import ./journal { Change, Event }
import ./mall { EscalatorId, Mall }
import ./refusal

pub fn event(mall: Mall, happened: Event) -> Text {
  what = match happened.what {
    :changed(id, how) => "escalator={mall.escalators[id].name} change={change(mall, id, how)}"
    :resized(id, capacity, doorway) =>
      "landing={mall.landings[id].name} change=resized capacity={capacity} doorway={doorway}"
    :refused(entry, reason) => "entry={entry} refused={refusal.code(reason)}"
  }

  "time={happened.time} {what}"
}

fn change(mall: Mall, id: EscalatorId, how: Change) -> Text {
  match how {
    :motion(state) => motion(mall, id, state)
    :closed => "closed"
    :opened => "opened"
    :speed(speed) => "speed speed={speed}"
    :reversed(direction) => "reversed direction={direction.name}"
    :changeover_failed(floor) => "changeover_failed floor={floor}"
  }
}

// An escalator's state, followed by its reason if it's stopped.
pub fn motion(mall: Mall, id: EscalatorId, state: Motion) -> Text {
  reason = match state {
    :running => ""
    :emergency_stopped(since) => " " + origin(mall, Cause { origin: :emergency_stop(id), since })
    :held(held) => " " + hold(mall, held)
  }

  "{state_word(state)}{reason}"
}

pub table state_word(state: Motion) -> Str {
  :running              => "running"
  :emergency_stopped(_) => "emergency_stopped"
  :held(_)              => "held"
}

fn hold(mall: Mall, held: Hold) -> Text {
  landing = mall.landings[held.landing]
  chain = held.cause.chain.map(id => "{mall.escalators[id].name}").join(",")
  "landing={landing.name} capacity={held.capacity} predicted={held.predicted}"
    + " {origin(mall, held.cause)} chain={chain}"
}

fn origin(mall: Mall, cause: Cause) -> Text {
  what = match cause.origin {
    :emergency_stop(id) => "emergency_stop source={mall.escalators[id].name}"
    :closure(id) => "closure source={mall.escalators[id].name}"
    :slow_escalator(id) => "slow_escalator source={mall.escalators[id].name}"
    :narrow_doorway(id) => "narrow_doorway source={mall.landings[id].name}"
    :small_landing(id) => "small_landing source={mall.landings[id].name}"
  }

  "cause={what} since={cause.since}"
}
