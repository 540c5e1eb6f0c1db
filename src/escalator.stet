// One escalator. Other modules can't write its fields, so its safety rules are all here.
import ./mall { LandingId }
import ./names { Name }

pub const min_steps = 4
pub const max_steps = 200
pub const max_speed = 3

pub type Steps = Int where min_steps <= it <= max_steps
pub type Speed = Int where 1 <= it <= max_speed  // in steps a second
pub type Direction = up | down
pub type Motion = running | emergency_stopped

// What staff can do to an escalator.
pub type Control = stop | start | close | open | speed(Speed)

pub type Escalator {
  pub readonly name: Name,
  pub readonly from: LandingId,
  pub readonly to: LandingId,
  pub readonly direction: Direction,
  pub readonly steps: Steps,
  pub readonly speed: Speed = 2,
  pub readonly motion: Motion = :running,
  pub readonly is_closed: Bool = false,  // A barrier keeps new riders off, but it may still run.
}

pub fn Escalator.new(
  name: Name,
  from: LandingId,
  to: LandingId,
  direction: Direction,
  steps: Steps,
) -> Escalator {
  Escalator { name, from, to, direction, steps }
}

// Whether staff are letting it be used.
pub fn Escalator.is_in_service(self) -> Bool {
  not @is_closed and @motion is not :emergency_stopped
}

pub fn Escalator.control(edit self, control: Control) {
  match control {
    :stop => @motion = :emergency_stopped
    :start => @motion = :running
    :close => @is_closed = true
    :open => @is_closed = false
    :speed(speed) => @speed = speed
  }
}
