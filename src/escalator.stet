// One escalator. Other modules can't write its fields, so its safety rules are all here.
import ./mall { LandingId }
import ./names { Name }

pub const min_steps = 4
pub const max_steps = 200

pub type Steps = Int where min_steps <= it <= max_steps
pub type Direction = up | down

pub type Escalator {
  pub readonly name: Name,
  pub readonly from: LandingId,
  pub readonly to: LandingId,
  pub readonly direction: Direction,
  pub readonly steps: Steps,
}

pub fn Escalator.new(
  name: Name,
  from: LandingId,
  to: LandingId,
  direction: Direction,
  steps: Steps,
) -> Escalator {
  Escalator { name, from, to, direction, steps }
}
