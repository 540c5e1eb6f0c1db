// One escalator. Other modules can't write its fields, so its safety rules are all here.
import ./cause { Cause }
import ./floor { Goal }
import ./journal { Change }
import ./landing { Capacity }
import ./mall { LandingId }
import ./names { Name }
import ./refusal { Refusal }

pub const min_steps = 4
pub const max_steps = 200
pub const max_speed = 3

pub type Steps = Int where min_steps <= it <= max_steps
pub type Speed = Int where 1 <= it <= max_speed  // in steps a second
pub type Direction = up | down

// An escalator is held by the controller, which also releases it.
pub type Motion = running | emergency_stopped(since: Int) | held(Hold)

// What was known when an escalator was held: `landing` would have had `predicted` shoppers on it,
// which was more than its `capacity` then.
pub data Hold { since: Int, landing: LandingId, capacity: Capacity, predicted: Int, cause: Cause }

// What staff can do to an escalator.
pub type Control = stop | start | close | open | speed(Speed)

// A reversal that's waiting for the escalator to empty, and how the barrier stood before it.
pub data Changeover { direction: Direction, was_closed: Bool }

// A step holds one rider.
pub data Rider { goal: Goal, steps_left: Int }

pub type Escalator {
  pub readonly name: Name,
  pub readonly from: LandingId,
  pub readonly to: LandingId,
  pub readonly direction: Direction,
  pub readonly steps: Steps,
  pub readonly speed: Speed = 2,
  pub readonly motion: Motion = :running,
  pub readonly halted_at: Int = 0,         // When it last went from running to stopped or held.
  pub readonly emptied_at: Int = 0,        // When riders last left it empty by walking off.
  pub readonly closed_since: Int? = none,  // A barrier keeps new riders off, but it may still run.
  pub readonly riders: List<Rider> = [],   // The one nearest the end is first.
  pub readonly changeover: Changeover? = none,
}
  // Nobody boards while a changeover waits.
  claim if @changeover is not none { @closed_since is not none }
  // An escalator never starts or reverses with anyone on it.
  claim every method {
    if not (old @riders).is_empty() {
      (old @motion is :running or @motion is not :running)
        and @from == old @from
        and @to == old @to
        and @direction == old @direction
    }
  }
  // Nothing but staff's controls ends an emergency stop.
  claim every method except [control] {
    if old @motion is :emergency_stopped(_) { @motion == old @motion }
  }

pub fn Escalator.new(
  name: Name,
  from: LandingId,
  to: LandingId,
  direction: Direction,
  steps: Steps,
) -> Escalator {
  Escalator { name, from, to, direction, steps }
}

pub fn Escalator.is_closed(self) -> Bool { @closed_since is not none }

// Whether staff are letting it be used.
pub fn Escalator.is_in_service(self) -> Bool {
  not @is_closed() and @motion is not :emergency_stopped(_)
}

pub fn Escalator.is_running(self) -> Bool { @motion is :running }

pub fn Escalator.is_held(self) -> Bool { @motion is :held(_) }

pub fn Escalator.is_boarding(self) -> Bool { @is_running() and not @is_closed() }

// When it was stopped or held, or else closed. It's none if it's taking riders.
pub fn Escalator.not_boarding_since(self) -> Int? {
  match @motion {
    :emergency_stopped(since) => since
    :held(hold) => hold.since
    :running => @closed_since
  }
}

// It's the same escalator, and all that staff can set is as it was, including any emergency stop.
pub spec fn Escalator.is_set_like(self, was: Escalator) -> Bool {
  @name == was.name
    and @from == was.from
    and @to == was.to
    and @direction == was.direction
    and @speed == was.speed
    and @closed_since == was.closed_since
    and @changeover == was.changeover
    and (@motion == was.motion
      or (@motion is not :emergency_stopped(_) and was.motion is not :emergency_stopped(_)))
}

pub spec fn Escalator.keeps_stop_of(self, was: Escalator) -> Bool {
  if was.motion is :emergency_stopped(_) { @motion == was.motion }
}

// It runs the same way, and has begun no changeover.
pub spec fn Escalator.is_headed_like(self, was: Escalator) -> Bool {
  @from == was.from and @to == was.to and (@changeover is none or was.changeover is not none)
}

// ## Controls

// Returns what changed, or none if it was that way already.
pub fn Escalator.control(edit self, control: Control, now: Int) -> Change? {
  // An emergency stop is never refused, and only `start` ends it, which works once it's empty.
  claim if control is :stop { succeeds and @motion is :emergency_stopped(_) }
  claim if control is not :start and old @motion is :emergency_stopped(_) { @motion == old @motion }
  claim if control is :start and (old @riders).is_empty() { succeeds and @motion is :running }

  // A stop or a closure dates from when staff first asked for it, which is what holds report.
  claim if control is :stop and old @motion is not :emergency_stopped(_) {
    @motion == :emergency_stopped(now)
  }

  claim if control is :close { @closed_since == (old @closed_since else now) }

  match control {
    :stop => {
      if @motion is :emergency_stopped(_) { return none }
      if @is_running() { @halted_at = now }
      @motion = :emergency_stopped(now)
      :motion(@motion)
    }
    :start => {
      if @is_running() { return none }
      @check_empty()
      @motion = :running
      :motion(:running)
    }
    :close => {
      @changeover = none
      if @is_closed() { return none }
      @closed_since = now
      :closed
    }
    :open => {
      @changeover = none
      if not @is_closed() { return none }
      @closed_since = none
      :opened
    }
    :speed(speed) => {
      if @speed == speed { return none }
      @speed = speed
      :speed(speed)
    }
  }
}

// Closes it, and returns what that changed.
pub fn Escalator.begin_changeover(edit self, direction: Direction, now: Int) -> Change? {
  was_closed = @is_closed()
  if not was_closed { @closed_since = now }
  @changeover = Changeover { direction, was_closed }
  if was_closed { none } else { :closed }
}

pub fn Escalator.reverse(edit self) {
  claim succeeds == (old @riders).is_empty()
  claim if succeeds {
    @from == old @to and @to == old @from and @direction != old @direction
  }

  @check_empty()
  swap(edit @from, edit @to)
  @direction = if @direction is :up { :down } else { :up }
}

pub fn Escalator.hold(edit self, take hold: Hold) {
  require @is_running()

  @halted_at = hold.since
  @motion = :held(hold)
}

pub fn Escalator.can_be_released(self) -> Bool { @is_held() and @riders.is_empty() }

// Returns whether it ended a hold.
pub fn Escalator.release(edit self) -> Bool {
  if not @can_be_released() { return false }
  @motion = :running
  true
}

fn Escalator.check_empty(self) {
  if not @riders.is_empty() { fail Refusal.occupied(:escalator, @name, @riders.size) }
}

// ## Riders

pub fn Escalator.has_free_step(self) -> Bool { @is_boarding() and @boarding_step() <= @steps }

// Each second brings out `speed` new steps. This is the first of them behind the last rider.
fn Escalator.boarding_step(self) -> Int {
  first_new = @steps - @speed + 1
  if @riders.last() is some(last) { max(first_new, last.steps_left + 1) } else { first_new }
}

pub fn Escalator.board(edit self, goal: Goal) {
  require @has_free_step()

  @riders.push(Rider { goal, steps_left: @boarding_step() })
}

// How many riders it will have set down after that long, if it carries on as it is.
pub fn Escalator.due_within(self, seconds: u8) -> Size {
  if not @is_running() or seconds == 0 { return 0 }
  @riders.find_where(rider => rider.steps_left > @speed * seconds) else @riders.size
}

pub fn Escalator.due_at(self, landing: LandingId, seconds: u8) -> Size {
  if @to == landing { @due_within(seconds) } else { 0 }
}

// Runs for a second, and returns the riders that it sets down.
pub fn Escalator.carry(edit self) -> List<Goal> {
  claim result.size == (old self).due_within(1)
  claim every goal: Goal {
    result.count(each => each == goal) + @riders.count(rider => rider.goal == goal)
      == (old @riders).count(rider => rider.goal == goal)
  }

  if not @is_running() { return [] }
  due = @due_within(1)
  goals = @riders[..due].map(rider => rider.goal)
  @riders.remove_range(0, due)
  for edit rider in @riders { rider.steps_left -= @speed }
  goals
}

pub fn Escalator.has_walker_at_end(self) -> Bool {
  not @is_running() and @riders.first() is some(first) and first.steps_left == 1
}

// On a stopped escalator, riders walk forward a step a second, and queue at the end. Returns the
// one who steps off.
pub fn Escalator.walk(edit self, has_room: Bool, now: Int) -> Goal? {
  if @is_running() { return none }
  goal: Goal? = if has_room and @has_walker_at_end() { @riders.remove(0).goal } else { none }
  for ahead, edit rider in @riders { rider.steps_left = max(rider.steps_left - 1, ahead + 1) }
  if goal is not none and @riders.is_empty() { @emptied_at = now }
  goal
}
