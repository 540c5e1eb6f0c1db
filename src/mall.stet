// The whole state of a rehearsal. Other modules can read it, but only change it by these methods.
import ./blockage { Blockage }
import ./escalator { Control, Direction, Escalator, Hold, Steps }
import ./exits
import ./exits_spec
import ./floor { Floor, Goal, Level }
import ./journal { Journal }
import ./landing { Capacity, Doorway, Landing }
import ./names { Name }
import ./refusal { Refusal }
import ./timetable { Entry, Plan, Timetable }

pub const max_floors = 32
pub const max_landings = 512
pub const max_escalators = 256
pub const max_party = 1_000_000

// How many shoppers one command is about.
pub type Party = Int where 1 <= it <= max_party

pub type FloorId = index of Mall.floors
pub type LandingId = index of Mall.landings
pub type EscalatorId = index of Mall.escalators

pub type Mall {
  pub readonly floors: List<Floor> = [],
  pub readonly landings: List<Landing> = [],
  pub readonly escalators: List<Escalator> = [],
  pub readonly arrived: Int = 0,
  pub readonly departed: Int = 0,
  pub readonly time: Int = 0,  // Simulated seconds since the rehearsal began.
  pub readonly journal: Journal = Journal(),
  pub readonly timetable: Timetable = Timetable(),
}
  // Every shopper who has arrived is counted in exactly one place.
  claim @arrived
    == @floors.sum(floor => floor.groups.sum(group => group.shoppers))
      + @landings.sum(landing => landing.crowd.size)
      + @escalators.sum(escalator => escalator.riders.size)
      + @departed
  // The totals can't be adjusted to hide a shopper who was lost or doubled.
  claim every method except [arrive] { @arrived == old @arrived }
  claim every method except [depart] { @departed == old @departed }
  // Only `arrive` and `send` give a shopper a goal.
  claim every method except [arrive, send] { @keeps_goals_of(old self) }
  // No escalator starts or reverses with anyone on it, even by being replaced with another.
  claim every method {
    every at, was in old @escalators {
      if not was.riders.is_empty() {
        at < @escalators.size
          and (was.motion is :running or @escalators[at].motion is not :running)
          and @escalators[at].from == was.from
          and @escalators[at].to == was.to
      }
    }
  }
  // A name stands for one escalator.
  claim every second in 0..@escalators.size {
    every first in 0..second { @escalators[first].name != @escalators[second].name }
  }
  // And for one landing.
  claim every second in 0..@landings.size {
    every first in 0..second { @landings[first].name != @landings[second].name }
  }
  // Every reversal is made by `set_direction`, so its claims cover changeovers and entries too.
  claim every method except [set_direction] {
    every at, was in old @escalators {
      at < @escalators.size
        and @escalators[at].from == was.from
        and @escalators[at].to == was.to
        and @escalators[at].direction == was.direction
    }
  }
  // Only staff change an escalator's settings.
  claim every method except [control, set_direction, begin_changeover] {
    @keeps_settings_of(old self)
  }
  // Only a resize changes a landing's numbers.
  claim every method except [resize] { @keeps_sizes_of(old self) }

// How many shoppers have this goal, counting those who have departed as bound for the exit.
spec fn Mall.bound_for(self, goal: Goal) -> Int {
  @floors.sum(floor => floor.groups.sum(group => if group.goal == goal {
    group.shoppers
  } else {
    0
  }))
    + @landings.sum(landing => landing.crowd.count(each => each == goal))
    + @escalators.sum(escalator => escalator.riders.count(rider => rider.goal == goal))
    + if goal is :exit { @departed } else { 0 }
}

pub spec fn Mall.keeps_goals_of(self, was: Mall) -> Bool {
  every goal: Goal { @bound_for(goal) == was.bound_for(goal) }
}

pub spec fn Mall.keeps_settings_of(self, was: Mall) -> Bool {
  was.escalators.size <= @escalators.size
    and every at in 0..was.escalators.size { @escalators[at].is_set_like(was.escalators[at]) }
}

pub spec fn Mall.keeps_sizes_of(self, was: Mall) -> Bool {
  was.landings.size <= @landings.size
    and every at in 0..was.landings.size { @landings[at].is_sized_like(was.landings[at]) }
}

// Nothing has changed but this escalator and the journal.
pub spec fn Mall.differs_only_in(self, was: Mall, id: EscalatorId) -> Bool {
  identical(self, Mall { ..was, escalators: @escalators, journal: @journal })
    and @escalators.size == was.escalators.size
    and every at in 0..@escalators.size { at == Int(id) or @escalators[at] == was.escalators[at] }
}

pub fn Mall.new() -> Mall { Mall {} }

pub fn Mall.tick(edit self) { @time += 1 }

// For a forecast's copy of the mall. One second can have more events than a journal usually keeps.
pub fn Mall.begin_unlimited_journal(edit self) { @journal = Journal.unlimited() }

// ## Finding things

pub fn Mall.find_floor(self, name: Name) -> FloorId {
  for id: FloorId, floor in @floors {
    if floor.name == name { return id }
  }

  fail Refusal.not_found(:floor, name)
}

pub fn Mall.find_landing(self, name: Name) -> LandingId {
  for id: LandingId, landing in @landings {
    if landing.name == name { return id }
  }

  fail Refusal.not_found(:landing, name)
}

pub fn Mall.find_escalator(self, name: Name) -> EscalatorId {
  for id: EscalatorId, escalator in @escalators {
    if escalator.name == name { return id }
  }

  fail Refusal.not_found(:escalator, name)
}

pub fn Mall.landing_ids(self) -> List<LandingId> {
  List.filled_by(@landings.size, at => LandingId.at(@landings, at))
}

pub fn Mall.escalators_from(self, landing: LandingId) -> List<EscalatorId> {
  @escalators_where(escalator => escalator.from == landing)
}

pub fn Mall.escalators_where(self, matches: fn(Escalator) -> Bool) -> List<EscalatorId> {
  var ids = List<EscalatorId>()
  for id: EscalatorId, escalator in @escalators {
    if matches(escalator) { ids.push(id) }
  }

  ids
}

// ## Describing the mall

pub fn Mall.add_floor(edit self, name: Name, level: Level, has_exit: Bool) {
  if @floors.any(floor => floor.name == name) { fail Refusal.duplicate(:floor, name) }
  if @floors.size >= max_floors { fail Refusal.too_many(:floor, max_floors) }
  @floors.push(Floor(name, level, has_exit))
}

pub fn Mall.add_landing(
  edit self,
  name: Name,
  floor: FloorId,
  capacity: Capacity,
  doorway: Doorway,
) {
  if @landings.any(landing => landing.name == name) { fail Refusal.duplicate(:landing, name) }
  if @landings.size >= max_landings { fail Refusal.too_many(:landing, max_landings) }
  @landings.push(Landing(name, floor, capacity, doorway))
}

pub fn Mall.add_escalator(edit self, name: Name, from: LandingId, to: LandingId, steps: Steps) {
  if @escalators.any(other => other.name == name) { fail Refusal.duplicate(:escalator, name) }
  if @escalators.size >= max_escalators { fail Refusal.too_many(:escalator, max_escalators) }
  rise = @floors[@landings[to].floor].level - @floors[@landings[from].floor].level
  if rise == 0 { fail Refusal.same_level }
  @escalators.push(Escalator(name, from, to, if rise > 0 { :up } else { :down }, steps))
}

pub fn Mall.resize(edit self, id: LandingId, capacity: Capacity, doorway: Doorway) {
  // It changes no other landing and no escalator, and moves nobody.
  claim identical(self, Mall { ..old self, landings: @landings, journal: @journal })
  claim @landings.size == old @landings.size
  claim every at, was in old @landings {
    if at == Int(id) {
      @landings[at].name == was.name
        and @landings[at].floor == was.floor
        and @landings[at].crowd == was.crowd
    } else {
      @landings[at] == was
    }
  }

  if @landings[id].resize(capacity, doorway) {
    @journal.record(@time, :resized(id, capacity, doorway))
  }
}

// ## Escalators

pub fn Mall.control(edit self, id: EscalatorId, control: Control) {
  change = @escalators[id].control(control, @time) else return
  @journal.record(@time, :changed(id, change))
}

// Callers name the direction that they want, so two who ask at once don't undo each other.
pub fn Mall.set_direction(edit self, id: EscalatorId, direction: Direction) {
  // A reversal never takes away an occupied floor's last way out, or its last clear one.
  spec blockage = Blockage(old self)
  claim exits_spec.keeps_ways_out(old self, self, blockage)

  // It's refused only for that, or because it has riders, and then nothing changes.
  spec was = old @escalators[id]
  claim fails
    == (was.direction != direction
      and (not was.riders.is_empty() or any floor in 0..@floors.size {
        exits_spec.would_be_cut_off(old self, floor, id, blockage)
      }))

  claim if fails { identical(self, old self) } else { @escalators[id].direction == direction }

  if @escalators[id].direction == direction { return }
  if exits.cut_off_by_reversing(self, id) is some(floor) {
    fail Refusal.no_way_out(@floors[floor].name)
  }

  @escalators[id].reverse()
  @journal.record(@time, :changed(id, :reversed(direction)))

  // Any hold was for the landing that's now behind it.
  @release(id)
  proof exits_spec.allowed_reversal_is_safe(old self, self, id, blockage)
}

pub fn Mall.begin_changeover(edit self, id: EscalatorId, direction: Direction) {
  change = @escalators[id].begin_changeover(direction, @time) else return
  @journal.record(@time, :changed(id, change))
}

pub fn Mall.record_failed_changeover(edit self, id: EscalatorId, floor: Name) {
  @journal.record(@time, :changed(id, :changeover_failed(floor)))
}

pub fn Mall.hold(edit self, id: EscalatorId, hold: Hold) {
  @escalators[id].hold(hold)
  @journal.record(@time, :changed(id, :motion(:held(hold))))
}

pub fn Mall.release(edit self, id: EscalatorId) {
  if @escalators[id].release() { @journal.record(@time, :changed(id, :motion(:running))) }
}

// ## The timetable

// Returns the entry's number.
pub fn Mall.plan(edit self, take plan: Plan) -> Int {
  plan.check_times(@time)
  plan.action.check_names(self)
  @timetable.add(plan)
}

pub fn Mall.cancel(edit self, entry: Int) { @timetable.cancel(entry) }

pub fn Mall.take_due_entries(edit self) -> List<Entry> { @timetable.take_due(@time) }

// Only an entry's first is recorded, so that its repeats don't crowd out the other events.
pub fn Mall.record_refusal(edit self, entry: Entry, take refusal: Refusal) {
  if entry.was_refused { return }
  @timetable.mark_refused(entry.number)
  @journal.record(@time, :refused(entry.number, refusal))
}

// ## Shoppers

pub fn Mall.arrive(edit self, floor: FloorId, shoppers: Party, goal: Goal) {
  claim @arrived == old @arrived + shoppers
  claim every each: Goal {
    @bound_for(each) == (old self).bound_for(each) + if each == goal { shoppers } else { 0 }
  }

  @floors[floor].add(goal, shoppers)
  @arrived += shoppers
}

// Gives a new goal to some of those who are shopping on a floor.
pub fn Mall.send(edit self, floor: FloorId, shoppers: Party, goal: Goal) {
  claim if succeeds {
    every each: Goal {
      @bound_for(each)
        == (old self).bound_for(each)
          + (if each == goal { shoppers } else { 0 })
          - if each == :floor(floor) { shoppers } else { 0 }
    }
  }

  shopping = @floors[floor].heading_for(:floor(floor))
  if shopping < shoppers { fail Refusal.too_few(@floors[floor].name, shopping) }
  @floors[floor].remove(:floor(floor), shoppers)
  @floors[floor].add(goal, shoppers)
}

// Everyone who wants to leave, and is on a floor that has an exit, does.
pub fn Mall.depart(edit self) {
  // Nobody else does.
  claim @floors.size == old @floors.size
  claim every at, was in old @floors {
    @floors[at].groups == was.groups.filter(group => not (was.has_exit and group.goal is :exit))
  }

  claim identical(self, Mall { ..old self, floors: @floors, departed: @departed })

  for edit floor in @floors {
    leaving = floor.heading_for(:exit)
    if floor.has_exit and leaving > 0 {
      floor.remove(:exit, leaving)
      @departed += leaving
    }
  }
}

pub spec fn Mall.has_room(self, id: LandingId, shoppers: Int) -> Bool {
  Int(id) < @landings.size and @landings[id].crowd.size + shoppers <= @landings[id].capacity
}

pub fn Mall.step_onto_landing(edit self, id: LandingId, goal: Goal) {
  proved require @has_room(id, 1)

  // allow(slow-guard): The guard searches the floor's groups, as `remove` does anyway. There's at
  // most one for each floor and one for the exit.
  @floors[@landings[id].floor].remove(goal, 1)
  @landings[id].admit([goal])
}

// Here and in `board`, `at` is the shopper's place in the landing's crowd.
pub fn Mall.step_onto_floor(edit self, id: LandingId, at: Size) {
  goal = @landings[id].remove(at)
  @floors[@landings[id].floor].add(goal, 1)
}

pub fn Mall.board(edit self, id: EscalatorId, at: Size) {
  goal = @landings[@escalators[id].from].remove(at)
  @escalators[id].board(goal)
}

// How many riders the running escalators will have set down on a landing after that long.
pub fn Mall.due_at(self, id: LandingId, seconds: u8) -> Int {
  @escalators.sum(escalator => escalator.due_at(id, seconds))
}

pub spec fn Mall.has_room_for_next_riders(self, id: LandingId) -> Bool {
  @has_room(id, @escalators.sum(escalator => escalator.due_at(id, 1)))
}

// Runs the escalators that end at a landing for a second. They set their riders down whether or not
// there's room, so enough of them have to have been held first.
pub fn Mall.carry_riders_to(edit self, id: LandingId) {
  proved require @has_room_for_next_riders(id)

  for at, edit escalator in @escalators {
    invariant @has_room(id, (old @escalators)[at..].sum(each => each.due_at(id, 1)))

    if escalator.to == id { @landings[id].admit(escalator.carry()) }
  }
}

// Gives those on a stopped escalator a second to walk. Returns whether one stepped off.
pub fn Mall.walk_riders(edit self, id: EscalatorId) -> Bool {
  to = @escalators[id].to
  goal = @escalators[id].walk(@landings[to].room() > 0, @time) else return false
  @landings[to].admit([goal])
  true
}
