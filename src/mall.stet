// The whole state of a rehearsal. Other modules can read it, but only change it by these methods.
import ./escalator { Control, Escalator, Steps }
import ./floor { Floor, Goal, Level }
import ./landing { Capacity, Doorway, Landing }
import ./names { Name }
import ./refusal { Refusal }

pub const max_floors = 32
pub const max_landings = 512
pub const max_escalators = 256
pub const max_party = 1_000_000

// How many shoppers one command is about.
pub type Party = Int where 1 <= it <= max_party

pub type FloorId = index of Mall.floors
pub type LandingId = index of Mall.landings
pub type EscalatorId = index of Mall.escalators

pub type Mall {
  pub readonly floors: List<Floor> = [],
  pub readonly landings: List<Landing> = [],
  pub readonly escalators: List<Escalator> = [],
  pub readonly arrived: Int = 0,
  pub readonly departed: Int = 0,
}

pub fn Mall.new() -> Mall { Mall {} }

// ## Finding things by name

pub fn Mall.find_floor(self, name: Name) -> FloorId {
  for id: FloorId, floor in @floors {
    if floor.name == name { return id }
  }

  fail Refusal.not_found(:floor, name)
}

pub fn Mall.find_landing(self, name: Name) -> LandingId {
  for id: LandingId, landing in @landings {
    if landing.name == name { return id }
  }

  fail Refusal.not_found(:landing, name)
}

pub fn Mall.find_escalator(self, name: Name) -> EscalatorId {
  for id: EscalatorId, escalator in @escalators {
    if escalator.name == name { return id }
  }

  fail Refusal.not_found(:escalator, name)
}

// ## Describing the mall

pub fn Mall.add_floor(edit self, name: Name, level: Level, has_exit: Bool) {
  if @floors.any(floor => floor.name == name) { fail Refusal.duplicate(:floor, name) }
  if @floors.size >= max_floors { fail Refusal.too_many(:floor, max_floors) }
  @floors.push(Floor(name, level, has_exit))
}

pub fn Mall.add_landing(
  edit self,
  name: Name,
  floor: FloorId,
  capacity: Capacity,
  doorway: Doorway,
) {
  if @landings.any(landing => landing.name == name) { fail Refusal.duplicate(:landing, name) }
  if @landings.size >= max_landings { fail Refusal.too_many(:landing, max_landings) }
  @landings.push(Landing(name, floor, capacity, doorway))
}

pub fn Mall.add_escalator(edit self, name: Name, from: LandingId, to: LandingId, steps: Steps) {
  if @escalators.any(other => other.name == name) { fail Refusal.duplicate(:escalator, name) }
  if @escalators.size >= max_escalators { fail Refusal.too_many(:escalator, max_escalators) }
  rise = @floors[@landings[to].floor].level - @floors[@landings[from].floor].level
  if rise == 0 { fail Refusal.same_level }
  @escalators.push(Escalator(name, from, to, if rise > 0 { :up } else { :down }, steps))
}

// ## Escalators

pub fn Mall.control(edit self, id: EscalatorId, control: Control) {
  @escalators[id].control(control)
}

// ## Shoppers

pub fn Mall.arrive(edit self, floor: FloorId, shoppers: Party, goal: Goal) {
  @floors[floor].add(goal, shoppers)
  @arrived += shoppers
}

// Gives a new goal to some of those who are shopping on a floor.
pub fn Mall.send(edit self, floor: FloorId, shoppers: Party, goal: Goal) {
  shopping = @floors[floor].heading_for(:floor(floor))
  if shopping < shoppers { fail Refusal.too_few(@floors[floor].name, shopping) }
  @floors[floor].remove(:floor(floor), shoppers)
  @floors[floor].add(goal, shoppers)
}
