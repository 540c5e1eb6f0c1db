// The small space at an escalator's end. Escalators may share one, and each opens onto its floor
// through a doorway.
import ./floor { Goal }
import ./mall { FloorId }
import ./names { Name }
import ./refusal { Refusal }

pub const min_capacity = 2
pub const max_capacity = 100
pub const max_doorway = 20

// The most shoppers that a landing holds safely.
pub type Capacity = Int where min_capacity <= it <= max_capacity

// How many shoppers can pass between a landing and its floor in a second, each way.
pub type Doorway = Int where 1 <= it <= max_doorway

pub type Landing {
  pub readonly name: Name,
  pub readonly floor: FloorId,
  pub readonly capacity: Capacity,
  pub readonly doorway: Doorway,
  pub readonly crowd: List<Goal> = [],  // One for each shopper, in the order that they came.
}
  // A landing never holds more than is safe.
  claim @crowd.size <= @capacity

pub fn Landing.new(name: Name, floor: FloorId, capacity: Capacity, doorway: Doorway) -> Landing {
  Landing { name, floor, capacity, doorway }
}

// It's the same landing, with the same numbers.
pub spec fn Landing.is_sized_like(self, was: Landing) -> Bool {
  @name == was.name and @capacity == was.capacity and @doorway == was.doorway
}

pub fn Landing.half_capacity(self) -> Int { @capacity / 2 }

pub fn Landing.room(self) -> Int { @capacity - @crowd.size }

// Returns whether its numbers changed.
pub fn Landing.resize(edit self, capacity: Capacity, doorway: Doorway) -> Bool {
  if @crowd.size > capacity { fail Refusal.occupied(:landing, @name, @crowd.size) }
  if @capacity == capacity and @doorway == doorway { return false }
  @capacity = capacity
  @doorway = doorway
  true
}

pub fn Landing.admit(edit self, shoppers: [Goal]) {
  proved require shoppers.size <= @room()

  @crowd.extend(shoppers)
}

pub fn Landing.remove(edit self, at: Size) -> Goal { @crowd.remove(at) }
