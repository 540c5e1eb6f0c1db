// The whole state of a rehearsal. Other modules can read it, but only change it by these methods.
import ./floor { Floor, Level }
import ./names { Name }
import ./refusal { Refusal }

pub const max_floors = 32

pub type Mall { pub readonly floors: List<Floor> = [] }

pub fn Mall.new() -> Mall { Mall {} }

// ## Describing the mall

pub fn Mall.add_floor(edit self, name: Name, level: Level, has_exit: Bool) {
  if @floors.any(floor => floor.name == name) { fail Refusal.duplicate(:floor, name) }
  if @floors.size >= max_floors { fail Refusal.too_many(:floor, max_floors) }
  @floors.push(Floor(name, level, has_exit))
}
