// A floor's open concourse, which has room for any crowd.
import ./names { Name }

pub const max_level = 200

pub type Level = Int where -max_level <= it <= max_level

pub type Floor { pub readonly name: Name, pub readonly level: Level, pub readonly has_exit: Bool }

pub fn Floor.new(name: Name, level: Level, has_exit: Bool) -> Floor {
  Floor { name, level, has_exit }
}
