// A floor's open concourse, which has room for any crowd.
import ./mall { FloorId }
import ./names { Name }

pub const max_level = 200

pub type Level = Int where -max_level <= it <= max_level

// Where a shopper is going. Nothing else tells shoppers apart.
pub type Goal = exit | floor(FloorId)

pub data Group { goal: Goal, shoppers: Int } where shoppers >= 1

pub type Floor {
  pub readonly name: Name,
  pub readonly level: Level,
  pub readonly has_exit: Bool,
  pub readonly groups: List<Group> = [],  // Those whose goal is this floor are shopping.
}
  // Those who share a goal are one group, so `heading_for` misses nobody.
  claim every second in 0..@groups.size {
    every first in 0..second { @groups[first].goal != @groups[second].goal }
  }

pub fn Floor.new(name: Name, level: Level, has_exit: Bool) -> Floor {
  Floor { name, level, has_exit }
}

pub fn Floor.headcount(self) -> Int { @groups.sum(group => group.shoppers) }

pub fn Floor.heading_for(self, goal: Goal) -> Int {
  @groups.first_where(group => group.goal == goal)?.shoppers else 0
}

pub fn Floor.add(edit self, goal: Goal, shoppers: Int) {
  require shoppers >= 1

  if @groups.find_where(group => group.goal == goal) is some(at) {
    @groups[at].shoppers += shoppers
  } else {
    @groups.push(Group { goal, shoppers })
  }
}

// The rest of the group goes to the back, so that a large group can't keep a small one waiting.
pub fn Floor.remove(edit self, goal: Goal, shoppers: Int) {
  require 1 <= shoppers <= @heading_for(goal)

  at = @groups.find_where(group => group.goal == goal) else panic("somebody has this goal")
  rest = @groups.remove(at).shoppers - shoppers
  if rest != 0 { @groups.push(Group { goal, shoppers: rest }) }
}
