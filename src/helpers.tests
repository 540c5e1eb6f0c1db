// Lets a test drive a mall in the protocol's own words, with no server.
import ./commands
import ./mall { Mall }
import ./protocol
import ./queries

// Returns the reply to one request.
pub fn ask(edit mall: Mall, line: Str) -> Text {
  {
    match protocol.parse(line) {
      :command(command) => commands.run(edit mall, command)
      :query(query) => queries.answer(mall, query)
    }
  } catch refusal {
    refusal.reply()
  }
}

// Runs requests that are separated by semicolons, all of which have to succeed.
pub fn play(edit mall: Mall, script: Str) {
  for line in script.split(';') {
    reply = ask(edit mall, line)
    if not reply.starts_with("ok") { panic("{line}: {reply}") }
  }
}

pub fn mall_of(script: Str) -> Mall {
  var mall = Mall()
  play(edit mall, script)
  mall
}

// The reply to one request, in the mall that a script leaves.
pub fn reply(script: Str, request: Str) -> Text {
  var mall = mall_of(script)
  ask(edit mall, request)
}

pub fn no_way_out(floor: Str) -> Text {
  "error no_way_out floor {floor} would have no way to an exit"
}

// Returns every value of one key in a request's reply, with spaces between them.
pub fn values(take mall: Mall, request: Str, key: Str) -> Text {
  reply = ask(edit mall, request)
  reply.words().filter_map(word => word.strip_prefix("{key}=")).join(" ")
}

// Adds up one key's values in a request's reply.
pub fn total(mall: Mall, request: Str, key: Str) -> Int {
  values(mall, request, key).words().map(word => word.to_int() else panic("not a number")).sum()
}

// The lines of a listing, without the line that counts them.
pub fn listed(take mall: Mall, request: Str) -> List<Text> {
  ask(edit mall, request).lines()[1..].map(line => copy line)
}

// ## Malls

// Three escalators in a row go up from the street, each from the landing where the last one ends.
pub const tower = tower_with()

// Here and in `pair_with`, each argument is that landing's capacity and doorway.
pub fn tower_with(l0: Str = "12 4", l1: Str = "12 4", l2: Str = "12 4", l3: Str = "12 4") -> Text {
  "floor f0 0 exit; floor f1 1; floor f2 2; floor f3 3;"
    + "landing l0 f0 {l0}; landing l1 f1 {l1}; landing l2 f2 {l2}; landing l3 f3 {l3};"
    + "escalator up1 l0 l1 20; escalator up2 l1 l2 20; escalator up3 l2 l3 20"
}

// Two floors, with an escalator each way between the same two landings.
pub const pair = pair_with(l1: "12 4")

pub fn pair_with(l1: Str) -> Text {
  "floor f0 0 exit; floor f1 1; landing l0 f0 12 4; landing l1 f1 {l1};"
    + "escalator east l0 l1 20; escalator west l1 l0 20"
}

const evening_lines: Str = embed "../examples/evening.txt"

// The mall of README.md's first rehearsal.
pub const evening = evening_lines.lines().filter(line => not protocol.is_comment(line)).join(";")

// The cinema has a second way down, which doesn't pass the fashion floor.
pub const express = "{evening}; escalator express foyer atrium 30"

// Entry 2 will be refused for a way out, and one of entry 3's runs for too few shoppers.
pub const mishaps = "{evening}; at 5 arrive cinema 10 cinema; at 5 direction down2 up;"
  + "every 10 10 45 send cinema 4 exit; at 35 arrive cinema 2 cinema"

// A and B feed one small landing from two long crowds. B is slow, and U only just keeps up with it.
pub const merge = "floor a 0 exit; floor b -1; floor middle 1; floor top 2;"
  + "landing a a 12 4; landing b b 12 4; landing middle middle 8 6; landing top top 12 4;"
  + "escalator A a middle 20; escalator B b middle 30; escalator U middle top 20;"
  + "speed B 1; speed U 1; arrive a 5000 top; arrive b 5000 top; arrive middle 5000 top"

// `main` leaves l1, where shoppers queue for up2, and `spare` usually has a landing of its own.
pub fn jam(l1_capacity: Int = 12, spare_from: Str = "side") -> Text {
  "floor f0 0 exit; floor f1 1; floor f2 2; landing l0 f0 12 4; landing l1 f1 {l1_capacity} 4;"
    + "landing l2 f2 12 4; landing side f1 12 4; escalator up1 l0 l1 20; escalator up2 l1 l2 20;"
    + "escalator main l1 l0 20; escalator spare {spare_from} l0 20"
}

pub fn jam_with_queue(shoppers: Int, l1_capacity: Int = 12, spare_from: Str = "side") -> Text {
  "{jam(l1_capacity, spare_from)}; stop up2; arrive f0 {shoppers} f2; step 100; arrive f1 100 exit"
}

pub const two_ends =
  "floor street 0 exit; floor roof 99; landing first street 12 4; landing last roof 12 4"

// Describes a way from `first` to `last`, by floors of its own and the escalators NAME1, NAME2 and
// so on.
pub fn way(name: Str, rides: Int, crosses_each_floor: Bool) -> Text {
  var script = "", from = "first"
  for i in 1..rides {
    script.add("floor {name}{i} {i}; landing {name}{i} {name}{i} 12 4;")
    script.add("escalator {name}{i} {from} {name}{i} 20;")
    from = "{name}{i}"
    if crosses_each_floor {
      from.add("-far")
      script.add("landing {from} {name}{i} 12 4;")
    }
  }

  script + "escalator {name}{rides} {from} last 20"
}

// A shopper is on the first landing, and short1 has just stopped. The only other way has 31 rides.
pub const longest_detour = "{two_ends}; {way("long", 31, true)}; {way("short", 1, false)};"
  + "arrive street 1 roof; step 1; stop short1"
