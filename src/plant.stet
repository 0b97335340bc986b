// The plant's layout: its rooms, the doors and airlocks between them, and what to wear.
import error
import graph
import json { Json }
import ./name { Label, Name }

// The classes of ISO 14644, from the dirtiest to the cleanest.
pub type Grade = unclassified | iso8 | iso7 | iso6 | iso5

pub fn Grade.is_cleaner_than(self, other: Grade) -> Bool { Int(self) > Int(other) }

expect Grade.iso7.is_cleaner_than(:iso8) and Grade.iso8.is_cleaner_than(:unclassified)
expect not Grade.iso7.is_cleaner_than(each(:iso7, :iso5))

pub fn cleaner_of(a: Grade, b: Grade) -> Grade {
  if a.is_cleaner_than(b) { a } else { b }
}

pub type Capacity = Int where 1 <= it <= 1_000
pub type CartCapacity = Int where 0 <= it <= 1_000
pub type ShortMinutes = Int where 1 <= it <= 60

// Everyone who enters a room spends `walk_minutes` in it, before they can work or go on.
pub data Room { grade: Grade, capacity: Capacity, walk_minutes: ShortMinutes = 1 }

// A door takes no time, and joins two rooms of the same grade.
pub data Door { from: Name, to: Name, one_way: Bool = false }

// An airlock is used in turns. A turn toward a cleaner room is a change of clothing, and takes
// `change_minutes`. Any other takes `pass_minutes`.
pub data Airlock {
  from: Name,
  to: Name,
  capacity: Capacity,
  cart_capacity: CartCapacity = 0,
  change_minutes: ShortMinutes,
  pass_minutes: ShortMinutes = 1,
  one_way: Bool = false,
}

pub fn Airlock.turn_minutes(self, is_change: Bool) -> ShortMinutes {
  if is_change { @change_minutes } else { @pass_minutes }
}

pub type Outfit = List<Label> where it.size <= 20

// The fresh garments that one person puts on to enter each grade.
pub data Garments { iso8: Outfit = [], iso7: Outfit = [], iso6: Outfit = [], iso5: Outfit = [] }
pub Garments is Json

pub fn Garments.to_enter(self, grade: Grade) -> List<Label> {
  match grade {
    :unclassified => []
    :iso8 => @iso8
    :iso7 => @iso7
    :iso6 => @iso6
    :iso5 => @iso5
  }
}

// These garments, with those of `other` for any grade that has none.
pub fn Garments.completed_by(self, other: Garments) -> Garments {
  Garments {
    iso8: if @iso8.is_empty() { other.iso8 } else { @iso8 },
    iso7: if @iso7.is_empty() { other.iso7 } else { @iso7 },
    iso6: if @iso6.is_empty() { other.iso6 } else { @iso6 },
    iso5: if @iso5.is_empty() { other.iso5 } else { @iso5 },
  }
}

pub type Rooms = Map<Name, Room> where it.size <= 100
pub type Doors = List<Door> where it.size <= 200
pub type Airlocks = Map<Name, Airlock> where it.size <= 100

pub data Plant {
  rooms: Rooms = Map(),
  doors: Doors = [],
  airlocks: Airlocks = Map(),
  garments: Garments = Garments {},
}

pub Plant is Json

// Where everyone starts and ends, and where carts are kept. It's unclassified and has no limit.
pub const outside: Name = "outside"

// Returns none unless `place` is a room or outside.
pub fn Plant.grade_of(self, place: Str) -> Grade? {
  // The claims about clothing go by this function, so it has one of its own.
  claim if place == outside { result == Grade.unclassified }
  claim if place != outside and not @rooms.has(place) { result is none }
  claim every name, room in @rooms {
    if name == place and name != outside { result == room.grade }
  }

  if place == outside { :unclassified } else { @rooms.get(place)?.grade }
}

// One direction of a door or an airlock.
pub data Passage { from: Name, to: Name, airlock: Name? }

// Whether the layout has a door that may be used in this direction.
pub spec fn Plant.has_door(self, from: Str, to: Str) -> Bool {
  any door in @doors {
    (door.from == from and door.to == to)
      or (not door.one_way and door.to == from and door.from == to)
  }
}

// The same for the airlock of this name.
pub spec fn Plant.has_airlock(self, name: Str, from: Str, to: Str) -> Bool {
  @airlocks.get(name) is some(airlock)
    and ((airlock.from == from and airlock.to == to)
      or (not airlock.one_way and airlock.to == from and airlock.from == to))
}

pub spec fn Plant.has_passage(self, passage: Passage) -> Bool {
  match passage.airlock {
    none => @has_door(passage.from, passage.to)
    some(name) => @has_airlock(name, passage.from, passage.to)
  }
}

pub fn Plant.passages(self) -> List<Passage> {
  // The planner and the check both go by this list, so neither would notice a made-up passage.
  claim every passage in result { @has_passage(passage) }

  var all = List<Passage>()
  for door in @doors {
    all.push(Passage { from: door.from, to: door.to, airlock: none })
    if not door.one_way {
      all.push(Passage { from: door.to, to: door.from, airlock: none })
    }
  }

  for name, airlock in @airlocks {
    all.push(Passage { from: airlock.from, to: airlock.to, airlock: name })
    if not airlock.one_way {
      all.push(Passage { from: airlock.to, to: airlock.from, airlock: name })
    }
  }

  all
}

// Fails with 400, naming the field at fault, unless the layout's parts fit together.
pub fn Plant.validate(self) {
  for i, door in @doors {
    (from, to) = @grades_joined("doors[{i}]", door.from, door.to)
    if from != to {
      fail invalid("doors[{i}]", "joins two grades, which takes an airlock")
    }
  }

  for name, airlock in @airlocks {
    if @grade_of(name) is not none { fail invalid("airlocks.{name}", "has a room's name") }
    _ = @grades_joined("airlocks.{name}", airlock.from, airlock.to)
  }

  passages = @passages()
  with_way_in = graph.reachable<Name>([outside], room => {
    passages.filter(passage => passage.from == room).map(passage => passage.to)
  })

  with_way_out = graph.reachable<Name>([outside], room => {
    passages.filter(passage => passage.to == room).map(passage => passage.from)
  })

  for name, room in @rooms {
    if name == outside { fail invalid("rooms.{name}", "is built in") }
    if not with_way_in.has(name) { fail invalid("rooms.{name}", "has no way in") }
    if not with_way_out.has(name) { fail invalid("rooms.{name}", "has no way out") }
    if room.grade is not :unclassified and @garments.to_enter(room.grade).is_empty() {
      fail invalid("garments.{room.grade}", "is needed, since a room has that grade")
    }
  }
}

fn Plant.grades_joined(self, field: Str, from: Str, to: Str) -> (Grade, Grade) {
  if from == to { fail invalid(field, "joins a room to itself") }
  from_grade = @grade_of(from) else fail invalid("{field}.from", "isn't a room")
  to_grade = @grade_of(to) else fail invalid("{field}.to", "isn't a room")
  (from_grade, to_grade)
}

pub fn invalid(field: Str, reason: error.Sentence) -> error.Error {
  error.with_field(error.bad_request(reason), field)
}
