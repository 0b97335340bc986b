// A layout with its rooms and airlocks numbered, which is how the planner searches it.
import graph
import ./name { Name }
import ./plant { Airlock, Grade, Plant, outside }

pub const outside_id = 0

// Outside is the only room with no capacity.
pub data FloorRoom { name: Name, grade: Grade, capacity: Int?, walk_minutes: Int }

// One direction of a door or an airlock. A door's `turn_minutes` are 0. `minutes` adds the walk in
// the room that it leads to.
pub data Link {
  from: Size,
  to: Size,
  airlock: Size?,
  turn_minutes: Int,
  minutes: Int,
  is_change: Bool,
  takes_carts: Bool,
}

pub type Floor {
  pub readonly rooms: List<FloorRoom>,
  pub readonly airlocks: List<(Name, Airlock)>,
  pub readonly links: List<Link>,
  ids: Map<Text, Size>,  // A room and an airlock never share a name.
}

// The plant must have passed `validate`.
pub fn Floor.new(plant: Plant) -> Floor {
  var floor = Floor { rooms: [], airlocks: [], links: [], ids: Map() }
  floor.ids[outside] = outside_id
  floor.rooms.push(FloorRoom {
    name: outside,
    grade: :unclassified,
    capacity: none,
    walk_minutes: 1,
  })

  for name, room in plant.rooms {
    floor.ids[name] = floor.rooms.size
    floor.rooms.push(FloorRoom {
      name,
      grade: room.grade,
      capacity: room.capacity,
      walk_minutes: room.walk_minutes,
    })
  }

  for name, airlock in plant.airlocks {
    floor.ids[name] = floor.airlocks.size
    floor.airlocks.push((name, airlock))
  }

  for passage in plant.passages() {
    (from, to) = (floor.id(passage.from), floor.id(passage.to))
    is_change = floor.rooms[to].grade.is_cleaner_than(floor.rooms[from].grade)
    minutes = floor.rooms[to].walk_minutes
    var link = Link {
      from,
      to,
      airlock: none,
      turn_minutes: 0,
      minutes,
      is_change,
      takes_carts: true,
    }

    if passage.airlock is some(name) {
      link.airlock = floor.id(name)
      link.turn_minutes = plant.airlocks[name].turn_minutes(is_change)
      link.minutes += link.turn_minutes
      link.takes_carts = plant.airlocks[name].cart_capacity > 0
    }

    floor.links.push(link)
  }

  floor
}

// Returns a room's position in `rooms`, or an airlock's in `airlocks`.
pub fn Floor.id(self, place: Str) -> Size {
  @ids.get(place) else panic("only places in the layout are planned with")
}

// Outside counts as a room.
pub fn Floor.has_room(self, name: Str) -> Bool {
  @ids.get(name) is some(id) and @rooms.get(id)?.name == name
}

pub fn Floor.has_airlock(self, name: Str) -> Bool { @ids.has(name) and not @has_room(name) }

// The fewest changes that lead from one room to another, or none if nothing does.
pub fn Floor.fewest_changes(self, from: Size, to: Size, with_cart: Bool) -> Int? {
  @least_cost(from, to, with_cart, link => if link.is_change { 1 } else { 0 })
}

// The same for minutes, with nobody in the way.
pub fn Floor.fewest_minutes(self, from: Size, to: Size, with_cart: Bool) -> Int? {
  @least_cost(from, to, with_cart, link => link.minutes)
}

pub fn Floor.least_cost(
  self,
  from: Size,
  to: Size,
  with_cart: Bool,
  cost: fn(Link) -> Int,
) -> Int? {
  links = @links.filter(link => link.takes_carts or not with_cart)
  network = graph.Network.from_edges(@rooms.size, links.map(link => (Int(link.from), Int(link.to))))
    else panic("links join rooms")

  network.shortest_path(from, to, links.map(link => u32(cost(link))))?.cost
}
