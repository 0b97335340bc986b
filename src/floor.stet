// A layout with its rooms and airlocks numbered, which is how the planner searches it.
import graph
import ./name { Name }
import ./outing { Outing, Step }
import ./plant { Airlock, Grade, Plant, cleaner_of, outside }

pub const outside_id = 0

// Outside is the only room with no capacity.
pub data FloorRoom { name: Name, grade: Grade, capacity: Int?, walk_minutes: Int }

// One direction of a door or an airlock. A door's `turn_minutes` are 0. `minutes` adds the walk in
// the room that it leads to.
pub data Link {
  from: Size,
  to: Size,
  airlock: Size?,
  turn_minutes: Int,
  minutes: Int,
  is_change: Bool,
  takes_carts: Bool,
}

pub type Floor {
  pub readonly rooms: List<FloorRoom>,
  pub readonly airlocks: List<(Name, Airlock)>,
  pub readonly links: List<Link>,
  ids: Map<Text, Size>,  // A room and an airlock never share a name.

  // `cleanest_needed`, from each room to each other.
  needed_on_foot: List<List<Grade>> = [],
  needed_with_cart: List<List<Grade>> = [],
}

// The plant must have passed `validate`.
pub fn Floor.new(plant: Plant) -> Floor {
  var floor = Floor { rooms: [], airlocks: [], links: [], ids: Map() }
  floor.ids[outside] = outside_id
  floor.rooms.push(FloorRoom {
    name: outside,
    grade: :unclassified,
    capacity: none,
    walk_minutes: 1,
  })

  for name, room in plant.rooms {
    floor.ids[name] = floor.rooms.size
    floor.rooms.push(FloorRoom {
      name,
      grade: room.grade,
      capacity: room.capacity,
      walk_minutes: room.walk_minutes,
    })
  }

  for name, airlock in plant.airlocks {
    floor.ids[name] = floor.airlocks.size
    floor.airlocks.push((name, airlock))
  }

  for passage in plant.passages() {
    (from, to) = (floor.id(passage.from), floor.id(passage.to))
    is_change = floor.rooms[to].grade.is_cleaner_than(floor.rooms[from].grade)
    minutes = floor.rooms[to].walk_minutes
    var link = Link {
      from,
      to,
      airlock: none,
      turn_minutes: 0,
      minutes,
      is_change,
      takes_carts: true,
    }

    if passage.airlock is some(name) {
      link.airlock = floor.id(name)
      link.turn_minutes = plant.airlocks[name].turn_minutes(is_change)
      link.minutes += link.turn_minutes
      link.takes_carts = plant.airlocks[name].cart_capacity > 0
    }

    floor.links.push(link)
  }

  floor.needed_on_foot = floor.grades_needed(with_cart: false)
  floor.needed_with_cart = floor.grades_needed(with_cart: true)
  floor
}

// This is the Floyd-Warshall algorithm, where a way costs the grade of its cleanest room.
fn Floor.grades_needed(self, with_cart: Bool) -> List<List<Grade>> {
  var needed = @rooms.map(_ => List.filled(@rooms.size, Grade.iso5))
  for id, room in @rooms { needed[id][id] = room.grade }
  for link in @links_within(:iso5, with_cart) { needed[link.from][link.to] = @grade_of(link) }

  for via in 0..@rooms.size {
    onward = copy needed[via]
    for edit row in needed {
      so_far = row[via]
      for to, grade in onward {
        if row[to].is_cleaner_than(cleaner_of(so_far, grade)) {
          row[to] = cleaner_of(so_far, grade)
        }
      }
    }
  }

  needed
}

// The cleanest grade that a trip may enter. That's its cleaner end's, unless every way that the
// layout has is through something cleaner. With no way at all, it sets no limit.
pub fn Floor.cleanest_needed(self, from: Size, to: Size, with_cart: Bool) -> Grade {
  if with_cart { @needed_with_cart[from][to] } else { @needed_on_foot[from][to] }
}

// Whether these steps, which lead on from a room, have a trip that enters a cleaner room than it
// needs. A trip ends at work, outside or with the last step.
pub fn Floor.has_detour_in(self, steps: [Step], from: Size, with_cart: Bool) -> Bool {
  var origin = from, cleanest = Grade.unclassified
  for at, step in steps {
    if step.is_in_airlock() { continue }
    room = @id(step.place)
    cleanest = cleaner_of(cleanest, @rooms[room].grade)
    if step.activity is not :work(_) | :leave and at < steps.size - 1 { continue }
    if cleanest.is_cleaner_than(@cleanest_needed(origin, room, with_cart)) { return true }
    (origin, cleanest) = (room, :unclassified)
  }

  false
}

// The same for an outing's steps from this position on.
pub fn Floor.has_detour_from_step(self, outing: Outing, first: Int) -> Bool {
  from = if first == 0 { outside_id } else { @id(outing.steps[first - 1].place) }
  @has_detour_in(outing.steps[first..], from, outing.cart is not none)
}

// Returns a room's position in `rooms`, or an airlock's in `airlocks`.
pub fn Floor.id(self, place: Str) -> Size {
  @ids.get(place) else panic("only places in the layout are planned with")
}

// Outside counts as a room.
pub fn Floor.has_room(self, name: Str) -> Bool {
  @ids.get(name) is some(id) and @rooms.get(id)?.name == name
}

pub fn Floor.has_airlock(self, name: Str) -> Bool { @ids.has(name) and not @has_room(name) }

// No route from one room to another has fewer changes than this. It's none if there's no way.
pub fn Floor.fewest_changes(self, from: Size, to: Size, with_cart: Bool) -> Int? {
  @cheapest_within(:iso5, from, to, with_cart, link => if link.is_change { 1 } else { 0 })
}

// The fewest minutes that a trip takes with nobody in the way, or none if there's no way.
pub fn Floor.fewest_minutes(self, from: Size, to: Size, with_cart: Bool) -> Int? {
  @least_cost(from, to, with_cart, link => link.minutes)
}

pub fn Floor.least_cost(
  self,
  from: Size,
  to: Size,
  with_cart: Bool,
  cost: fn(Link) -> Int,
) -> Int? {
  @cheapest_within(@cleanest_needed(from, to, with_cart), from, to, with_cart, cost)
}

fn Floor.cheapest_within(
  self,
  cleanest: Grade,
  from: Size,
  to: Size,
  with_cart: Bool,
  cost: fn(Link) -> Int,
) -> Int? {
  links = @links_within(cleanest, with_cart)
  network = graph.Network.from_edges(@rooms.size, links.map(link => (Int(link.from), Int(link.to))))
    else panic("links join rooms")

  network.shortest_path(from, to, links.map(link => u32(cost(link))))?.cost
}

// The links that someone can take without being in anything cleaner than this.
pub fn Floor.links_within(self, cleanest: Grade, with_cart: Bool) -> List<Link> {
  @links.filter(link => {
    (link.takes_carts or not with_cart) and not @grade_of(link).is_cleaner_than(cleanest)
  })
}

fn Floor.grade_of(self, link: Link) -> Grade {
  cleaner_of(@rooms[link.from].grade, @rooms[link.to].grade)
}
