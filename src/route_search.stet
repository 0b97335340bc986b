// Finds one person's route around what's already reserved. It sweeps forward a minute at a time,
// and keeps the cheapest way to be in each room, free to move on, at each minute.
import ./cart { Load }
import ./floor { Floor, Link, outside_id }
import ./ledger { Ledger }
import ./minute { Minute, Span }
import ./outing { Activity, Member, Outing, Step }
import ./plant { Grade, cleaner_of }

// Waiting outside costs nothing, so people set out as late as they can. A minute inside costs about
// 10, and least in the room that they're going to, where they aren't in their teammates' way.
const cost_of_waiting_at_goal = 10
const cost_of_waiting_on_the_way = 11
const cost_of_moving = 12

// How long it's worth waiting to save one change.
const minutes_per_change = 30
const cost_of_change = 10 * minutes_per_change

// Where someone is, and when they're free to move on.
pub data Position { room: Size, minute: Minute }

// Where an outing leaves someone. It may stop short of outside.
pub fn position_after(ledger: Ledger, outing: Outing) -> Position {
  Position { room: ledger.floor.id(outing.last_step().place), minute: outing.span().end }
}

// `steps` leaves out the time that's spent waiting outside.
pub data Route { steps: List<Step>, arrival: Minute, cost: Int }

// Returns the cheapest route that has the member in `goal` at `due`, or else as soon afterward as
// any can. Returns none if there's none in the ledger's window.
pub fn route_to(
  ledger: Ledger,
  member: Member,
  from: Position,
  goal: Size,
  due: Minute,
  may_detour: Bool = false,
) -> Route? {
  if may_detour {
    return route_by(ledger.floor.links, ledger, member, from, goal, due)
  }

  (floor, with_cart) = (ledger.floor, member.cart is not none)
  going_out = floor.cleanest_needed(from.room, outside_id, with_cart)
  coming_in = floor.cleanest_needed(outside_id, goal, with_cart)
  links = floor.links_within(cleaner_of(going_out, coming_in), with_cart)
  route = try route_by(links, ledger, member, from, goal, due)
  if not floor.has_detour(from.room, route.steps, with_cart) { return route }

  // Staying inside is one trip and going out and back is two, each with a limit of its own.
  indoors = floor.links_within(floor.cleanest_needed(from.room, goal, with_cart), with_cart)
    .filter(link => link.to != outside_id)

  routes = [
    route_by(indoors, ledger, member, from, goal, due),
    out_and_back(ledger, member, from, goal, due),
  ]

  routes.filter_map(found => found).min_by(found => (found.arrival, found.cost))
}

fn out_and_back(ledger: Ledger, member: Member, from: Position, goal: Size, due: Minute) -> Route? {
  out = try fastest_out(ledger, member, from)
  back = try route_to(ledger, member, Position { room: outside_id, minute: out.arrival }, goal, due)
  Route { steps: out.steps + back.steps, arrival: back.arrival, cost: out.cost + back.cost }
}

// It may go through rooms as clean as `allowed`, even if that's a detour.
pub fn fastest_out(
  ledger: Ledger,
  member: Member,
  from: Position,
  allowed: Grade = :unclassified,
) -> Route? {
  links = links_out(ledger.floor, member, from.room, allowed)
  route_by(links, ledger, member, from, outside_id, due: from.minute)
}

// Returns steps that lead outside. They may be a little slower than others, if that saves a change
// and they still end by `due`. `allowed` is as for `fastest_out`.
pub fn route_out(
  ledger: Ledger,
  member: Member,
  from: Position,
  due: Minute? = none,
  allowed: Grade = :unclassified,
) -> List<Step>? {
  links = links_out(ledger.floor, member, from.room, allowed)
  var search = Search(links, ledger, member, from, outside_id)
  first = try search.first_arrival(from.minute)
  latest = min(first + minutes_per_change, ledger.window.end)
  last = try search.first_arrival(if due is some(minute) { min(minute, latest) } else { latest })
  search.steps_to(last)
}

fn links_out(floor: Floor, member: Member, from: Size, allowed: Grade) -> List<Link> {
  with_cart = member.cart is not none
  needed = floor.cleanest_needed(from, outside_id, with_cart)
  floor.links_within(cleaner_of(needed, allowed), with_cart)
}

fn route_by(
  take links: List<Link>,
  ledger: Ledger,
  member: Member,
  from: Position,
  goal: Size,
  due: Minute,
) -> Route? {
  var search = Search(links, ledger, member, from, goal)
  arrival = try search.first_arrival(due)
  cost = search.ways[search.index(goal, arrival)].cost
  Route { steps: search.steps_to(arrival), arrival, cost }
}

// The longest that it pays to wait inside between two rooms, on top of the time that going out and
// back would take. It's about `minutes_per_change` for each change that staying inside saves.
pub fn minutes_worth_waiting(floor: Floor, member: Member, from: Size, to: Size) -> Int {
  saved = cost_beyond_waiting(floor, member, from, outside_id)
    + cost_beyond_waiting(floor, member, outside_id, to)
    - cost_beyond_waiting(floor, member, from, to)

  saved / cost_of_waiting_at_goal
}

// How much more the way between two rooms costs than waiting for as long, with nobody in the way.
fn cost_beyond_waiting(floor: Floor, member: Member, from: Size, to: Size) -> Int {
  floor.least_cost(from, to, member.cart is not none, link => {
    cost_of_taking(link) - link.minutes * cost_of_waiting_at_goal
  }) else panic("a task's room has a way in and out")
}

fn cost_of_taking(link: Link) -> Int {
  link.minutes * cost_of_moving + if link.is_change { cost_of_change } else { 0 }
}

// The cheapest way found to a room at a minute. `link` is the last one taken, or none after a wait.
data Way { cost: i32, link: u16? }

const unreached = Way { cost: i32.max_value(), link: none }

type Search {
  links: List<Link>,  // those that it may take
  ledger: read Ledger,
  load: Load?,
  with_cart: Bool,
  is_busy: List<Bool>,
  from: Position,
  goal: Size,
  ways: List<Way>,  // for each minute since `from`, and each room
  now: Minute,      // The ways up to this minute are final.
}

fn Search.new(
  take links: List<Link>,
  ledger: Ledger,
  member: Member,
  from: Position,
  goal: Size,
) -> Search {
  var ways = List.filled(ledger.floor.rooms.size, unreached)
  ways[from.room].cost = 0
  is_busy = ledger.busy_minutes(member)
  (load, with_cart) = (member.load(), member.cart is not none)
  Search { links, ledger, load, with_cart, is_busy, from, goal, ways, now: from.minute }
}

inline fn Search.index(self, room: Size, minute: Minute) -> Int {
  (minute - @from.minute) * @ledger.floor.rooms.size + room
}

fn Search.first_arrival(edit self, due: Minute) -> Minute? {
  // `ways` ends with the last minute that anything reaches.
  while @index(0, @now) < @ways.size {
    if @now >= due and @ways[@index(@goal, @now)] != unreached { return @now }
    if @now == @ledger.window.end { break }
    @advance()
  }

  none
}

// Tries every way on from the current minute.
fn Search.advance(edit self) {
  (ledger, row) = (@ledger, @index(0, @now))
  for room in 0..ledger.floor.rooms.size {
    way = @ways[row + room]
    if way == unreached { continue }
    cost = Int(way.cost) + @cost_of_waiting(room)
    if @improves(room, @now + 1, cost) and (room == outside_id or @can_stay(room, @now)) {
      @record(room, @now + 1, Way { cost: i32(cost), link: none })
    }
  }

  for id in 0..@links.size {
    link = @links[id]
    way = @ways[row + link.from]
    if way == unreached { continue }
    minutes = link.minutes
    cost = Int(way.cost) + cost_of_taking(link)
    if @improves(link.to, @now + minutes, cost) and @can_take(link, @now + minutes) {
      @record(link.to, @now + minutes, Way { cost: i32(cost), link: u16(id) })
    }
  }

  @now += 1
}

fn Search.cost_of_waiting(self, room: Size) -> Int {
  if room == outside_id { return 0 }
  if room == @goal { cost_of_waiting_at_goal } else { cost_of_waiting_on_the_way }
}

fn Search.improves(self, room: Size, minute: Minute, cost: Int) -> Bool {
  at = @index(room, minute)
  minute <= @ledger.window.end and (at >= @ways.size or cost < @ways[at].cost)
}

fn Search.record(edit self, room: Size, minute: Minute, way: Way) {
  @ways.grow_to(@index(0, minute + 1), unreached)
  @ways[@index(room, minute)] = way
}

fn Search.is_free(self, minute: Minute) -> Bool { not @is_busy[minute - @ledger.window.start] }

fn Search.can_stay(self, room: Size, minute: Minute) -> Bool {
  @is_free(minute) and @ledger.has_places(room, minute, 1)
}

// Whether the member can go through the link now, and then walk in the next room until `end`.
fn Search.can_take(self, link: Link, end: Minute) -> Bool {
  entry = @now + link.turn_minutes
  @ledger.can_cross(link, @now, @load, @with_cart)
    and (every minute in @now..entry { @is_free(minute) })
    and every minute in entry..end { @can_stay(link.to, minute) }
}

// Follows the ways back from the goal at this minute.
fn Search.steps_to(self, arrival: Minute) -> List<Step> {
  floor = @ledger.floor
  var steps = List<Step>(), room = @goal, end = arrival
  while end > @from.minute {
    here = floor.rooms[room]
    if @ways[@index(room, end)].link is some(id) {
      link = @links[id]
      entry = end - here.walk_minutes
      activity: Activity = if room == outside_id { :leave } else { :walk }
      steps.push(Step {
        place: here.name,
        span: Span { start: entry, end },
        activity,
        clothing: here.grade,
      })

      (room, end) = (link.from, entry - link.turn_minutes)
      if link.airlock is some(airlock) { steps.push(@turn_step(link, airlock, end)) }
    } else {
      var start = end - 1
      while start > @from.minute and @ways[@index(room, start)].link is none { start -= 1 }
      if room != outside_id {
        steps.push(Step {
          place: here.name,
          span: Span { start, end },
          activity: :wait,
          clothing: here.grade,
        })
      }

      end = start
    }
  }

  steps.reverse()
  steps
}

fn Search.turn_step(self, link: Link, airlock: Size, start: Minute) -> Step {
  floor = @ledger.floor
  Step {
    place: floor.airlocks[airlock].0,
    span: Span { start, end: start + link.turn_minutes },
    activity: if link.is_change { :change } else { :pass },
    clothing: floor.rooms[if link.is_change { link.to } else { link.from }].grade,
  }
}
