// Finds one person's route around what's already reserved. It sweeps forward a minute at a time,
// and keeps the least that it costs to be in each room, free to move on, at each minute.
import ./cart { Load }
import ./effort { Effort }
import ./floor { Floor, Link, outside_id }
import ./ledger { Ledger }
import ./leeway { Leeway }
import ./minute { Minute, Span }
import ./outing { Activity, Member, Outing, Step }
import ./plant { cleaner_of }

// Waiting outside costs nothing, so people set out as late as they can. A minute inside costs about
// 10, and least in the room that they're going to, where they aren't in their teammates' way.
const cost_of_waiting_at_goal = 10
const cost_of_waiting_on_the_way = 11
const cost_of_moving = 12

// How long it's worth waiting to save one change.
const minutes_per_change = 30
const cost_of_change = 10 * minutes_per_change

// Where someone is, and when they're free to move on.
pub data Position { room: Size, minute: Minute }

// Where an outing leaves someone. It may stop short of outside.
pub fn position_after(ledger: Ledger, outing: Outing) -> Position {
  Position { room: ledger.floor.id(outing.last_step().place), minute: outing.span().end }
}

// `steps` leaves out the time that's spent waiting outside.
pub data Route { steps: List<Step>, arrival: Minute, cost: Int }

// Returns the cheapest route that has the member in `goal` at `due`, or else as soon afterward as
// any can. Returns none if there's none in the ledger's window.
pub fn route_to(
  edit effort: Effort,
  ledger: Ledger,
  member: Member,
  from: Position,
  goal: Size,
  due: Minute,
  leeway: Leeway = :no_detour,
) -> Route? {
  (floor, with_cart) = (ledger.floor, member.cart is not none)
  if leeway is :anywhere {
    // The ledger keeps a cart out of links that take none. Leaving those out here would find the
    // same route, but change the count of effort.
    return route_by(edit effort, floor.links, ledger, member, from, goal, due)
  }

  needed = cleaner_of(
    floor.cleanest_needed(from.room, outside_id, with_cart),
    floor.cleanest_needed(outside_id, goal, with_cart),
  )

  links = floor.links_within(leeway.cleanest(needed), with_cart)
  route = try route_by(edit effort, links, ledger, member, from, goal, due)
  if not floor.has_detour_in(route.steps, from.room, with_cart) { return route }

  // Staying inside is one trip and going out and back is two, each with a limit of its own.
  indoors = links_for(floor, member, from.room, goal, leeway).filter(link => link.to != outside_id)
  routes = [
    route_by(edit effort, indoors, ledger, member, from, goal, due),
    out_and_back(edit effort, ledger, member, from, goal, due, leeway),
  ]

  routes.filter_map(found => found).min_by(found => (found.arrival, found.cost))
}

fn out_and_back(
  edit effort: Effort,
  ledger: Ledger,
  member: Member,
  from: Position,
  goal: Size,
  due: Minute,
  leeway: Leeway,
) -> Route? {
  out = try fastest_out(edit effort, ledger, member, from, leeway)
  outside = Position { room: outside_id, minute: out.arrival }
  links = links_for(ledger.floor, member, outside_id, goal, leeway)
  back = try route_by(edit effort, links, ledger, member, outside, goal, due)
  Route { steps: out.steps + back.steps, arrival: back.arrival, cost: out.cost + back.cost }
}

pub fn fastest_out(
  edit effort: Effort,
  ledger: Ledger,
  member: Member,
  from: Position,
  leeway: Leeway = :no_detour,
) -> Route? {
  links = links_for(ledger.floor, member, from.room, outside_id, leeway)
  route_by(edit effort, links, ledger, member, from, outside_id, due: from.minute)
}

// Returns steps that lead outside. They may be a little slower than others, if that saves a change
// and they still end by `due`.
pub fn route_out(
  edit effort: Effort,
  ledger: Ledger,
  member: Member,
  from: Position,
  due: Minute? = none,
  leeway: Leeway = :no_detour,
) -> List<Step>? {
  links = links_for(ledger.floor, member, from.room, outside_id, leeway)
  var search = Search(edit effort, links, ledger, member, from, outside_id)
  first = try search.first_arrival(edit effort, from.minute)
  latest = min(first + minutes_per_change, ledger.window.end)
  last = try search.first_arrival(
    edit effort,
    if due is some(minute) { min(minute, latest) } else { latest },
  )
  search.steps_to(last)
}

// The links that one trip may take.
fn links_for(floor: Floor, member: Member, from: Size, to: Size, leeway: Leeway) -> List<Link> {
  with_cart = member.cart is not none
  floor.links_within(leeway.cleanest(floor.cleanest_needed(from, to, with_cart)), with_cart)
}

fn route_by(
  edit effort: Effort,
  take links: List<Link>,
  ledger: Ledger,
  member: Member,
  from: Position,
  goal: Size,
  due: Minute,
) -> Route? {
  var search = Search(edit effort, links, ledger, member, from, goal)
  arrival = try search.first_arrival(edit effort, due)
  cost = search.cost(goal, arrival)
  Route { steps: search.steps_to(arrival), arrival, cost }
}

// The longest that it pays to wait inside between two rooms, on top of the time that going out and
// back would take. It's about `minutes_per_change` for each change that staying inside saves.
pub fn minutes_worth_waiting(floor: Floor, member: Member, from: Size, to: Size) -> Int {
  saved = cost_beyond_waiting(floor, member, from, outside_id)
    + cost_beyond_waiting(floor, member, outside_id, to)
    - cost_beyond_waiting(floor, member, from, to)

  saved / cost_of_waiting_at_goal
}

// How much more the way between two rooms costs than waiting for as long, with nobody in the way.
fn cost_beyond_waiting(floor: Floor, member: Member, from: Size, to: Size) -> Int {
  floor.least_cost(from, to, member.cart is not none, link => {
    cost_of_taking(link) - link.minutes * cost_of_waiting_at_goal
  }) else panic("a task's room has a way in and out")
}

fn cost_of_taking(link: Link) -> Int {
  link.minutes * cost_of_moving + if link.is_change { cost_of_change } else { 0 }
}

// It's more than any route costs, and a link's cost can be added to it.
const unreached: i32 = 1 << 30

// A link as the sweep needs it. Its start is `back` costs before the row of the minute that it
// ends.
data Hop { back: i32, to: i32, cost: i32 }

type Search {
  links: List<Link>,  // those that it may take
  hops: List<Hop>,    // by link
  longest_link: Int,
  ledger: read Ledger,
  load: Load?,
  with_cart: Bool,
  is_busy: List<Bool>,
  from: Position,
  goal: Size,

  // A row for each minute up to `now`, with a cost for each room. The rows begin `longest_link`
  // minutes before `from`, so that every hop has a start to look at.
  costs: List<i32>,
  now: Minute,
  last_reached: Minute,  // the latest minute at which the member can be anywhere
}

fn Search.new(
  edit effort: Effort,
  take links: List<Link>,
  ledger: Ledger,
  member: Member,
  from: Position,
  goal: Size,
) -> Search {
  (rooms, longest_link) = (ledger.floor.rooms.size, links.map(link => link.minutes).max() else 0)
  hops = links.map(link => Hop {
    back: i32(link.minutes * rooms - link.from),
    to: i32(link.to),
    cost: i32(cost_of_taking(link)),
  })

  effort.count_new_search(ledger.floor.links.size)
  var costs = List.filled((longest_link + 1) * rooms, unreached)
  costs[longest_link * rooms + from.room] = 0
  Search {
    links,
    hops,
    longest_link,
    ledger,
    load: member.load(),
    with_cart: member.cart is not none,
    is_busy: ledger.busy_minutes(member),
    from,
    goal,
    costs,
    now: from.minute,
    last_reached: from.minute,
  }
}

fn Search.cost(self, room: Size, minute: Minute) -> Int {
  @costs[(minute - @from.minute + @longest_link) * @ledger.floor.rooms.size + room]
}

fn Search.first_arrival(edit self, edit effort: Effort, due: Minute) -> Minute? {
  while @now < due or @cost(@goal, @now) == unreached {
    if @now >= @ledger.window.end or @now > @last_reached + @longest_link { return none }
    @advance(edit effort)
  }

  @now
}

// Works out the next minute's costs. Most links improve on nothing, and then the ledger isn't
// asked.
fn Search.advance(edit self, edit effort: Effort) {
  (rooms, row) = (@ledger.floor.rooms.size, @costs.size)
  var costs = replace(edit @costs, [])
  costs.grow_by(rooms, unreached)
  for room in 0..rooms {
    before = costs[row - rooms + room]
    if before == unreached or not @can_wait(room, @now) { continue }
    costs[row + room] = before + @cost_of_waiting(room)
  }

  for id, hop in @hops {
    cost = costs[row - hop.back] + hop.cost
    if cost >= costs[row + hop.to] { continue }
    effort.count_question(@links[id].minutes)
    if @can_take(@links[id], @now + 1) { costs[row + hop.to] = cost }
  }

  effort.count_row(rooms, @hops.size)
  @now += 1
  if costs[row..].any(cost => cost != unreached) { @last_reached = @now }
  @costs = costs
}

fn Search.cost_of_waiting(self, room: Size) -> i32 {
  if room == outside_id { return 0 }
  if room == @goal { cost_of_waiting_at_goal } else { cost_of_waiting_on_the_way }
}

fn Search.is_free(self, minute: Minute) -> Bool { not @is_busy[minute - @ledger.window.start] }

fn Search.can_stay(self, room: Size, minute: Minute) -> Bool {
  @is_free(minute) and @ledger.has_places(room, minute, 1)
}

fn Search.can_wait(self, room: Size, minute: Minute) -> Bool {
  room == outside_id or @can_stay(room, minute)
}

// Whether the member can go through the link, and then walk in the next room until `end`.
inline fn Search.can_take(self, link: Link, end: Minute) -> Bool {
  start = end - link.minutes
  entry = start + link.turn_minutes
  @ledger.can_cross(link, start, @load, @with_cart)
    and (every minute in start..entry { @is_free(minute) })
    and every minute in entry..end { @can_stay(link.to, minute) }
}

// The last link of the cheapest way to be in a room at this minute, or none if that ends with a
// wait. Of ways that cost the same, it's the one whose last move begins first, and then a wait.
fn Search.last_link(self, entrances: [Link], room: Size, end: Minute) -> Link? {
  cost = @cost(room, end)
  is_wait = @cost(room, end - 1) + @cost_of_waiting(room) == cost and @can_wait(room, end - 1)
  entrances.first_where(link => {
    (link.minutes > 1 or not is_wait)
      and @cost(link.from, end - link.minutes) + cost_of_taking(link) == cost
      and @can_take(link, end)
  })
}

// Follows the cheapest way back from the goal at this minute.
fn Search.steps_to(self, arrival: Minute) -> List<Step> {
  floor = @ledger.floor
  var steps = List<Step>(), room = @goal, end = arrival
  while end > @from.minute {
    here = floor.rooms[room]
    entrances = @links.filter(link => link.to == room).sorted_by(link => -link.minutes)
    var start = end
    while start > @from.minute and @last_link(entrances, room, start) is none { start -= 1 }
    if start < end and room != outside_id {
      span = Span { start, end }
      steps.push(Step { place: here.name, span, activity: :wait, clothing: here.grade })
    }

    if start == @from.minute { break }
    link = @last_link(entrances, room, start) else panic("the wait began with one")
    span = Span { start: start - here.walk_minutes, end: start }
    activity: Activity = if room == outside_id { :leave } else { :walk }
    steps.push(Step { place: here.name, span, activity, clothing: here.grade })
    (room, end) = (link.from, start - link.minutes)
    if link.airlock is some(airlock) { steps.push(@turn_step(link, airlock, end)) }
  }

  steps.reverse()
  steps
}

fn Search.turn_step(self, link: Link, airlock: Size, start: Minute) -> Step {
  floor = @ledger.floor
  Step {
    place: floor.airlocks[airlock].0,
    span: Span { start, end: start + link.turn_minutes },
    activity: if link.is_change { :change } else { :pass },
    clothing: floor.rooms[if link.is_change { link.to } else { link.from }].grade,
  }
}
