// Brings a task's team to its room for a given start, one person after another.
import ./effort { Effort }
import ./floor { Floor, outside_id }
import ./ledger { Ledger }
import ./leeway { Leeway }
import ./minute { Minute, Span }
import ./outing { Member, Outing, Step }
import ./route_search { Position, Route, route_to }
import ./schedule { Schedule, can_go_on, extend, out_at }
import ./task { Task }

// How much earlier than their route and their teammates call for someone may be sent in, to get
// ahead of others. It also keeps each search short.
pub const most_minutes_early = 60

// Calls a task's team to its room for `start`. Anyone who'd be outside by `earliest` stays there
// until then.
pub data Summons { task: read Task, start: Minute, earliest: Minute, leeway: Leeway }

pub data Gathering { first_departure: Minute, last_arrival: Minute, has_detour: Bool }

// Leaves each itinerary in the room, after the task if its person is in time. Returns none if
// someone can't get there at all.
pub fn gather(edit effort: Effort, edit schedule: Schedule, summons: Summons) -> Gathering? {
  var first_departure = summons.start, last_arrival = summons.start, has_detour = false
  for member in summons.task.team {
    way_in = minutes_to_reach(schedule.ledger.floor, summons.task, member)
    earliest = max(summons.earliest, first_departure - way_in - most_minutes_early)
    trip = try bring_in(edit effort, edit schedule, member, Summons { ..summons, earliest })
    if trip.departure is some(minute) { first_departure = min(first_departure, minute) }
    last_arrival = max(last_arrival, trip.arrival)
    has_detour = has_detour or trip.has_detour
  }

  Gathering { first_departure, last_arrival, has_detour }
}

// How long the team needs to come in from outside when it has the plant to itself, or the ledger's
// whole window if that's less.
pub fn rehearse(edit effort: Effort, ledger: Ledger, task: Task) -> Int {
  enough =
    task.team.sum(member => minutes_to_reach(ledger.floor, task, member) + most_minutes_early)
  window = Span { start: 0, end: min(enough, ledger.window.minutes()) }
  var empty = Schedule(Ledger(copy ledger.floor, window))
  summons = Summons { task, start: window.end, earliest: window.start, leeway: :no_detour }
  window.end - (gather(edit effort, edit empty, summons)?.first_departure else window.start)
}

// How long the member needs to come in from outside, with nobody in the way.
pub fn minutes_to_reach(floor: Floor, task: Task, member: Member) -> Int {
  floor.fewest_minutes(outside_id, floor.id(task.room), with_cart: member.cart is not none)
    else panic("`never_possible` found a way in")
}

// `departure` is when someone sets out from outside, or none if they stay inside.
data Trip { departure: Minute?, arrival: Minute, has_detour: Bool }

// Someone who's late still takes their turns, so that the last arrival shows how long the whole
// team needs.
fn bring_in(
  edit effort: Effort,
  edit schedule: Schedule,
  member: Member,
  summons: Summons,
) -> Trip? {
  var outings = schedule.withdraw(member.person)
  is_staying = can_go_on(outings, member) and out_at(outings) > summons.earliest
  if not is_staying and not schedule.finish(edit effort, edit outings) { return none }
  (from, route) = try set_out(edit effort, schedule, edit outings, member, summons)
  extend(edit outings, member, route.steps)
  if route.arrival == summons.start {
    extend(edit outings, member, [work_step(schedule.ledger.floor, summons.task, summons.start)])
  }

  entry = outings[outings.size - 1].span().start
  schedule.commit(edit effort, member.person, outings)
  Trip {
    departure: if entry >= from.minute { entry } else { none },
    arrival: route.arrival,
    has_detour: summons.leeway is not :no_detour
      and schedule.ledger.floor.has_detour_in(route.steps, from.room, member.cart is not none),
  }
}

fn work_step(floor: Floor, task: Task, start: Minute) -> Step {
  Step {
    place: task.room,
    span: Span { start, end: start + task.minutes },
    activity: :work(task.name),
    clothing: floor.rooms[floor.id(task.room)].grade,
  }
}

// Returns where the member's route to the room begins, and that route. If it begins inside, this
// drops their old way out.
fn set_out(
  edit effort: Effort,
  schedule: Schedule,
  edit outings: List<Outing>,
  member: Member,
  summons: Summons,
) -> (Position, Route)? {
  Summons { task, start, earliest, leeway } = summons
  ledger = schedule.ledger
  room = ledger.floor.id(task.room)
  outside_from = outings.last().map(last => last.span().end) else ledger.window.start
  if can_go_on(outings, member) {
    last = outings[outings.size - 1]
    from = schedule.start_of_way_out(last)
    if (outside_from > earliest or schedule.leaves_by_detour(last))
        and route_to(edit effort, ledger, member, from, room, start, leeway) is some(route) {
      return (schedule.drop_way_out(edit outings), route)
    }
  }

  if outings.last() is some(last) and not last.is_finished() { return none }

  // Their old way out may be one that a search can't find: a detour, or one with a turn that was
  // booked before the layout made turns shorter.
  from = Position { room: outside_id, minute: max(outside_from, earliest) }
  (from, try route_to(edit effort, ledger, member, from, room, start, leeway))
}
