// Judges how people leave after a task, by rules 7 and 14 of NOTES.md. Nobody may be shut in, wait
// inside for too long between two tasks, or go out by a detour. If a better way out doesn't mend
// that, this says how far to put the task off.
//
// A way out is judged only once it's known to be needed, since the next task may replace it. So a
// booking that breaks neither rule is planned as if none of this were here.
part of planner

// How much later someone may be out than the last of their team would be in an empty plant.
const most_minutes_shut_in = 60

fn Placer.out_by(edit self, edit effort: Effort, placed: Placed) -> Minute {
  placed.end() + @minutes_to_leave(edit effort, placed.task) + most_minutes_shut_in
}

// How long the team needs to get outside when it has the plant to itself, or the whole window if
// that's less.
fn Placer.minutes_to_leave(edit self, edit effort: Effort, task: Task) -> Int {
  if @known_exits.get(task) is some(minutes) { return minutes }
  minutes = rehearse_leaving(edit effort, @schedule.ledger, task)
  @known_exits[task] = minutes
  minutes
}

fn rehearse_leaving(edit effort: Effort, ledger: Ledger, task: Task) -> Int {
  (floor, room) = (ledger.floor, ledger.floor.id(task.room))
  enough = task.team.sum(member => {
    fewest = floor.fewest_minutes(room, outside_id, with_cart: member.cart is not none)
    most_minutes_shut_in + (fewest else panic("`never_possible` found a way out"))
  })

  window = Span { start: 0, end: min(enough, ledger.window.minutes()) }
  var rehearsal = Ledger(copy floor, window), last_out = 0
  for member in task.team {
    steps =
      route_out(edit effort, rehearsal, member, Position { room, minute: 0 }) else return window.end
    way_out = member.outing(steps)
    rehearsal.reserve(way_out)
    last_out = max(last_out, way_out.span().end)
  }

  last_out
}

// Sees that these members, who go outside after the task, are out in time and by no detour. If some
// can't be, this returns the next start that's worth trying, and leaves their itineraries
// unfinished. That start has to suit the last of them, or a queue would take a try for each person.
fn Placer.let_out(edit self, edit effort: Effort, placed: Placed, members: [Member]) -> Minute? {
  var next_starts = List<Minute>()
  for member in members {
    itinerary = @schedule.itinerary(member.person)
    at = itinerary.find_where(outing => outing.span().has(placed.start))
      else panic("they work on the task")

    if not @schedule.leaves_by_detour(itinerary[at]) {
      out = itinerary[at].span().end
      if out <= placed.end() + most_minutes_shut_in { continue }  // This saves rehearsing.
      if out <= @out_by(edit effort, placed) { continue }
    }

    var outings = @schedule.withdraw(member.person)
    rest = outings.split_off(at + 1)
    if @hurry_out(edit effort, edit outings, placed) is some(later) { next_starts.push(later) }
    @schedule.commit(edit effort, member.person, outings + rest)
  }

  next_starts.max()
}

// Finds a new way out for a withdrawn itinerary whose last task is `placed`. If there's none, or
// even the fastest is too late, this returns the next start that's worth trying.
fn Placer.hurry_out(
  edit self,
  edit effort: Effort,
  edit outings: List<Outing>,
  placed: Placed,
) -> Minute? {
  (last, due) = (outings[outings.size - 1], @out_by(edit effort, placed))
  member = last.member()
  from = @schedule.drop_way_out(edit outings)
  var later = @schedule.ledger.window.end
  if route_out(edit effort, @schedule.ledger, member, from, due) is some(steps) {
    extend(edit outings, member, steps)
    minutes_late = out_at(outings) - due
    if minutes_late <= 0 { return none }
    later = placed.start + minutes_late
  }

  // Finishing later in the same stay gets nobody out sooner, but a later stay might.
  next_stay = end_of_stay(@schedule.ledger, member, from) else return later
  min(later, next_stay)
}

// The task at this position has to be placed again, no earlier than `start`.
data Delay { task: Size, start: Minute }

// Sees that nobody in the newest task's team is shut in between their previous task and that one.
// If it returns a delay, the team's itineraries are left unfinished.
fn Placer.let_out_of_gaps(edit self, edit effort: Effort, placed: [Placed]) -> Delay? {
  (earlier, next) = (placed[..placed.size - 1], placed[placed.size - 1])
  stayers = next.task.team.filter(member => {
    @schedule.itinerary(member.person).size == next.before[member.person].size
  })

  for member in next.task.team {
    at = earlier.find_last_where(each => each.task.has(member.person)) else continue
    later = if stayers.has(member) {
      // Work that carries on isn't put off for a wait that's shorter than being shut in.
      if at < @pinned and next.start <= @out_by(edit effort, earlier[at]) { continue }
      @limit_wait(edit effort, member, earlier[at], next, stayers)
    } else {
      @let_out(edit effort, earlier[at], [member])
    }

    if later is some(start) { return Delay { task: at, start } }
  }

  none
}

// If the member would wait inside for too long between these tasks, this sends them out and back.
// If there's no time for that, it returns the next start that's worth trying for `last`.
fn Placer.limit_wait(
  edit self,
  edit effort: Effort,
  member: Member,
  last: Placed,
  next: Placed,
  stayers: [Member],
) -> Minute? {
  excess = @excess_wait(edit effort, member, last, next, stayers)
  if excess <= 0 { return none }

  rest = @schedule.withdraw(member.person)
    .flat_map(outing => outing.steps)
    .filter(step => step.span.start >= next.start)
  var outings = next.before[member.person]
  if @hurry_out(edit effort, edit outings, last) is some(later) {
    return min(later, last.start + excess)
  }

  earliest = next.start - @minutes_to_gather(edit effort, next.task) - most_minutes_early
  from = Position { room: outside_id, minute: max(out_at(outings), earliest) }
  room = @schedule.ledger.floor.id(next.task.room)
  route = route_to(edit effort, @schedule.ledger, member, from, room, next.start)
  if route is some(back) and back.arrival == next.start {
    extend(edit outings, member, back.steps + rest)
    @schedule.commit(edit effort, member.person, outings)
    return none
  }

  last.start + excess
}

// How much later `last` would have to end for the member's wait to be allowed. It's allowed if they
// could have left as usual, since then staying was the better route. Otherwise it has to be one
// that they'd choose in an empty plant, given the queue of `stayers` that they'd be coming back in.
fn Placer.excess_wait(
  edit self,
  edit effort: Effort,
  member: Member,
  last: Placed,
  next: Placed,
  stayers: [Member],
) -> Int {
  (floor, closing) = (@schedule.ledger.floor, @schedule.ledger.window.end)
  (from, to) = (floor.id(last.task.room), floor.id(next.task.room))
  worth = min(minutes_worth_waiting(floor, member, from, to), most_minutes_early)
  for_round_trip = next.start - last.end() - worth

  // This saves rehearsing.
  if for_round_trip <= minutes_to_reach(floor, next.task, member) { return 0 }

  // A team may be slower in the order that it really leaves in, and no later start would mend that.
  going_out =
    max(@minutes_to_leave(edit effort, last.task), @minutes_to_leave(edit effort, last.ordered))
  way_out = next.before[member.person].last() else panic("they work on `last`")
  out = if @schedule.leaves_by_detour(way_out) { closing } else { way_out.span().end }
  held_up = out - last.end() - going_out
  if held_up <= 0 { return 0 }

  coming_back = @minutes_to_gather(edit effort, Task { ..next.task, team: stayers })
  min(held_up, for_round_trip - going_out - coming_back)
}

// Whether the person is still neither at work nor outside, long after this way would have them out.
fn Plan.holds_up(self, way_out: Outing, from: Minute) -> Bool {
  @released_at(way_out.person, from) >= way_out.span().end + most_minutes_shut_in
}

// When someone who's inside at `from` first starts work or gets outside.
fn Plan.released_at(self, person: Str, from: Minute) -> Minute {
  steps = @outings.filter(outing => outing.person == person).flat_map(outing => outing.steps)
  steps.first_where(
    step => step.span.start >= from and step.activity is :work(_) | :leave
  )?.span.start else panic("they have a task")
}
