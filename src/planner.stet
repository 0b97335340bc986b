// Fits a booking's tasks, one at a time, around what's already reserved.
//
// After each task, everyone has an itinerary that ends outside, and all of it is reserved. Their
// next task replaces that way out. So nobody is ever stranded by the tasks in between. Only a
// revision takes that risk, and it starts again if it has to. A way out may be a detour through a
// cleaner room while a later task could still replace it, but no finished plan has one.
part planner_carry_on, planner_resume, planner_waits

import ./effort { Effort, TooHard }
import ./floor { outside_id }
import ./gathering { Summons, gather, minutes_to_reach, most_minutes_early }
import ./ledger { Ledger }
import ./minute { Minute, Span }
import ./name { Name }
import ./outing { Member, Outing }
import ./route_search { Position, minutes_worth_waiting, route_out, route_to }
import ./schedule { Schedule, can_go_on, extend, out_at }
import ./task { Task }

// `starts` has a minute for each task. `outings` are grouped by person, and then in order of time.
pub data Plan { starts: List<Minute>, outings: List<Outing> }

pub fn Plan.changes(self) -> Int { @outings.sum(outing => outing.changes()) }

// Why the task at this position couldn't be planned.
pub data Unplannable { task: Size, reason: Reason }
pub type Reason = team_too_large | no_route_for_cart | no_time

// Each task's room has to be in the ledger's layout. In a revision, `inside` has the outings of
// those who have a task and are inside as the window starts. Each has a way out, and isn't
// reserved.
pub fn plan(take ledger: Ledger, tasks: [Task], inside: [Outing] = []) -> Plan {
  var effort = Effort.for_plan()
  plan_within(edit effort, ledger, tasks, inside)
}

// The same, for plans that share one limit.
pub fn plan_within(
  edit effort: Effort,
  take ledger: Ledger,
  tasks: [Task],
  inside: [Outing],
) -> Plan {
  for at, task in tasks {
    if never_possible(ledger, task) is some(reason) { fail Unplannable { task: at, reason } }
  }

  plan_together(edit effort, ledger, tasks, inside) catch Unplannable(e) {
    one_after_another(edit effort, ledger, tasks, inside) else fail e
  }
}

fn plan_together(edit effort: Effort, ledger: Ledger, tasks: [Task], inside: [Outing]) -> Plan {
  if inside.is_empty() { return place_all(edit effort, ledger, tasks, []) }
  as_listed = resume(edit effort, ledger, tasks, inside) catch Unplannable(e) {
    return carry_on(edit effort, ledger, tasks, inside, none) else fail e
  }

  carry_on(edit effort, ledger, tasks, inside, as_listed) else panic("it keeps the plan it's given")
}

// The last resort: everyone goes outside, and each task is planned like a booking of its own, from
// when the last one's team is out.
fn one_after_another(
  edit effort: Effort,
  take ledger: Ledger,
  tasks: [Task],
  inside: [Outing],
) -> Plan? {
  if inside.any(outing => ledger.has_detour_after_kept_steps(outing)) { return none }
  var all = Plan { starts: [], outings: inside }
  for task in tasks {
    opening = all.outings.map(outing => outing.span().end).max() else ledger.window.start
    if opening >= ledger.window.end { return none }
    ledger.open_at(opening)
    alone = place_all(edit effort, copy ledger, [task], []) catch Unplannable(_) { return none }
    all.starts += alone.starts
    all.outings += alone.outings
  }

  all.outings.sort_by(outing => outing.person[..])
  all
}

fn place_all(edit effort: Effort, take ledger: Ledger, tasks: [Task], inside: [Outing]) -> Plan {
  var planner = Planner(edit effort, ledger, inside)
  planner.complete(edit effort, tasks)
}

// It starts from these outings, which have to fit in the ledger.
fn Planner.new(edit effort: Effort, take ledger: Ledger, inside: [Outing]) -> Planner {
  var schedule = Schedule(ledger)
  for outing in inside { schedule.commit(edit effort, outing.person, [outing]) }
  Planner { schedule }
}

// Places tasks until this many have a start.
fn Planner.place(edit self, edit effort: Effort, tasks: [Task], count: Size) {
  opening = @schedule.ledger.window.start
  while @placed.size < count {
    at = @placed.size
    task = tasks[at]
    var earliest = max(opening, @put_off_until.get(at) else task.not_before else opening)
    for earlier in @placed {
      if task.waits_for(earlier.task) { earliest = max(earliest, earlier.end()) }
    }

    added = @add(edit effort, task, earliest, tasks[at + 1..])
      else fail Unplannable { task: at, reason: :no_time }

    var placed = replace(edit @placed, [])
    placed.push(added)
    if @let_out_of_gaps(edit effort, placed) is some(delay) {
      @put_off_until[delay.task] = delay.start
      for undone in reverse placed.split_off(delay.task) {
        @schedule.restore(edit effort, undone.before)
      }
    }

    @placed = placed
  }
}

// Places the tasks that are left, and returns the plan.
fn Planner.complete(edit self, edit effort: Effort, tasks: [Task]) -> Plan {
  @place(edit effort, tasks, tasks.size)

  // Someone who's boxed in by what a revision keeps has no task to put off.
  outings = @schedule.outings()
  if outings.first_where(outing => @schedule.ledger.has_detour_after_kept_steps(outing))
      is some(stray) {
    at = tasks.find_where(task => task.has(stray.person)) else panic("everyone here has a task")
    fail Unplannable { task: at, reason: :no_time }
  }

  Plan { starts: @placed.map(each => each.start), outings }
}

// Returns why the task couldn't be done even in an empty plant.
fn never_possible(ledger: Ledger, task: Task) -> Reason? {
  floor = ledger.floor
  room = floor.id(task.room)
  if floor.rooms[room].capacity is some(limit) and task.team.size > limit { return :team_too_large }
  if task.team.all(member => member.cart is none) { return none }
  has_way_in = floor.fewest_changes(outside_id, room, with_cart: true) is not none
  has_way_out = floor.fewest_changes(room, outside_id, with_cart: true) is not none
  if has_way_in and has_way_out { none } else { :no_route_for_cart }
}

type Planner {
  schedule: Schedule,
  placed: List<Placed> = [],
  put_off_until: Map<Int, Minute> = Map(),  // by the task's position
  pinned: Size = 0,  // This many of the first tasks have to start as the window does.

  // What rehearsals have shown, since a task can be placed many times.
  known_gatherings: Map<Task, Int> = Map(),
  known_exits: Map<Task, Int> = Map(),
}

type Attempt = started | try_again_at(Minute) | hopeless

// A task that has a start. `ordered` is the same with its team in the order that they go in and
// out, and `before` has their itineraries from before it was added.
data Placed { task: Task, ordered: Task, start: Minute, before: Map<Name, List<Outing>> }

fn Placed.end(self) -> Minute { @start + @task.minutes }

// Returns none if the task doesn't fit in the window, or is pinned and can't start at once.
// `to_come` are the tasks listed after it.
fn Planner.add(
  edit self,
  edit effort: Effort,
  task: Task,
  earliest: Minute,
  to_come: [Task],
) -> Placed? {
  // Those who are inside go first, so that their old ways out don't hold up the rest.
  var ordered = copy task
  ordered.team.sort_by(member => not can_go_on(@schedule.itinerary(member.person), member))
  finishers = task.team.filter(member => not to_come.any(other => other.has(member.person)))
  is_pinned = @placed.size < @pinned
  most_lead = most_minutes_early
    + if is_pinned { 0 } else { @minutes_to_gather(edit effort, ordered) }
  before = Map.of(ordered.team, member => (member.person, @schedule.withdraw(member.person)))
  is_open = @open_minutes(task)
  var placed = Placed { task, ordered, start: earliest, before }
  loop {
    effort.check()
    @schedule.restore(edit effort, placed.before)
    placed.start = try first_opening(is_open, @schedule.ledger.window, placed.start, task.minutes)
    if is_pinned and placed.start > @schedule.ledger.window.start { return none }
    placed.start = match @attempt(edit effort, placed, placed.start - most_lead) {
      :started => @let_out(edit effort, placed, finishers) else return placed
      :try_again_at(later) => later
      :hopeless => return none
    }
  }
}

// For each minute of the window, whether the whole team is free and the room has places for it.
fn Planner.open_minutes(self, task: Task) -> List<Bool> {
  (room, window) = (@schedule.ledger.floor.id(task.room), @schedule.ledger.window)
  busy = task.team.map(member => @schedule.ledger.busy_minutes(member))
  List.filled_by(window.minutes(), i => {
    @schedule.ledger.has_places(room, window.start + i, task.team.size)
      and not busy.any(row => row[i])
  })
}

// Returns the first minute, from `from` on, that begins this many open ones.
fn first_opening(is_open: [Bool], window: Span, from: Minute, minutes: Int) -> Minute? {
  var start = from
  for minute in from..window.end {
    if not is_open[minute - window.start] { start = minute + 1 }
    if minute + 1 - start == minutes { return start }
  }

  none
}

// Tries to bring the team in for this start, and out again. Unless it returns `:started`, the
// team's itineraries are left unfinished. `earliest` is as in a `Summons`.
fn Planner.attempt(edit self, edit effort: Effort, placed: Placed, earliest: Minute) -> Attempt {
  // Teammates who are late get in each other's way in a full room, which would put the next try off
  // for too long. So they first gather with the run of the plant, and then again if that used it.
  (task, start) = (placed.ordered, placed.start)
  summons = Summons { task, start, earliest, leeway: :anywhere }
  var team = gather(edit effort, edit @schedule, summons) else return :hopeless
  if team.last_arrival <= start and team.has_detour {
    @schedule.restore(edit effort, placed.before)
    team = gather(edit effort, edit @schedule, Summons { ..summons, leeway: :no_detour })
      else return :hopeless
  }

  if team.last_arrival > start { return :try_again_at(team.last_arrival) }

  end = Position { room: @schedule.ledger.floor.id(task.room), minute: start + task.minutes }
  for member in task.team {
    var outings = @schedule.withdraw(member.person)
    if not @schedule.finish(edit effort, edit outings) { return @after_being_trapped(member, end) }
    @schedule.commit(edit effort, member.person, outings)
  }

  :started
}

// How long the team needs to come in from outside when it has the plant to itself.
fn Planner.minutes_to_gather(edit self, edit effort: Effort, task: Task) -> Int {
  if @known_gatherings.get(task) is some(minutes) { return minutes }
  minutes = gathering.rehearse(edit effort, @schedule.ledger, task)
  @known_gatherings[task] = minutes
  minutes
}

// Someone who has no way out would have none if they finished later in the same stay. So the next
// start that's worth trying comes after whatever would force them out of the room.
fn Planner.after_being_trapped(self, member: Member, at: Position) -> Attempt {
  is_busy = @schedule.ledger.busy_minutes(member)
  for minute in at.minute..@schedule.ledger.window.end {
    if is_busy[minute - @schedule.ledger.window.start]
        or not @schedule.ledger.has_places(at.room, minute, 1) {
      return :try_again_at(minute)
    }
  }

  :hopeless
}
