// Places tasks one at a time, in the order given, each as early as there's room for it.
//
// After each task, everyone has an itinerary that ends outside, and all of it is reserved. Their
// next task replaces that way out. So nobody is ever stranded by the tasks in between. Only a
// revision takes that risk, and it starts again if it has to. A way out may be a detour through a
// cleaner room while a later task could still replace it, but no finished plan has one.
part of planner

type Placer {
  schedule: Schedule,
  placed: List<Placed> = [],
  put_off_until: Map<Int, Minute> = Map(),  // by the task's position
  pinned: Size = 0,  // This many of the first tasks have to start as the window does.

  // What rehearsals have shown, since a task can be placed many times.
  known_gatherings: Map<Task, Int> = Map(),
  known_exits: Map<Task, Int> = Map(),
}

// A task that has a start. `ordered` is the same with its team in the order that they go in and
// out, and `before` has their itineraries from before it was added.
data Placed { task: Task, ordered: Task, start: Minute, before: Map<Name, List<Outing>> }

fn Placed.end(self) -> Minute { @start + @task.minutes }

// It starts from these outings, which have to fit in the ledger.
fn Placer.new(edit effort: Effort, take ledger: Ledger, inside: [Outing]) -> Placer {
  var schedule = Schedule(ledger)
  for outing in inside { schedule.commit(edit effort, outing.person, [outing]) }
  Placer { schedule }
}

// Places the tasks that are left, and returns the plan.
fn Placer.complete(edit self, edit effort: Effort, tasks: [Task]) -> Plan {
  @place(edit effort, tasks, tasks.size)

  // Someone who's boxed in by what a revision keeps has no task to put off.
  outings = @schedule.outings()
  if outings.first_where(outing => @schedule.ledger.has_detour_after_kept_steps(outing))
      is some(stray) {
    at = tasks.find_where(task => task.has(stray.person)) else panic("everyone here has a task")
    fail Unplannable { task: at, reason: :no_time }
  }

  Plan { starts: @placed.map(each => each.start), outings }
}

// Places this many of the first tasks, and keeps them from being put off.
fn Placer.pin(edit self, edit effort: Effort, tasks: [Task], count: Size) {
  @pinned = count
  @place(edit effort, tasks, count)
}

// Places tasks until this many have a start.
fn Placer.place(edit self, edit effort: Effort, tasks: [Task], count: Size) {
  opening = @schedule.ledger.window.start
  while @placed.size < count {
    at = @placed.size
    task = tasks[at]
    var earliest = max(opening, @put_off_until.get(at) else task.not_before else opening)
    for earlier in @placed {
      if task.waits_for(earlier.task) { earliest = max(earliest, earlier.end()) }
    }

    added = @add(edit effort, task, earliest, tasks[at + 1..])
      else fail Unplannable { task: at, reason: :no_time }

    var placed = replace(edit @placed, [])
    placed.push(added)
    if @let_out_of_gaps(edit effort, placed) is some(delay) {
      @put_off_until[delay.task] = delay.start
      for undone in reverse placed.split_off(delay.task) {
        @schedule.restore(edit effort, undone.before)
      }
    }

    @placed = placed
  }
}

// Returns none if the task doesn't fit in the window, or is pinned and can't start at once.
// `to_come` are the tasks listed after it.
fn Placer.add(
  edit self,
  edit effort: Effort,
  task: Task,
  earliest: Minute,
  to_come: [Task],
) -> Placed? {
  // Those who are inside go first, so that their old ways out don't hold up the rest.
  var ordered = copy task
  ordered.team.sort_by(member => not can_go_on(@schedule.itinerary(member.person), member))
  finishers = task.team.filter(member => not to_come.any(other => other.has(member.person)))
  is_pinned = @placed.size < @pinned
  most_lead = most_minutes_early
    + if is_pinned { 0 } else { @minutes_to_gather(edit effort, ordered) }
  before = Map.of(ordered.team, member => (member.person, @schedule.withdraw(member.person)))
  is_open = open_minutes(@schedule.ledger, task)
  var placed = Placed { task, ordered, start: earliest, before }
  loop {
    effort.check()
    @schedule.restore(edit effort, placed.before)
    placed.start = try first_opening(is_open, @schedule.ledger.window, placed.start, task.minutes)
    if is_pinned and placed.start > @schedule.ledger.window.start { return none }
    placed.start = match @attempt(edit effort, placed, placed.start - most_lead) {
      :started => @let_out(edit effort, placed, finishers) else return placed
      :try_again_at(later) => later
      :hopeless => return none
    }
  }
}

// How long the team needs to come in from outside when it has the plant to itself.
fn Placer.minutes_to_gather(edit self, edit effort: Effort, task: Task) -> Int {
  if @known_gatherings.get(task) is some(minutes) { return minutes }
  minutes = gathering.rehearse(edit effort, @schedule.ledger, task)
  @known_gatherings[task] = minutes
  minutes
}

// For each minute of the window, whether the whole team is free and the room has places for it.
fn open_minutes(ledger: Ledger, task: Task) -> List<Bool> {
  (room, window) = (ledger.floor.id(task.room), ledger.window)
  busy = task.team.map(member => ledger.busy_minutes(member))
  List.filled_by(window.minutes(), i => {
    ledger.has_places(room, window.start + i, task.team.size) and not busy.any(row => row[i])
  })
}

// Returns the first minute, from `from` on, that begins this many open ones.
fn first_opening(is_open: [Bool], window: Span, from: Minute, minutes: Int) -> Minute? {
  var start = from
  for minute in from..window.end {
    if not is_open[minute - window.start] { start = minute + 1 }
    if minute + 1 - start == minutes { return start }
  }

  none
}

type Attempt = started | try_again_at(Minute) | hopeless

// Tries to bring the team in for this start, and out again. Unless it returns `:started`, the
// team's itineraries are left unfinished. `earliest` is as in a `Summons`.
fn Placer.attempt(edit self, edit effort: Effort, placed: Placed, earliest: Minute) -> Attempt {
  // Teammates who are late get in each other's way in a full room, which would put the next try off
  // for too long. So they first gather with the run of the plant, and then again if that used it.
  (task, start) = (placed.ordered, placed.start)
  summons = Summons { task, start, earliest, leeway: :anywhere }
  var team = gather(edit effort, edit @schedule, summons) else return :hopeless
  if team.last_arrival <= start and team.has_detour {
    @schedule.restore(edit effort, placed.before)
    team = gather(edit effort, edit @schedule, Summons { ..summons, leeway: :no_detour })
      else return :hopeless
  }

  if team.last_arrival > start { return :try_again_at(team.last_arrival) }

  end = Position { room: @schedule.ledger.floor.id(task.room), minute: start + task.minutes }
  for member in task.team {
    var outings = @schedule.withdraw(member.person)
    if not @schedule.finish(edit effort, edit outings) {
      return :try_again_at(end_of_stay(@schedule.ledger, member, end) else return :hopeless)
    }

    @schedule.commit(edit effort, member.person, outings)
  }

  :started
}

// When something would force the member out of the room, if they stayed on. Someone who has no way
// out would have none if they finished later in the same stay, so no earlier start is worth trying.
fn end_of_stay(ledger: Ledger, member: Member, at: Position) -> Minute? {
  is_busy = ledger.busy_minutes(member)
  for minute in at.minute..ledger.window.end {
    if is_busy[minute - ledger.window.start] or not ledger.has_places(at.room, minute, 1) {
      return minute
    }
  }

  none
}
