import json
import random { Rng }
import ./cart { Cart, Load }
import ./crowd_check
import ./model
import ./name { Name }
import ./outing { Step }
import ./plant { Airlock, Door, Plant, Room }
import ./route_check
import ./safety
import ./samples {
  bin, carrying, describe, ledger_of, sample_plant, stayers_of, task_for, task_with_cart, trays,
}
import ./task { TaskMinutes }
import ./ways_out

fn plan_alone(tasks: [Task]) -> Plan { plan(ledger_of(sample_plant()), tasks) }

// When each of the plan's changes in this airlock starts.
fn Plan.changes_in(self, airlock: Str) -> List<Minute> {
  steps = @outings.flat_map(outing => outing.steps)
  steps
    .filter(step => step.place == airlock and step.activity is :change)
    .map(step => step.span.start)
    .sorted()
}

// How long before its start the first person sets out, in a plan of one task.
fn Plan.lead(self) -> Int {
  @starts[0] - (@outings.map(outing => outing.span().start).min() else panic("it has a team"))
}

test "an itinerary has each change on the way in, and none on the way out" {
  found = plan_alone([task_for(["ana"], "fit", "assembly", 30)])
  expect found.starts == [13] and found.outings.size == 1
  expect found.outings[0].steps == samples.to_assembly_and_back()
}

test "a team is staggered through a small airlock, and starts together" {
  fit = task_for(["ana", "beto", "caro"], "fit", "assembly")
  soonest = plan_alone([fit])
  expect soonest.starts == [25] and soonest.changes_in("inner") == [6, 12, 18]

  later = plan_alone([Task { ..fit, not_before: 100 }])
  expect later.starts == [100] and later.changes_in("inner") == [81, 87, 93]
}

test "clothing lasts from task to task, until a dirtier room" {
  (fit, probe) = (task_for(["ana"], "fit", "assembly"), task_for(["ana"], "probe", "testing"))
  pack = task_for(["ana"], "pack", "packing")
  expect plan_alone([fit, probe, pack]).changes() == 2
  expect plan_alone([fit, pack, probe]).changes() == 3
}

test "a team that fills a room can do two tasks there without a break" {
  team = ["ana", "beto", "caro", "dani"]
  found = plan_alone([task_for(team, "fit", "assembly"), task_for(team, "glue", "assembly")])
  expect found.starts == [31, 41] and found.changes() == 8
}

test "tasks with different teams run side by side, unless one is after the other" {
  (pack, sweep) = (task_for(["ana"], "pack", "packing"), task_for(["beto"], "sweep", "hall"))
  expect plan_alone([pack, sweep]).starts == [7, 6]
  expect plan_alone([pack, Task { ..sweep, after: ["pack"] }]).starts == [7, 17]
}

test "someone goes outside to swap carts, and a cart goes outside to swap people" {
  deliver = task_with_cart("ana", trays, "deliver", "packing")
  next = each(
    task_with_cart("ana", bin, "clear", "packing"),
    task_with_cart("beto", trays, "more", "packing"),
  )
  found = plan_alone([deliver, next])
  expect found.outings.map(outing => outing.span())
    == [Span { start: 0, end: 21 }, Span { start: 21, end: 42 }]
}

test "someone goes outside to pick something up, to put it down or to swap it" {
  members = [
    Member { person: "ana" },
    Member { person: "ana", carries: :clean },
    Member { person: "ana", carries: :waste },
    Member { person: "ana", cart: trays },
  ]

  (first, next, pack) = (each(members), each(members), task_for(["ana"], "pack", "packing"))
  found = plan_alone([Task { ..pack, team: [first] }, Task { ..pack, name: "more", team: [next] }])
  expect found.starts == if first == next { [7, 17] } else { [7, 28] }
  expect found.outings.map(outing => outing.member())
    == if first == next { [first] } else { [first, next] }
}

test "a team takes separate turns with waste and clean materials, in and out" {
  var sort = carrying(:clean, task_for(["ana", "beto"], "sort", "hall"))
  expect plan_alone([sort]).spans() == [(0, 19), (0, 19)]

  sort.team[1] =
    each(Member { person: "beto", carries: :waste }, Member { person: "beto", cart: bin })
  expect plan_alone([sort]).changes_in("gowning") == [1, 5]
  expect plan_alone([sort]).outings.map(outing => outing.span().end) == [23, 24]
}

test "in any small plant, carrying one kind gives the same plan as carrying nothing" (
  seed: u64,
  load: Load,
) {
  var rng = random.new(seed)
  var plant = model.random_plant(edit rng)
  for name in plant.airlocks.keys() { plant.airlocks[name].cart_capacity = rng.below(2) }
  (ledger, tasks) = (ledger_of(plant, end: 3_000), model.random_tasks(edit rng, plant, 5))
  usual = plan(ledger, tasks.map(task => carrying(none, task)))
  found = plan(ledger, tasks.map(task => carrying(load, task)))
  expect found.starts == usual.starts
  expect found.outings == usual.outings.map(outing => Outing { ..outing, carries: load })
}

test "someone who's waiting for their next task makes way for others" {
  var again = task_for(["ana"], "again", "testing")
  again.after = ["between"]
  found = plan_alone([
    task_for(["ana"], "first", "testing"),
    task_for(["beto"], "between", "testing"),
    again,
  ])
  expect describe(found.outings[0].steps)
    .contains("24, assembly walk 24-25, assembly wait 25-35, testing")
  expect found.changes() == 4
}

test "a task isn't put where its team couldn't get out afterward" {
  var plant = sample_plant()
  plant.rooms["assembly"].capacity = 1
  others = plan(ledger_of(plant), [
    Task { ..task_for(["beto"], "fit", "assembly", 60), not_before: 20 },
    Task { ..task_for(["caro"], "probe", "testing"), not_before: 100 },
  ])

  // Ana could reach "testing" before Beto blocks its door, and would be shut in until he left.
  long = task_for(["ana"], "soak", "testing", 60)
  expect plan(ledger_of(plant, others.outings), [long]).starts == [14]
  expect plan(ledger_of(plant, others.outings), [Task { ..long, minutes: 90 }]).starts[0] > 110
}

test "a team that needs hours to get in still starts when it's asked to" {
  var plant = sample_plant()
  plant.airlocks["inner"].change_minutes = 60
  fit = Task { ..task_for(["ana", "beto", "caro", "dani"], "fit", "assembly"), not_before: 270 }
  found = plan(ledger_of(plant), [fit])
  expect found.starts == [270] and found.changes_in("inner") == [29, 89, 149, 209]
}

test "nobody is sent in over an hour early to get ahead of others" {
  blocking = Task { ..task_for(["beto", "caro", "dani"], "mop", "hall", 150), not_before: 50 }
  ledger = ledger_of(sample_plant(), plan_alone([blocking]).outings)
  pack = task_for(["ana"], "pack", "packing", 120)
  expect plan(ledger, [Task { ..pack, not_before: 90 }]).starts == [90]
  expect plan(ledger, [Task { ..pack, not_before: 150, minutes: 10 }]).starts[0] > 200
}

// The lobby holds one person, and from minute 9 to 208 it's free for one minute in every 50.
test "nor is a team, a little earlier for each of its members" {
  var plant = sample_plant()
  plant.rooms["lobby"].capacity = 1
  mopping = List.filled_by(4, i => {
    Task { ..task_for(["cleaner-{i}"], "mop-{i}", "lobby", 48), not_before: 10 + 50 * i }
  })

  ledger = ledger_of(plant, plan(ledger_of(plant), mopping).outings)
  pack = Task { ..task_for(["ana", "beto", "caro", "dani"], "pack", "packing"), not_before: 210 }
  expect plan(ledger_of(plant), [pack]).lead() == 19
  expect plan(ledger, [pack]).lead() <= 19 + 60
}

test "a task that can't be done says why" {
  var plant = sample_plant()
  plant.airlocks["inner"].cart_capacity = 0
  (task, reason) = each(
    (task_for(["ana", "beto"], "probe", "testing"), Reason.team_too_large),
    (task_with_cart("ana", bin, "clear", "assembly"), Reason.no_route_for_cart),
    (task_for(["ana"], "soak", "hall", 292), Reason.no_time),
    (Task { ..task_for(["ana"], "late", "hall"), not_before: 1_000_000 }, Reason.no_time),
  )

  expect plan(ledger_of(plant), [task_for(["caro"], "wait", "lobby"), task]) fails Unplannable {
    task: 1,
    reason,
  }
}

expect plan_alone([task_for(["ana"], "soak", "hall", 291)]).outings[0].span().end == 300

// With days to spare, there's always a plan, since people can go in one team at a time.
test "in any small plant, bookings are planned in full and keep every rule" (seed: u64) {
  var rng = random.new(seed), booked = List<Outing>()
  plant = model.random_plant(edit rng)
  plant.validate()
  window = Span { start: 0, end: 3_000 }
  for _ in 0..4 {
    ledger = ledger_of(plant, booked, window.start, window.end)
    count = 1 + rng.below(5)
    tasks = model.random_tasks(edit rng, plant, count)
    found = plan(ledger, tasks)
    model.expect_done(tasks, found.starts, found.outings)
    model.expect_no_needless_room(plant, tasks, found.outings)
    booked += found.outings
  }

  model.expect_safe(plant, booked)

  // The checks that guard the store don't refuse a fair plan.
  passages = Set.of(plant.passages())
  expect booked.all(outing => route_check.is_walkable(plant, passages, outing.steps))
  expect booked.all(outing => route_check.is_gowned(plant, outing.steps))
  expect crowd_check.is_within_limits(plant, booked, window)
  expect crowd_check.keeps_loads_apart(plant, booked, window)
  expect crowd_check.has_no_double_booking(booked, window)
    and crowd_check.takes_turns(booked, window)
}

// Big teams with mixed loads queue at slow airlocks, so it matters who goes first.
fn random_slow_plant(edit rng: Rng) -> Plant {
  var plant = model.random_plant(edit rng)
  for name in plant.rooms.keys() { plant.rooms[name].capacity = 4 + rng.below(3) }
  for name in plant.airlocks.keys() { plant.airlocks[name].pass_minutes = 1 + rng.below(12) }
  plant
}

test "in any empty plant, tasks fit in the time that they'd take as separate bookings" (seed: u64) {
  var rng = random.new(seed), end = 0
  (plant, count) = (random_slow_plant(edit rng), 2 + rng.below(4))
  tasks = model.random_tasks(edit rng, plant, count)
  for task in tasks {
    alone = plan(ledger_of(plant, start: end, end: 5_000), [Task { ..task, after: [] }])
    end = alone.outings.map(outing => outing.span().end).max() else panic("it has a team")
  }

  found = plan(ledger_of(plant, end: end), tasks)
  model.expect_done(tasks, found.starts, found.outings)
  model.expect_safe(plant, found.outings)
  expect found.outings.all(outing => outing.span().end <= end)
}

// The last of the team is inside already, and one of them goes on to another task.
test "in an empty plant, a team's own queue never puts its task off" (seed: u64) {
  var rng = random.new(seed), plant = sample_plant()
  plant.airlocks["gowning"].pass_minutes = 1 + rng.below(12)
  loads: List<Load?> = [none, :clean, :waste]
  team = List.filled_by(4, n => Member { person: "person-{n}", carries: loads[rng.below(3)] })
  pack = Task { name: "pack", room: "packing", minutes: 10, team }
  (ledger, tasks) = (ledger_of(plant), [Task { ..pack, name: "prep", team: [team[3]] }, pack])
  for member in team {
    last = Task { name: "last", room: "lobby", minutes: 1, team: [member] }
    expect plan(ledger, tasks + [last]).starts[..2] == plan(ledger, tasks).starts
  }
}

// Those who are inside for "prep" would leave "pack" first, in turns of their own. That takes two
// hours more than sharing the carts' turns, so the last of the team would be shut in.
test "tasks that don't fit together are done one after another" {
  var plant = sample_plant()
  plant.rooms["hall"].capacity = 8
  plant.airlocks["gowning"] = Airlock {
    ..plant.airlocks["gowning"],
    cart_capacity: 1,
    pass_minutes: 60,
  }

  prep = task_for(["ana", "beto", "caro", "dani"], "prep", "hall")
  team = prep.team.flat_map(member => {
    pusher: Name = "with-{member.person}"
    List.filled(1, Member { person: pusher, cart: Cart { name: pusher, load: :clean } }) + [member]
  })

  (tasks, ledger) = ([prep, Task { ..prep, name: "pack", team }], ledger_of(plant, end: 1_000))
  var effort = Effort.for_plan()
  expect as_listed(edit effort, ledger, tasks, []) fails Unplannable { task: 1, reason: :no_time }

  expect plan(ledger, tasks).starts == [10, 160]
}

test "a limit on effort never changes an answer, except to say that it's too hard" (seed: u64) {
  var rng = random.new(seed)
  plant = model.random_plant(edit rng)
  was = plan(ledger_of(plant, end: 1_000), model.random_tasks(edit rng, plant, 3))
  (from, end) = (was.starts[0], was.starts[0] + 1 + rng.below(400))
  (ledger, tasks) =
    (ledger_of(plant, start: from, end: end), model.revised_tasks(edit rng, plant, 4, 0, from))
  inside =
    ways_out.find(ledger_of(plant, start: from, end: 1_000), [], stayers_of(was, tasks, from))
  usual: Plan? = plan(ledger, tasks, inside) catch Unplannable(_) { none }
  var units = 0
  loop {
    units = 2 * units + 1_000
    var effort = Effort.of(units)
    found: Plan? = plan_within(edit effort, ledger, tasks, inside) catch e {
      if e is TooHard(_) { continue }
      none
    }

    expect found == usual
    break
  }
}

// Puts a porch for one person between the plant and outside.
fn behind_a_porch(take plant: Plant) -> Plant {
  for edit door in plant.doors {
    if door.from == "outside" { door.from = "porch" }
    if door.to == "outside" { door.to = "porch" }
  }

  for name in plant.airlocks.keys() {
    edit airlock = plant.airlocks[name]
    if airlock.from == "outside" { airlock.from = "porch" }
    if airlock.to == "outside" { airlock.to = "porch" }
  }

  plant.rooms["porch"] = Room { grade: :unclassified, capacity: 1 }
  plant.doors.push(Door { from: "outside", to: "porch" })
  plant
}

// The porch is free only for a minute or two now and then, so it would often help to go in early.
test "in any small plant, others bring a team in at most an hour earlier" (seed: u64) {
  var rng = random.new(seed)
  plant = behind_a_porch(model.random_plant(edit rng))
  empty = ledger_of(plant, end: 2_000)
  var busy = copy empty, clock = 200
  while clock < 800 {
    mop = Task { ..task_for(["cleaner"], "mop", "porch", 10 + rng.below(60)), not_before: clock }
    for outing in plan(busy, [mop]).outings { busy.reserve(outing) }
    clock += mop.minutes + 2 + rng.below(2)
  }

  for wanted in model.random_tasks(edit rng, plant, 10) {
    task = Task { ..wanted, not_before: 400 + rng.below(400), after: [] }
    expect plan(busy, [task]).lead() <= plan(empty, [task]).lead() + 60
  }
}

// Someone who's in the porch from `start` to `end`.
fn mopping(start: Minute, end: Minute) -> Outing {
  in_porch = Step {
    place: "porch",
    span: Span { start, end },
    activity: :walk,
    clothing: :unclassified,
  }

  leaving = Step {
    ..in_porch,
    place: "outside",
    span: Span { start: end, end: end + 1 },
    activity: :leave,
  }

  Outing { person: "cleaner", cart: none, steps: [in_porch, leaving] }
}

// The porch is taken again and again, for a few minutes or for hours.
fn random_mopping(edit rng: Rng) -> List<Outing> {
  var outings = List<Outing>(), clock = 100
  while clock < 900 {
    end = clock + 1 + rng.below(200)
    outings.push(mopping(clock, end))
    clock = end + 1 + rng.below(40)
  }

  outings
}

// How long after its last task the last person is out.
fn Plan.minutes_after(self, last: Task) -> Int {
  end = @outings.map(outing => outing.span().end).max() else panic("it has a team")
  end - @starts[@starts.size - 1] - last.minutes
}

fn plan_by_itself(empty: Ledger, task: Task) -> Plan {
  plan(empty, [Task { ..task, not_before: 500, after: [] }])
}

// Whoever goes outside after a task is out within an hour of its team's usual time. Whoever stays
// for another waits at most an hour, on top of the usual time to go out and come back.
fn expect_nobody_shut_in(empty: Ledger, tasks: [Task], found: Plan) {
  for outing in found.outings {
    theirs = tasks.filter(task => outing.steps.any(step => step.activity == :work(task.name)))
    work = outing.steps.filter(step => step.activity is :work(_)).map(step => step.span)
    for i, task in theirs {
      deadline = work[i].end + plan_by_itself(empty, task).minutes_after(task) + 60
      match theirs.get(i + 1) {
        none => expect outing.span().end <= deadline
        some(next) => expect work[i + 1].start <= deadline + plan_by_itself(empty, next).lead()
      }
    }
  }
}

test "in any small plant, nobody is shut in after a task" (seed: u64) {
  var rng = random.new(seed)
  plant = behind_a_porch(model.random_plant(edit rng))
  empty = ledger_of(plant, end: 3_000)
  var booked = random_mopping(edit rng)
  for _ in 0..3 {
    count = 1 + rng.below(6)
    var tasks = model.random_tasks(edit rng, plant, count)
    for edit task in tasks {
      task.not_before = rng.below(500)
      if rng.below(3) == 0 { task.minutes = 1 + rng.below(150) }
    }

    found = plan(ledger_of(plant, booked, end: 3_000), tasks)
    model.expect_done(tasks, found.starts, found.outings)
    model.expect_no_needless_room(plant, tasks, found.outings)
    expect_nobody_shut_in(empty, tasks, found)
    booked += found.outings
  }

  model.expect_safe(plant, booked)
  expect safety.find_hazard(plant, booked, empty.window) is none
}

// A task for one person, with no cart.
fn random_task_for_ana(edit rng: Rng, plant: Plant, name: Name, minutes: TaskMinutes) -> Task {
  rooms = plant.rooms.keys().filter(room => room != "porch")
  task_for(["ana"], name, rooms[rng.below(rooms.size)], minutes)
}

// A start is possible if the task gets it in a window that ends when Ana would have to be out.
test "in any small plant, a task is put off only until there's a way out in time" (seed: u64) {
  var rng = random.new(seed)
  plant = behind_a_porch(model.random_plant(edit rng))
  (booked, minutes) = (random_mopping(edit rng), 1 + rng.below(60))
  (task, wanted) = (random_task_for_ana(edit rng, plant, "check", minutes), 100 + rng.below(400))
  allowed = minutes + plan_by_itself(ledger_of(plant, end: 1_500), task).minutes_after(task) + 60
  start =
    plan(ledger_of(plant, booked, end: 1_500), [Task { ..task, not_before: wanted }]).starts[0]
  for minute in wanted..=start {
    ledger = ledger_of(plant, booked, end: minute + allowed)
    starts = plan(ledger, [Task { ..task, not_before: minute }]).starts catch Unplannable(_) { [] }
    expect (starts == [minute]) == (minute == start)
  }
}

// The porch is taken from the start of the first task until the end of the second. In the first gap
// that she'd spend outside, waiting can be just as good, so that one may go either way.
test "in any small plant, having no way out doesn't make a longer wait allowed" (seed: u64) {
  var rng = random.new(seed), shorter_gap_is_inside = true
  plant = behind_a_porch(model.random_plant(edit rng))
  first = Task { ..random_task_for_ana(edit rng, plant, "first", 10), not_before: 100 }
  second = random_task_for_ana(edit rng, plant, "second", 200)
  for gap in 0..150 {
    tasks = [first, Task { ..second, not_before: 110 + gap }]
    usual = plan(ledger_of(plant, end: 1_000), tasks)
    blocked = ledger_of(plant, [mopping(100, usual.starts[1] + 200)], end: 1_000)
    is_put_off = plan(blocked, tasks).starts[0] > 100
    is_inside = usual.outings.size == 1
    needs_porch = usual.outings[0].steps.count(step => step.place == "porch") > 2
    if is_inside and not needs_porch { expect not is_put_off }
    if not is_inside and not shorter_gap_is_inside { expect is_put_off }
    shorter_gap_is_inside = is_inside
  }
}

// Plans the tasks while the porch is taken from `start` to `end`.
fn plan_while_mopping(take plant: Plant, tasks: [Task], start: Minute, end: Minute) -> Plan {
  plan(ledger_of(behind_a_porch(plant), [mopping(start, end)], end: 1_000), tasks)
}

fn Plan.spans(self) -> List<(Minute, Minute)> {
  @outings.map(outing => (outing.span().start, outing.span().end))
}

// Ana works in "assembly" from minute 100 to 110, and would usually be out at 116.
fn ana_fits() -> Task {
  Task { ..task_for(["ana"], "fit", "assembly"), not_before: 100 }
}

fn ana_goes_on(room: Name, not_before: Minute, minutes: TaskMinutes = 10) -> Task {
  Task { ..task_for(["ana"], "next", room, minutes), not_before }
}

test "a team's own queue on the way out doesn't count against it" {
  var plant = sample_plant()
  plant.airlocks["inner"].pass_minutes = 30
  fit = Task {
    ..ana_fits(),
    team: task_for(["ana", "beto", "caro", "dani"], "fit", "assembly").team,
  }

  expect plan_while_mopping(plant, [fit], 0, 1).minutes_after(fit) == 125

  (mopped_until, start) = each((290, 100), (291, 101))
  found = plan_while_mopping(plant, [fit], 100, mopped_until)
  expect found.starts == [start] and found.minutes_after(fit) == 125 + 60
}

// Together they'd be out 35 minutes after the task, but Beto has to wait for a turn of his own.
test "nor does the queue that its waste and clean materials make" {
  var plant = sample_plant()
  plant.airlocks["inner"].capacity = 2
  plant.airlocks["inner"].pass_minutes = 30
  team = [Member { person: "ana", carries: :clean }, Member { person: "beto", carries: :waste }]
  fit = Task { ..ana_fits(), team }
  expect plan_while_mopping(plant, [fit], 0, 1).minutes_after(fit) == 65

  (mopped_until, start) = each((232, 100), (233, 101))
  found = plan_while_mopping(plant, [fit], 100, mopped_until)
  expect found.starts == [start] and found.minutes_after(fit) == 65 + 60
}

test "someone who'd be out too late takes a way with another change, if that's in time" {
  plant = samples.with_hatch(behind_a_porch(sample_plant()), 45)
  (mopped_until, out, changes) = each((174, 176, 2), (175, 165, 3))
  found = plan(ledger_of(plant, [mopping(100, mopped_until)], end: 1_000), [ana_fits()])
  expect found.starts == [100] and found.spans() == [(86, out)] and found.changes() == changes
}

test "but if that's through a cleaner room than their task's, the task starts later" {
  plant = samples.with_hatch(behind_a_porch(sample_plant()), 45)
  sweep = Task { ..ana_fits(), room: "hall" }
  found = plan(ledger_of(plant, [mopping(100, 173)], end: 1_000), [sweep])
  expect found.starts == [101] and found.spans() == [(94, 175)] and found.changes() == 1
}

test "nobody goes out through a cleaner room for a gap, even if their next task is as clean" {
  plant = samples.with_hatch(behind_a_porch(sample_plant()), 1)
  tasks = [Task { ..ana_fits(), room: "hall" }, ana_goes_on("assembly", 500)]
  found = plan(ledger_of(plant, [mopping(100, 130)], end: 1_000), tasks)
  expect found.starts == [100, 500] and found.spans() == [(93, 132), (486, 516)]
}

// Ana mops until 16. The lobby is taken by then, and "packing" a minute later, both until 117.
test "a task needs no way out of its own if its person goes on into a cleaner room" {
  var plant = json.decode<Plant>(samples.corridor_json)
  for room in ["lobby", "packing"] { plant.rooms[room].capacity = 1 }
  var (in_lobby, in_packing) = (mopping(10, 117), mopping(17, 117))
  (in_lobby.steps[0].place, in_packing.steps[0].place) = ("lobby", "packing")
  (ledger, mop) = (ledger_of(plant, [in_lobby, in_packing]), task_for(["ana"], "mop", "packing"))
  expect plan(ledger, [mop, ana_goes_on("assembly", 0, 100)]).starts == [6, 24]
  expect plan(ledger, [mop, ana_goes_on("lobby", 0)]).starts[0] == 123
  expect plan(ledger, [mop]).starts == [123]
}

test "a long gap is spent outside, if there's a way out in time and a way back" {
  found = plan_while_mopping(sample_plant(), [ana_fits(), ana_goes_on("assembly", 235)], 100, 165)
  expect found.starts == [100, 235] and found.spans() == [(86, 167), (221, 251)]
}

// Going out and back would take 14 minutes, and staying is worth 32 more, since it saves one
// change.
test "a task is put off just enough to make the gap after it worth waiting" {
  tasks = [ana_fits(), ana_goes_on("packing", 170)]
  found = plan_while_mopping(sample_plant(), tasks, 100, each(168, 175))
  expect found.starts == [170 - 46 - 10, 170] and found.outings.size == 1
}

test "someone who could leave as usual may stay for longer, if they couldn't get back" {
  tasks = [ana_fits(), ana_goes_on("packing", 170, 200)]
  found = plan_while_mopping(sample_plant(), tasks, 116, 350)
  expect found.starts == [100, 170] and found.outings.size == 1
}

test "someone who goes out for a cart has to be out in time too" {
  tasks = [ana_fits(), task_with_cart("ana", bin, "clear", "hall")]
  (mopped_until, start) = each((174, 100), (175, 101))
  expect plan_while_mopping(sample_plant(), tasks, 100, mopped_until).starts[0] == start
}

test "putting off one task can put off those before it, and leaves other people's alone" {
  beto = Task { ..task_for(["beto"], "sweep", "lobby"), not_before: 50 }
  tasks = [
    ana_fits(),
    beto,
    ana_goes_on("assembly", 0),
    Task { ..ana_goes_on("testing", 0), name: "last" },
  ]
  expect plan_while_mopping(sample_plant(), tasks, 100, 600).starts == [614, 50, 624, 635]
}

// Until minute 130, the only way on from the bench is by the store and then the porch.
test "a task that would be shut in can still have its room's next opening" {
  rooms = Map.of(["porch", "entry", "bench", "store"], name => {
    (Name(name), Room { grade: :unclassified, capacity: 1 })
  })

  doors = [
    ("outside", "entry"),
    ("entry", "bench"),
    ("bench", "store"),
    ("store", "porch"),
    ("porch", "outside"),
  ].map(((from, to)) => Door { from, to, one_way: from == "bench" })

  var (at_entry, at_bench) = (mopping(100, 130), mopping(110, 130))
  (at_entry.steps[0].place, at_bench.steps[0].place) = ("entry", "bench")
  ledger = ledger_of(Plant { rooms, doors }, [at_entry, at_bench, mopping(100, 600)], end: 1_000)
  expect plan(ledger, [Task { ..ana_fits(), room: "bench" }]).starts == [132]
}

// Plans new tasks from this minute. Everyone who's inside then has to have one.
fn plan_from(
  from: Minute,
  plant: Plant,
  was: [Task],
  tasks: [Task],
  others: [Outing] = [],
) -> Plan {
  inside = plan(ledger_of(plant, others, end: 1_000), was).outings
  ledger = ledger_of(plant, others, from, 1_000)
  found = plan(ledger, tasks, ways_out.find(ledger, [], inside))
  model.expect_done(tasks, found.starts, found.outings)
  model.expect_safe(plant, others + found.outings)
  found
}

test "a team that's on its way in can go on as it was" {
  fit = Task { ..task_for(["ana", "beto"], "fit", "assembly"), not_before: 100 }
  found = plan_from(each(88..=100), sample_plant(), [fit], [fit])
  expect found.starts == [100] and found.changes() == 4
}

// Ana's way out is through the hall, which the others fill.
test "people carry on without making way for someone who's staying too" {
  (fit, mop) = (
    task_for(["ana"], "fit", "assembly", 60),
    task_for(["beto", "caro", "dani"], "mop", "hall", 60),
  )
  more = [Task { ..mop, name: "mop-2" }, Task { ..fit, name: "fit-2" }]
  found = plan_from(50, sample_plant(), [fit, mop], more)
  expect found.starts == [50, 50] and found.changes() == 5
}

test "someone whose next task is hours away gets out before a new task would shut them in" {
  mop = task_for(["beto", "caro", "dani"], "mop", "hall", 300)
  was = [task_for(["ana"], "fit", "assembly", 400), mop]
  found =
    plan_from(50, sample_plant(), was, [Task { ..mop, name: "more" }, ana_goes_on("hall", 500)])
  expect found.outings.first_where(outing => outing.person == "ana")?.span().end == 55
  expect found.starts[1] == 500
}

test "a way out that's blocked after kept work is no reason to refuse" {
  plant = behind_a_porch(sample_plant())
  was = [Task { ..ana_fits(), minutes: 500 }]
  found = plan_from(110, plant, was, [ana_goes_on("assembly", 800)], [mopping(100, 600)])
  expect found.starts == [800] and found.spans() == [(86, 602), (786, 816)]
}

test "a cart is taken out before someone else brings it in" {
  was = [task_with_cart("ana", bin, "clear", "packing")]
  tasks = [task_with_cart("beto", bin, "more", "hall"), task_with_cart("ana", bin, "last", "hall")]
  expect plan_from(10, sample_plant(), was, tasks).spans() == [(0, 14), (33, 52), (14, 33)]
}

test "someone who takes a cart out doesn't queue behind those who are staying" {
  var fit = task_for(["ana", "beto"], "fit", "assembly", 60)
  fit.team[1].cart = bin
  tasks = [task_for(["ana"], "fit-2", "assembly", 60), task_for(["beto"], "sweep", "lobby")]
  expect plan_from(50, sample_plant(), [fit], tasks).starts == [50, 56]
}

test "in any small plant, nobody is shut in after a revision's new task" (seed: u64) {
  var rng = random.new(seed)
  plant = behind_a_porch(model.random_plant(edit rng))
  (empty, others) = (ledger_of(plant, end: 3_000), random_mopping(edit rng))
  var long = model.random_tasks(edit rng, plant, 3)
  for edit task in long { task.minutes = 1 + rng.below(300) }
  was = plan(ledger_of(plant, others, end: 3_000), long)
  (from, count) = (was.starts[0] + rng.below(long[0].minutes), 1 + rng.below(6))
  tasks = model.revised_tasks(edit rng, plant, count, 0, from)
  ledger = ledger_of(plant, others, from, 3_000)
  var found = plan(ledger, tasks, ways_out.find(ledger, [], stayers_of(was, tasks, from)))
  model.expect_done(tasks, found.starts, found.outings)
  model.expect_safe(plant, others + found.outings)

  for edit outing in found.outings { outing.steps.retain(step => step.span.end > from) }
  expect_nobody_shut_in(empty, tasks, found)
}
