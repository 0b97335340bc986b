import json
import random
import ./model
import ./name { Name }
import ./plant { Airlock, Plant }
import ./revision_check
import ./safety
import ./samples { booking_of, ledger_of, sample_plant, task_for }

// Ana would be out at 18, and Beto needs until 13 for his task.
test "`until` binds only those with new tasks" {
  was = booking_of(ledger_of(sample_plant()), [task_for(["ana"], "fit", "assembly")])
  (ledger, sweep) = (ledger_of(sample_plant(), start: 10), task_for(["beto"], "sweep", "lobby", 1))
  expect revise(ledger, was, [sweep], 13, "marco").span().end == 18
  expect revise(ledger, was, [sweep], 12, "marco") fails planner.Unplannable { task: 0, .. }
}

// At minute 6 Ana is in "packing", on her way to "assembly". Beto is about to fill the one, and
// Caro has filled the lobby behind him. Returns the ledger from then on, and Ana's booking.
fn boxed_in() -> (Ledger, Booking) {
  var plant = json.decode<Plant>(samples.corridor_json)
  for room in ["lobby", "packing"] { plant.rooms[room].capacity = 1 }
  was = booking_of(ledger_of(plant), [task_for(["ana"], "fit", "assembly", 100)])
  others = planner.plan(ledger_of(plant, was.plan.outings), [
    task_for(["beto"], "pack", "packing", 30),
    Task { ..task_for(["caro"], "sweep", "lobby", 30), not_before: 6 },
  ])

  (ledger_of(plant, others.outings, start: 6), was)
}

test "someone who's called off with nowhere else to be goes into a cleaner room" {
  (ledger, was) = boxed_in()
  outing = revise(ledger, was, [], 300, "marco").plan.outings[0]
  expect outing.steps.any(step => step.place == "assembly") and outing.span().end == 44
}

test "with a new task they don't, unless it's there or their stored outing had that detour" {
  (ledger, was) = boxed_in()
  dust = task_for(["ana"], "dust", "lobby")
  expect revise(ledger, was, [dust], 300, "marco") fails planner.Unplannable {
    reason: :no_time,
    ..,
  }

  expect revise(ledger, was, [Task { ..dust, room: "assembly" }], 300, "marco").plan.starts == [14]

  called_off = revise(ledger, was, [], 300, "marco")
  expect revise(ledger, called_off, [dust], 300, "marco").plan.starts == [45]
}

// With days to spare, there's always a plan, since everyone can go out and start again.
test "in any small plant, revision after revision keeps every rule" (seed: u64) {
  var rng = random.new(seed), others = List<Outing>()
  plant = model.random_plant(edit rng)
  var booking = booking_of(ledger_of(plant, end: 4_000), model.random_tasks(edit rng, plant, 5))
  for round in 0..4 {
    span = booking.span()
    from = span.start + 1 + rng.below(span.minutes() - 1)
    around = ledger_of(plant, others + booking.plan.outings, max(from - 20, 0), 4_000)
    others += planner.plan(around, model.random_tasks(edit rng, plant, 2)).outings

    count = rng.below(5)
    tasks = model.revised_tasks(edit rng, plant, count, round, from)
    revised = revise(ledger_of(plant, others, from, 4_000), booking, tasks, 4_000, "marco")
    model.expect_revised(booking, revised, tasks, from)
    model.expect_no_needless_room(plant, tasks, revised.plan.outings, from)
    model.expect_safe(plant, others + revised.plan.outings)
    expect safety.find_hazard(plant, others + revised.plan.outings, revised.span()) is none
    expect safety.has_whole_teams(revised)
    expect revision_check.is_revision(booking, revised, Moment.from_seconds(from * 60))
    booking = revised
  }
}

// Ana and Beto leave by one turn, from 17 to 27. She's out at 29, when her next booking begins.
test "someone can come back for a task after a way out that only the old layout would give" {
  var plant = sample_plant()
  plant.airlocks["gowning"].pass_minutes = 10
  was = booking_of(ledger_of(plant), [task_for(["ana"], "mop", "hall", 11)])
  others = planner.plan(ledger_of(plant, was.plan.outings), [
    task_for(["beto"], "dust", "hall", 11),
    task_for(["ana"], "sweep", "lobby"),
  ]).outings

  ledger = ledger_of(sample_plant(), others, start: 17)
  revised = revise(ledger, was, [task_for(["ana"], "more", "hall")], 300, "marco")
  expect revised.plan.starts == [6, 47] and revised.plan.outings[0] == was.plan.outings[0]
}

test "in any small plant, a revision fits around what was booked while it was slower" (seed: u64) {
  var rng = random.new(seed), booked = List<Booking>()
  var plant = model.random_plant(edit rng)
  for _ in 0..4 {
    ledger = ledger_of(plant, booked.flat_map(each => each.plan.outings), end: 4_000)
    booked.push(booking_of(ledger, model.random_tasks(edit rng, plant, 3)))
  }

  for name in plant.rooms.keys() { plant.rooms[name].walk_minutes = 1 }
  for name in plant.airlocks.keys() {
    plant.airlocks[name] = Airlock { ..plant.airlocks[name], change_minutes: 1, pass_minutes: 1 }
  }

  was = booked.remove(rng.below(4))
  others = booked.flat_map(each => each.plan.outings)
  for round in 0..8 {
    (from, count) = (was.span().start + 1 + rng.below(was.span().minutes() - 1), rng.below(4))
    tasks = model.revised_tasks(edit rng, plant, count, round, from)
    revised = revise(ledger_of(plant, others, from, 4_000), was, tasks, 4_000, "marco")
    model.expect_revised(was, revised, tasks, from)
    expect safety.find_hazard(plant, others + revised.plan.outings, revised.span()) is none
  }
}

// Whether each of the named tasks starts as the revision takes effect.
fn are_prompt(revised: Booking, names: [Name]) -> List<Bool> {
  names.map(name => {
    at = revised.tasks.find_where(task => task.name == name) else panic("it was asked for")
    revised.plan.starts[at] == revised.planned_from()
  })
}

// Each room has a team, which mostly fills it, so they're in each other's ways out. Lists are
// compared from the front, so the task that's listed first counts most.
test "in any small plant, no other order lets more work carry on" (seed: u64) {
  var rng = random.new(seed), teams = List<Task>()
  plant = model.random_plant(edit rng)
  for n, room in plant.rooms.keys().reversed() {
    size = max(1, plant.rooms[room].capacity - rng.below(4) / 3)
    people = List<Text>.filled_by(size, i => "team-{n}-{i}")
    teams.push(task_for(people.map(person => person[..]), "task-{n}", room, 200 + rng.below(30)))
  }

  was = booking_of(ledger_of(plant, end: 2_000), teams)
  var tasks =
    teams.map(task => Task { ..task, name: "more-{task.name}", minutes: 1 + rng.below(150) })
  rng.shuffle(edit tasks)
  from = was.plan.starts[0] + 100
  (ledger, names) = (ledger_of(plant, start: from, end: 2_000), model.carrying_on(was, tasks, from))
  revised = revise(ledger, was, tasks, 2_000, "marco")
  model.expect_revised(was, revised, tasks, from)
  model.expect_safe(plant, revised.plan.outings)
  for _ in 0..6 {
    rng.shuffle(edit tasks)
    expect are_prompt(revised, names)
      >= are_prompt(revise(ledger, was, tasks, 2_000, "marco"), names)
  }
}

// Ana has the bin in the hall until minute 16.
test "work carries on even if an earlier task wants its cart, but not with another load" {
  clear = samples.task_with_cart("ana", samples.bin, "clear", "hall")
  was = booking_of(ledger_of(sample_plant()), [clear])
  (more, by_beto) =
    (Task { ..clear, name: "more" }, samples.task_with_cart("beto", samples.bin, "next", "hall"))
  ledger = ledger_of(sample_plant(), start: 16)
  expect revise(ledger, was, [by_beto, more], 300, "marco").plan.starts == [6, 35, 16]

  by_hand = samples.carrying(:waste, more)
  expect revise(ledger, was, [by_beto, by_hand], 300, "marco").plan.starts == [6, 25, 25]
}

// Ana's only way to "assembly" is through the hall, which the others fill.
test "work that could carry on makes way if `until` leaves no other time" {
  mop = task_for(["beto", "caro", "dani"], "mop", "hall", 60)
  was = booking_of(ledger_of(sample_plant()), [mop])
  tasks = [task_for(["ana"], "fit", "assembly", 100), Task { ..mop, name: "more", minutes: 50 }]
  ledger = ledger_of(sample_plant(), start: 30)
  expect revise(ledger, was, tasks, 300, "marco").plan.starts[2] == 30
  expect revise(ledger, was, tasks, 150, "marco").plan.starts[1] == 43
}

// "stock" keeps the lobby full for hours after "more". So "probe" has to start late whatever
// happens, and Dani waits inside for it.
test "work isn't stopped for someone who'd have to wait anyway" {
  var plant = sample_plant()
  plant.rooms["lobby"].capacity = 2
  sort = Task { ..task_for(["ana", "beto"], "sort", "lobby", 100), not_before: 30 }
  was = booking_of(ledger_of(plant), [task_for(["dani"], "fit", "assembly", 200), sort])
  tasks = [
    Task { ..sort, name: "more", minutes: 84 },
    Task { ..sort, name: "stock", minutes: 179 },
    task_for(["dani"], "probe", "testing", 131),
  ]

  revised = revise(ledger_of(plant, start: 40, end: 500), was, tasks, 500, "marco")
  expect revised.plan.starts[2] == 40
}

// Dani, who's called off, takes the turn that Ana would usually leave "assembly" by.
test "work isn't stopped to save a few minutes' wait after it" {
  var plant = sample_plant()
  plant.airlocks["inner"].pass_minutes = 10
  was = booking_of(ledger_of(plant), [task_for(["ana", "dani"], "fit", "assembly", 100)])
  tasks = [task_for(["ana"], "more", "assembly", 1), task_for(["ana"], "sweep", "lobby")]
  expect revise(ledger_of(plant, start: 40), was, tasks, 300, "marco").plan.starts[1] == 40
}
