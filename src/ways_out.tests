import random { Rng }
import ./minute { Span }
import ./model
import ./name { Name }
import ./planner
import ./plant { Door, Grade, Plant, Room }
import ./safety
import ./samples { describe, ledger_of, outing_of, sample_plant, task_for }

test "work stops, and a walk is finished, as is a turn with the step after it" {
  (from, last_kept, out) = each(
    (1, "lobby walk 0-1", 2),
    (2, "hall walk 5-6", 9),
    (5, "hall walk 5-6", 9),
    (13, "assembly walk 12-13", 18),
    (20, `assembly work("fit") 13-20`, 25),
    (47, "lobby walk 46-47", 48),
  )

  expect describe(outing_of("ana").cut_at(from).steps).ends_with(last_kept)
  expect find(ledger_of(sample_plant(), start: from), [outing_of("ana")], [])[0].span().end == out
}

// When each person is out, in order of their names.
fn ends(outings: [Outing]) -> List<Minute> {
  outings.sorted_by(outing => outing.person[..]).map(outing => outing.span().end)
}

// Ana and Beto were going to be out at 34 and 35.
test "someone with no new task goes first, even by a turn that another was going to take" {
  plan = planner.plan(ledger_of(sample_plant()), [task_for(["ana", "beto"], "fit", "assembly")])
  expect ends(plan.outings) == [34, 35]
  found = find(ledger_of(sample_plant(), start: 29), [plan.outings[1]], [plan.outings[0]])
  expect ends(found) == [35, 34]
}

test "the way out is the fastest, even if it takes a change, but not through a cleaner room" {
  var plant = samples.with_hatch(sample_plant(), 1)
  plant.airlocks["gowning"].pass_minutes = 15
  (room, planned, called_off) = each((Name("assembly"), 42, 26), (Name("hall"), 33, 32))
  plan = planner.plan(ledger_of(plant), [task_for(["ana"], "sweep", room)])
  expect ends(plan.outings) == [planned]
  expect ends(find(ledger_of(plant, start: 15), plan.outings, [])) == [called_off]
}

// The only way out is through three rooms for one, with one-way doors.
test "someone doesn't go first if that leaves another with nowhere to be" {
  rooms = Map.of([("first", 1), ("second", 1), ("third", 10)], ((name, walk_minutes)) => {
    (Name(name), Room { grade: :unclassified, capacity: 1, walk_minutes })
  })

  doors = [
    ("outside", "first"),
    ("first", "second"),
    ("second", "third"),
    ("third", "outside"),
  ].map(((from, to)) => Door { from, to, one_way: true })

  plant = Plant { rooms, doors }
  tasks = [
    task_for(["caro"], "mop", "third", 30),
    task_for(["beto"], "soak", "second", 80),
    task_for(["ana"], "soak-more", "first", 80),
  ]

  outings = planner.plan(ledger_of(plant), tasks).outings
  expect ends(outings) == [104, 94, 43]

  // Caro's booking goes on, and she leaves "third" at 42.
  found = find(ledger_of(plant, [outings[0]], start: 20), [outings[2]], [outings[1]])
  expect ends(found) == [63, 53]
}

test "in any small plant, everyone gets out safely, and as soon as there's a way" (seed: u64) {
  var rng = random.new(seed)
  plant = model.random_plant(edit rng)
  expect_everyone_out(edit rng, plant, bookings: 3)
}

test "the same goes if it's so crowded that people are boxed in" (seed: u64) {
  var rng = random.new(seed)
  var plant = model.random_plant(edit rng)
  for name in plant.rooms.keys() { plant.rooms[name].capacity = 1 }
  expect_everyone_out(edit rng, plant, bookings: 12)
}

fn expect_everyone_out(edit rng: Rng, plant: Plant, bookings: Int) {
  var others = List<Outing>(), ours = List<Outing>()
  for turn in 0..bookings {
    count = 1 + rng.below(6)
    tasks = model.random_tasks(edit rng, plant, count)
    planned = planner.plan(ledger_of(plant, others + ours, end: 3_000), tasks).outings
    if turn == 1 { ours = planned } else { others += planned }
  }

  for _ in 0..10 {
    chosen = ours[rng.below(ours.size)].span()
    from = chosen.start + 1 + rng.below(chosen.minutes() - 1)
    inside = ours.filter(outing => outing.span().start < from < outing.span().end)
    split = rng.below(inside.size + 1)
    found = find(ledger_of(plant, others, from, 3_000), inside[split..], inside[..split])
    expect found.size == inside.size
    model.expect_safe(plant, others + found, from)
    expect safety.find_hazard(plant, others + found, Span { start: from, end: 3_000 }) is none

    for was in inside[split..] {
      outing = found.first_where(each => each.person == was.person) else panic("they're found")
      model.expect_called_off(was, outing, from)
      rest = ledger_of(plant, others + found.filter(each => each != outing), from, 3_000)
      kept = was.cut_at(from)
      grades = outing.steps[kept.steps.size..].map(step => step.clothing)
      cleanest = grades.max_by(grade => Int(grade)) else Grade.unclassified
      expect fastest_way(rest, kept, outing.span().end - 1, :up_to(cleanest)) is none

      // A cleaner room is only for someone who couldn't be out in time without it.
      if model.enters_needless_room(plant, outing, from) {
        expect fastest_way(rest, kept, was.span().end, :up_to(Grade.all[Int(cleanest) - 1])) is none
      }
    }
  }
}
