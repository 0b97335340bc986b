import random
import ./model
import ./samples { bin, carrying, ledger_of, sample_plant, stayers_of, task_for, task_with_cart }
import ./ways_out

fn suggestion_for(tasks: [Task]) -> Suggestion? {
  ledger = ledger_of(sample_plant())
  suggest(ledger, tasks, planner.plan(ledger, tasks).changes())
}

fn by_ana(name: Name, room: Name) -> Task { task_for(["ana"], name, room, 5) }

test "doing the cleanest tasks together saves a change, unless a task has to come between them" {
  (fit, pack, probe) =
    (by_ana("fit", "assembly"), by_ana("pack", "packing"), by_ana("probe", "testing"))
  expect suggestion_for([fit, pack, probe])
    == Suggestion { order: ["fit", "probe", "pack"], changes_saved: 1 }
  expect suggestion_for([fit, probe, pack]) is none and suggestion_for([fit]) is none

  then_probe = Task { ..probe, after: ["pack"] }
  expect suggestion_for([fit, pack, then_probe])?.order == ["pack", "fit", "probe"]
  expect suggestion_for([fit, Task { ..pack, after: ["fit"] }, then_probe]) is none
}

test "doing a cart's tasks together saves going out for it twice" {
  expect suggestion_for([
    task_with_cart("ana", bin, "clear", "hall"),
    by_ana("pack", "packing"),
    task_with_cart("ana", bin, "empty", "packing"),
  ]) == Suggestion { order: ["clear", "empty", "pack"], changes_saved: 1 }
}

test "a long list that goes in and out is gathered by grade" {
  tasks = List.filled_by(12, i => by_ana("task-{i}", if i % 2 == 0 { "assembly" } else { "lobby" }))
  expect suggestion_for(tasks)?.changes_saved == 10
}

test "a long list is gathered by what's carried" {
  loads: List<Load?> = [:clean, :waste, none]
  tasks = List.filled_by(9, i => carrying(loads[i % 3], by_ana("task-{i}", "hall")))
  expect suggestion_for(tasks)?.changes_saved == 6
}

test "someone who's inside saves a change by first doing the task for what they have in hand" {
  ledger = ledger_of(sample_plant(), start: 8)
  was = planner.plan(ledger_of(sample_plant()), [carrying(:waste, by_ana("clear", "hall"))])
  inside = ways_out.find(ledger, [], was.outings)
  others = List.filled_by(6, i => by_ana("task-{i}", "hall"))
  tasks = others + [carrying(:waste, by_ana("more", "hall"))]
  found = suggest(ledger, tasks, planner.plan(ledger, tasks, inside).changes(), inside)
  expect found?.order.first() == "more" and found?.changes_saved == 1
}

test "someone who's in a clean room saves a change by doing its task first" {
  ledger = ledger_of(sample_plant(), start: 15)
  was = planner.plan(ledger_of(sample_plant()), [by_ana("fit", "assembly")])
  inside = ways_out.find(ledger, [], was.outings)
  tasks = [by_ana("pack", "packing"), Task { ..by_ana("probe", "testing"), after: ["fit"] }]
  expect suggest(ledger, tasks, planner.plan(ledger, tasks, inside).changes(), inside)
    == Suggestion { order: ["probe", "pack"], changes_saved: 1 }
}

// Returns none if the order breaks an `after`, or doesn't fit.
fn changes_in_order(ledger: Ledger, inside: [Outing], tasks: [Task]) -> Int? {
  for at, task in tasks {
    if not task.after.all(name => tasks[..at].any(earlier => earlier.name == name)) { return none }
  }

  planner.plan(ledger, tasks, inside).changes() catch planner.Unplannable(_) { none }
}

// Tries every way to add the rest to `done`.
fn fewest_in_any_order(ledger: Ledger, inside: [Outing], done: [Task], rest: [Task]) -> Int? {
  if rest.is_empty() { return changes_in_order(ledger, inside, done) }
  rest
    .filter_map(
      next => fewest_in_any_order(ledger, inside, done + [next], rest.filter(task => task != next))
    )
    .min()
}

fn expect_best_suggestion(ledger: Ledger, inside: [Outing], tasks: [Task]) {
  given = changes_in_order(ledger, inside, tasks) else return
  suggestion = suggest(ledger, tasks, given, inside)
  fewest = given - (suggestion?.changes_saved else 0)
  if tasks.size <= 4 {
    expect fewest_in_any_order(ledger, inside, [], tasks) == fewest
  }

  if suggestion is some(found) {
    expect found.order.sorted() == tasks.map(task => task.name) and fewest < given
    reordered = found.order.flat_map(name => tasks.filter(task => task.name == name))
    expect changes_in_order(ledger, inside, reordered) == fewest
  }
}

test "a suggestion saves what it says, and for up to four tasks no order saves more" (seed: u64) {
  var rng = random.new(seed)
  plant = model.random_plant(edit rng)
  count = 2 + rng.below(7)
  expect_best_suggestion(ledger_of(plant), [], model.random_tasks(edit rng, plant, count))
}

test "the same goes for a revision, with some people inside" (seed: u64) {
  var rng = random.new(seed)
  plant = model.random_plant(edit rng)
  was = planner.plan(ledger_of(plant, end: 1_000), model.random_tasks(edit rng, plant, 3))
  (from, count) = (was.starts[0] + rng.below(3), 2 + rng.below(5))
  tasks = model.random_tasks(edit rng, plant, count)
  ledger = ledger_of(plant, start: from, end: 1_000)
  expect_best_suggestion(ledger, ways_out.find(ledger, [], stayers_of(was, tasks, from)), tasks)
}
