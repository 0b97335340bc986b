import random
import ./model
import ./planner
import ./samples { ledger_of, stayers_of }
import ./task { Task }
import ./ways_out

// What it takes to plan a random booking, and then a revision of it.
fn effort_for(seed: u64) -> Int {
  var rng = random.new(seed), effort = Effort.for_plan()
  plant = model.random_plant(edit rng)
  tasks = model.random_tasks(edit rng, plant, 5)
  was = planner.plan_within(edit effort, ledger_of(plant, end: 1_000), tasks, [])
  from = was.starts[0] + 1
  more = model.revised_tasks(edit rng, plant, 3, 0, from) + [Task { ..tasks[0], name: "more" }]
  ledger = ledger_of(plant, start: from, end: 1_000)
  inside = ways_out.find(ledger, [], stayers_of(was, more, from))
  _ = planner.plan_within(edit effort, ledger, more, inside)
  effort.spent
}

// The counts decide which requests get `too_hard_to_plan`, and how far a suggestion is looked for.
// So change this total only when those answers are meant to change, or the random samples have.
test "planning takes the same effort from one release to the next" {
  expect List.filled_by(40, seed => effort_for(u64(seed))).sum() == 18_118_253
}
