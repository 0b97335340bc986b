// Puts a revised booking together, from what's kept, the ways out and a plan for the new tasks.
import ./booking { Booking, Revision }
import ./effort { Effort }
import ./ledger { Ledger }
import ./minute { Minute }
import ./outing { Outing }
import ./planner { Plan }
import ./reorder
import ./task { Task }
import ./ways_out

// The revision takes effect as the ledger's window starts, and those with new tasks are out by
// `until`. The window has to last until then, and until `was` ends, and have only other bookings.
pub fn revise(take ledger: Ledger, was: Booking, tasks: [Task], until: Minute, by: Str) -> Booking {
  from = ledger.window.start
  under_way = was.plan.outings.filter(outing => outing.span().start < from < outing.span().end)
  leavers = under_way.filter(outing => not goes_on(outing, tasks, from))
  var leaving =
    ways_out.find(ledger, leavers, under_way.filter(outing => goes_on(outing, tasks, from)))
  var inside = leaving.split_off(leavers.size)

  var revised = Booking {
    ..was,
    tasks: kept_tasks(was, from),
    plan: Plan {
      starts: was.plan.starts.filter(start => start < from),
      outings: was.plan.outings.filter(outing => outing.span().end <= from) + leaving,
    },
    suggestion: none,
    revisions: was.revisions + [Revision { from, by }],
  }

  if not tasks.is_empty() {
    for outing in leaving { ledger.reserve(outing) }
    ledger.close_at(until)
    var effort = Effort.for_plan()
    plan = planner.plan_within(edit effort, ledger, tasks, inside) catch planner.Unplannable(e) {
      // A stored detour is no reason to refuse, so whoever can't get off theirs goes out by it.
      strays = inside.filter(outing => is_on_stored_detour(ledger, outing, under_way))
      if strays.is_empty() { fail e }
      for outing in strays { ledger.reserve(outing) }
      revised.plan.outings += strays
      inside.retain(outing => not strays.has(outing))
      planner.plan_within(edit effort, ledger, tasks, inside)
    }

    revised.suggestion = reorder.suggest(ledger, tasks, plan.changes(), inside)
    revised.tasks.extend(tasks)
    revised.plan.starts += plan.starts
    revised.plan.outings += plan.outings
  }

  revised.plan.outings.sort_by(outing => (outing.person[..], outing.span().start))
  revised
}

// Whether this way out is a detour, for someone whose stored outing was about to have one too.
fn is_on_stored_detour(ledger: Ledger, way_out: Outing, stored: [Outing]) -> Bool {
  ledger.has_detour_after_kept_steps(way_out)
    and stored.any(
      outing => outing.person == way_out.person and ledger.has_detour_after_kept_steps(outing)
    )
}

// Someone whose kept steps take them outside sets out afresh, like a newcomer.
fn goes_on(outing: Outing, tasks: [Task], from: Minute) -> Bool {
  tasks.any(task => task.has(outing.person)) and not outing.cut_at(from).is_finished()
}

// The tasks that start before this minute, which end then at the latest.
pub fn kept_tasks(was: Booking, from: Minute) -> List<Task> {
  var kept = List<Task>()
  for at, task in was.tasks {
    start = was.plan.starts[at]
    if start < from {
      kept.push(Task { ..task, minutes: min(task.minutes, from - start) })
    }
  }

  kept
}
