// Puts a revised booking together, from what's kept, the ways out and a plan for the new tasks.
import ./booking { Booking, Revision }
import ./ledger { Ledger }
import ./minute { Minute }
import ./outing { Outing }
import ./planner { Plan }
import ./reorder
import ./task { Task }
import ./ways_out

// The revision takes effect as the ledger's window starts, and those with new tasks are out by
// `until`. The window has to last until then, and until `was` ends, and have only other bookings.
pub fn revise(take ledger: Ledger, was: Booking, tasks: [Task], until: Minute, by: Str) -> Booking {
  from = ledger.window.start
  under_way = was.plan.outings.filter(outing => outing.span().start < from < outing.span().end)
  leavers = under_way.filter(outing => not goes_on(outing, tasks, from))
  var leaving =
    ways_out.find(ledger, leavers, under_way.filter(outing => goes_on(outing, tasks, from)))
  var inside = leaving.split_off(leavers.size)

  var revised = Booking {
    ..was,
    tasks: kept_tasks(was, from),
    plan: Plan {
      starts: was.plan.starts.filter(start => start < from),
      outings: was.plan.outings.filter(outing => outing.span().end <= from) + leaving,
    },
    suggestion: none,
    revisions: was.revisions + [Revision { from, by }],
  }

  if not tasks.is_empty() {
    for outing in leaving { ledger.reserve(outing) }
    ledger.close_at(until)
    (plan, sent_out) = planner.plan_revision(edit ledger, tasks, edit inside, stored: under_way)
    revised.suggestion = reorder.suggest(ledger, tasks, plan.changes(), inside)
    revised.tasks.extend(tasks)
    revised.plan.starts += plan.starts
    revised.plan.outings += sent_out + plan.outings
  }

  revised.plan.outings.sort_by(outing => (outing.person[..], outing.span().start))
  revised
}

// Someone whose kept steps take them outside sets out afresh, like a newcomer.
fn goes_on(outing: Outing, tasks: [Task], from: Minute) -> Bool {
  tasks.any(task => task.has(outing.person)) and not outing.cut_at(from).is_finished()
}

// The tasks that start before this minute, which end then at the latest.
pub fn kept_tasks(was: Booking, from: Minute) -> List<Task> {
  var kept = List<Task>()
  for at, task in was.tasks {
    start = was.plan.starts[at]
    if start < from {
      kept.push(Task { ..task, minutes: min(task.minutes, from - start) })
    }
  }

  kept
}
