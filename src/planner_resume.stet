// Plans a revision's tasks, some of whose people are already inside.
part of planner

// Someone who goes on to a task may never use their way out, and reserving it would hold up others
// for nothing. So this first tries with none reserved, and finds each as its person's task comes
// up. That can leave someone trapped or shut in by an earlier task, and then they're all reserved.
fn resume(edit effort: Effort, take ledger: Ledger, tasks: [Task], inside: [Outing]) -> Plan {
  from = ledger.window.start
  unfinished = inside.map(outing => outing.cut_at(from))
  direct = place_all(edit effort, copy ledger, tasks, unfinished) catch Unplannable(_) {
    return place_all(edit effort, ledger, tasks, inside)
  }

  if not inside.any(outing => direct.holds_up(outing, from)) { return direct }

  // The work before the wait can't be put off, so it's no reason to refuse.
  place_all(edit effort, ledger, tasks, inside) catch Unplannable(_) { direct }
}
