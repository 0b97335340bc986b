// Lets work that's under way carry on through a revision, wherever its task is listed.
//
// Such tasks are pinned: they're placed before the others, and must start as the window does.
part of planner

// How often pinned tasks are placed again in another order.
const most_reorderings = 3

// Positions in the list of tasks.
type Positions = List<Int>

// Returns a plan in which as many tasks carry on as can, with those listed first preferred. That's
// `best`, the plan so far, unless pinning does better.
fn carry_on(
  edit effort: Effort,
  ledger: Ledger,
  tasks: [Task],
  inside: [Outing],
  take best: Plan?,
) -> Plan? {
  var pinning = Pinning { ledger, tasks, inside, best }
  wanted = pinning.all().filter(at => pinning.can_carry_on(at))
  if wanted.is_empty() or pinning.pin(edit effort, wanted) { return pinning.best }

  // It's much quicker to place just the pinned tasks, and the rest can nearly always wait for them.
  likely = most_allowed(wanted, pinned => {
    pinning.has_pinned(pinned) or pinning.order_for(edit effort, pinned) is not none
  })

  if likely.is_empty() or (likely != wanted and pinning.pin(edit effort, likely)) {
    return pinning.best
  }

  // Finding which of them is in the way takes a whole plan for each. That has a limit of its own,
  // so that it can't get a revision for hundreds of people refused.
  var allowance = Effort.for_improving()
  _ = most_allowed(wanted, pinned => pinning.pin(edit allowance, pinned)) catch e {
    if pinning.best is none { fail e }
  }

  effort.include(allowance)
  pinning.best
}

// Takes each position in turn, if it's allowed along with those taken so far.
fn most_allowed(wanted: [Int], are_allowed: fn([Int]) -> Bool fails TooHard) -> Positions {
  var taken = Positions()
  for at in wanted {
    taken.push(at)
    if not are_allowed(taken) { _ = taken.pop() }
  }

  taken
}

// The search for which tasks to pin: what `plan` was asked for, and the best plan so far.
type Pinning { ledger: read Ledger, tasks: [Task], inside: [Outing], best: Plan? }

fn Pinning.from(self) -> Minute { @ledger.window.start }
fn Pinning.all(self) -> Positions { List.filled_by(@tasks.size, at => at) }

// Whether the task's whole team is at work in its room, and nothing holds it back.
fn Pinning.can_carry_on(self, at: Int) -> Bool {
  task = @tasks[at]
  is_held_back = (task.not_before else @from()) > @from() or @tasks[..at].any(earlier => {
    task.after.has(earlier.name) or task.team.any(member => earlier.has(member.person))
  })

  not is_held_back and task.team.all(member => @inside.any(outing => {
    last_kept = outing.steps[outing.steps_kept(@from()) - 1]
    outing.member() == member and last_kept.place == task.room and last_kept.activity is :work(_)
  }))
}

fn Pinning.has_pinned(self, pinned: [Int]) -> Bool {
  @best is some(found) and pinned.all(at => found.starts[at] == @from())
}

// Returns an order of all the tasks that begins with the pinned ones, and lets those start at once.
fn Pinning.order_for(self, edit effort: Effort, pinned: [Int]) -> Positions? {
  // A way out can only block work that ends later, so the longest task goes first. One that still
  // doesn't fit is moved to the front, where nobody has taken the places that its team needs.
  var order = pinned.sorted_by(at => -@tasks[at].minutes) + @all().filter(at => not pinned.has(at))
  kept = @inside.map(outing => outing.cut_at(@from()))
  for _ in 0..=most_reorderings {
    tasks = order.map(at => @tasks[at])
    var placer = Placer(edit effort, copy @ledger, kept)
    placer.pin(edit effort, tasks, pinned.size) catch Unplannable(e) {
      if e.task == 0 { break }
      misfit = order.remove(e.task)
      order.insert(0, misfit)
      continue
    }

    return order
  }

  none
}

// When someone with no pinned task is given a way out. The earlier that is, the less likely they
// are to be trapped or shut in, and the more likely it is to stop a pinned task.
type WayOut = with_next_task | after_pinned | before_pinned

// Sees that the best plan has these tasks carry on, or else returns false and leaves it alone.
fn Pinning.pin(edit self, edit effort: Effort, pinned: [Int]) -> Bool {
  if @has_pinned(pinned) { return true }
  order = @order_for(edit effort, pinned) else return false
  others = @inside.filter(outing => not pinned.any(at => @tasks[at].has(outing.person)))
  var ways_out = Map.of(others, outing => (outing.person, WayOut.with_next_task))
  loop {
    found = @plan_in_order(edit effort, order, pinned.size, ways_out)
    let_down = others.filter(outing => {
      ways_out[outing.person] is not :before_pinned
        and (found.map(plan => @shuts_in(plan, outing)) else true)
    })

    if let_down.is_empty() {
      @best = found else return false
      return true
    }

    for outing in let_down {
      edit way_out = ways_out[outing.person]
      way_out = if way_out is :with_next_task { :after_pinned } else { :before_pinned }
    }
  }
}

// A wait that the best plan has too is no reason to stop anyone's work.
fn Pinning.shuts_in(self, plan: Plan, way_out: Outing) -> Bool {
  if not plan.holds_up(way_out, @from()) { return false }
  best = @best else return true
  plan.released_at(way_out.person, @from()) > best.released_at(way_out.person, @from())
}

fn Pinning.plan_in_order(
  self,
  edit effort: Effort,
  order: Positions,
  pinned: Size,
  ways_out: Map<Name, WayOut>,
) -> Plan? {
  tasks = order.map(at => @tasks[at])
  so_far = @inside.map(outing => {
    if ways_out.get(outing.person) == :before_pinned { outing } else { outing.cut_at(@from()) }
  })

  var placer = Placer(edit effort, copy @ledger, so_far)
  placer.pin(edit effort, tasks, pinned) catch Unplannable(_) { return none }
  for outing in @inside {
    if ways_out.get(outing.person) == :after_pinned {
      placer.try_to_finish(edit effort, outing.person)
    }
  }

  found = placer.complete(edit effort, tasks) catch Unplannable(_) { return none }
  var starts = List.filled(order.size, 0)
  for turn, at in order { starts[at] = found.starts[turn] }
  Plan { starts, outings: found.outings }
}

fn Placer.try_to_finish(edit self, edit effort: Effort, person: Str) {
  var outings = @schedule.withdraw(person)
  _ = @schedule.finish(edit effort, edit outings)
  @schedule.commit(edit effort, person, outings)
}
