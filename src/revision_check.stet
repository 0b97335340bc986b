// Checks a revised booking against what it was. This shares no code with the reviser, so that a
// mistake there is caught here.
import ./booking { Booking }
import ./crowd_check { has_same_crowd, is_during }
import ./minute { Minute, Span, rounded_up }
import ./outing { Activity, Member, Outing, Step }
import ./name { Name }
import ./plant { Grade }
import ./task { Task }

// Whether `revised` is `was` with one more revision, which may be made now.
pub fn is_revision(was: Booking, revised: Booking, now: Moment) -> Bool {
  claim if result { is_fair(was, revised, now) }
  claim if result {
    every outing in revised.plan.outings {
      outing.span().end > revised.planned_from() or was.plan.outings.has(outing)
    }
  }

  last = revised.revisions.last() else return false
  from = last.from
  revised.revisions == was.revisions + [last]
    and (revised.title, revised.booked_by) == (was.title, was.booked_by)
    and from >= rounded_up(now)
    and was.span().start < from < was.span().end
    and past_of(revised.plan.outings, from) == past_of(was.plan.outings, from)
    and keeps_what_is_over(was, revised, from)
    and keeps_tasks(was, revised, from)
    and lets_leavers_out(was, revised, from)
}

// The newest revision takes effect no sooner than now, and keeps rules 9 and 10 of NOTES.md.
pub spec fn is_fair(was: Booking, revised: Booking, now: Moment) -> Bool {
  revised.revisions.last() is some(last)
    and last.from * 60_000_000 >= now.micros()
    and has_same_past(was.plan.outings, revised.plan.outings, last.from)
    and keeps_nobody_longer(was, revised, last.from)
}

// What an itinerary says of one minute.
data Sighting { member: Member, place: Name, activity: Activity, clothing: Grade }

spec fn shows(outings: [Outing], seen: Sighting, minute: Minute) -> Bool {
  any outing in outings {
    outing.person == seen.member.person
      and outing.cart == seen.member.cart
      and outing.carries == seen.member.carries
      and has_step(outing.steps, seen, minute)
  }
}

spec fn has_step(steps: [Step], seen: Sighting, minute: Minute) -> Bool {
  any step in steps {
    is_during(step, minute)
      and step.place == seen.place
      and step.activity == seen.activity
      and step.clothing == seen.clothing
  }
}

// Before `from`, nothing is taken out of anyone's itinerary, and nothing is put in.
spec fn has_same_past(was: [Outing], revised: [Outing], from: Minute) -> Bool {
  every minute: Minute {
    if minute < from {
      has_same_crowd(was, revised, minute)
        and every seen: Sighting { shows(revised, seen, minute) == shows(was, seen, minute) }
    }
  }
}

// The outings as far as `from`, in an order that doesn't depend on the booking's.
fn past_of(outings: [Outing], from: Minute) -> List<Outing> {
  claim has_same_past(outings, result, from)

  var past = List<Outing>()
  for done, outing in outings {
    invariant has_same_past(outings[..done], past, from)

    begun = part_before(outing, from)
    proof same_past_adds_up(outings[..done], past, [outing], begun, from)
    prove outings[..done + 1] == outings[..done] + [outing]
    past += begun
  }

  past.sorted_by(outing => (outing.person[..], outing.span().start))
}

proof fn same_past_adds_up(
  a: [Outing],
  b: [Outing],
  more_a: [Outing],
  more_b: [Outing],
  from: Minute,
) {
  require has_same_past(a, b, from), has_same_past(more_a, more_b, from)
  claim has_same_past(a + more_a, b + more_b, from)
}

// The list is empty if the outing hasn't begun.
fn part_before(outing: Outing, from: Minute) -> List<Outing> {
  claim has_same_past([outing], result, from)

  steps = steps_before(outing.steps, from)
  if steps.is_empty() { [] } else { [Outing { ..outing, steps }] }
}

fn steps_before(steps: [Step], from: Minute) -> List<Step> {
  claim has_same_steps(steps, result, from)

  var before = List<Step>()
  for done, step in steps {
    invariant has_same_steps(steps[..done], before, from)

    if step.span.start >= from { continue }
    before.push(Step {
      ..step,
      span: Span { start: step.span.start, end: min(step.span.end, from) },
    })
  }

  before
}

// What `has_same_past` comes to for one person.
spec fn has_same_steps(a: [Step], b: [Step], from: Minute) -> Bool {
  every minute: Minute {
    if minute < from {
      a.count(step => is_during(step, minute)) == b.count(step => is_during(step, minute))
        and (every place: Text {
          a.count(step => step.place == place and is_during(step, minute))
            == b.count(step => step.place == place and is_during(step, minute))
        })
        and every seen: Sighting { has_step(a, seen, minute) == has_step(b, seen, minute) }
    }
  }
}

// Whether each outing that's over by `from` is one that the booking had.
fn keeps_what_is_over(was: Booking, revised: Booking, from: Minute) -> Bool {
  claim if result {
    every outing in revised.plan.outings {
      outing.span().end > from or was.plan.outings.has(outing)
    }
  }

  known = Set.of(was.plan.outings)
  revised.plan.outings.all(outing => outing.span().end > from or known.has(outing))
}

// Whether the tasks that start before `from` are the same, and each ends then at the latest.
fn keeps_tasks(was: Booking, revised: Booking, from: Minute) -> Bool {
  kept = tasks_begun(was, from).map(((start, task)) => {
    (start, Task { ..task, minutes: min(task.minutes, from - start) })
  })

  tasks_begun(revised, from) == kept
}

fn tasks_begun(booking: Booking, from: Minute) -> List<(Minute, Task)> {
  var begun = List<(Minute, Task)>()
  for at, task in booking.tasks {
    if booking.plan.starts.get(at) is some(start) and start < from { begun.push((start, task)) }
  }

  begun
}

// Someone with no new task is only still inside on an outing that had begun, and it ends no later.
spec fn keeps_nobody_longer(was: Booking, revised: Booking, from: Minute) -> Bool {
  every outing in revised.plan.outings {
    is_working = any at, task in revised.tasks {
      revised.plan.starts.get(at) is some(start)
        and start >= from
        and any member in task.team { member.person == outing.person }
    }

    is_working or outing.span().end <= from or any before in was.plan.outings {
      before.person == outing.person
        and before.span().start < from
        and outing.span().end <= before.span().end
    }
  }
}

fn lets_leavers_out(was: Booking, revised: Booking, from: Minute) -> Bool {
  claim if result { keeps_nobody_longer(was, revised, from) }

  revised.plan.outings.all(outing => {
    outing.span().end <= from
      or has_new_task(revised, outing.person, from)
      or was.plan.outings.any(before => outlasts(before, outing, from))
  })
}

fn has_new_task(booking: Booking, person: Str, from: Minute) -> Bool {
  any at in 0..booking.tasks.size {
    booking.plan.starts.get(at) is some(start) and start >= from and booking.tasks[at].has(person)
  }
}

fn outlasts(before: Outing, outing: Outing, from: Minute) -> Bool {
  before.person == outing.person
    and before.span().start < from
    and before.span().end >= outing.span().end
}
