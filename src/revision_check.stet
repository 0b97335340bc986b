// Checks a revised booking against what it was. This shares no code with the reviser, so that a
// mistake there is caught here.
import ./booking { Booking }
import ./minute { Minute, rounded_up }
import ./outing { Activity, Member, Outing }
import ./name { Name }
import ./plant { Grade }
import ./task { Task }

// Whether `revised` is `was` with one more revision, which may be made now.
pub fn is_revision(was: Booking, revised: Booking, now: Moment) -> Bool {
  // It takes effect no sooner than now, and keeps rules 9 and 10 of NOTES.md.
  claim if result {
    revised.revisions.last() is some(last)
      and last.from * 60_000_000 >= now.micros()
      and has_same_past(was, revised, last.from)
      and keeps_nobody_longer(was, revised, last.from)
  }

  last = revised.revisions.last() else return false
  from = last.from
  revised.revisions == was.revisions + [last]
    and (revised.title, revised.booked_by) == (was.title, was.booked_by)
    and from >= rounded_up(now)
    and was.span().start < from < was.span().end
    and traces(revised, from) == traces(was, from)
    and keeps_tasks(was, revised, from)
    and lets_leavers_out(was, revised, from)
}

// What an itinerary says of one minute.
data Sighting { member: Member, place: Name, activity: Activity, clothing: Grade }

spec fn shows(booking: Booking, seen: Sighting, minute: Minute) -> Bool {
  any outing in booking.plan.outings {
    any step in outing.steps {
      step.span.start <= minute < step.span.end
        and outing.person == seen.member.person
        and outing.cart == seen.member.cart
        and step.place == seen.place
        and step.activity == seen.activity
        and step.clothing == seen.clothing
    }
  }
}

// Before `from`, nothing is taken out of anyone's itinerary, and nothing is put in.
spec fn has_same_past(was: Booking, revised: Booking, from: Minute) -> Bool {
  every seen: Sighting, minute: Minute {
    if minute < from { shows(revised, seen, minute) == shows(was, seen, minute) }
  }
}

data Trace { seen: Sighting, start: Minute, end: Minute }

// Each step that starts before `from`, as far as then.
fn traces(booking: Booking, from: Minute) -> List<Trace> {
  claim every seen: Sighting, minute: Minute {
    if minute < from {
      shows(booking, seen, minute)
        == any trace in result { trace.seen == seen and trace.start <= minute < trace.end }
    }
  }

  var found = List<Trace>()
  for outing in booking.plan.outings {
    for step in outing.steps {
      if step.span.start >= from { continue }
      seen = Sighting {
        member: outing.member(),
        place: step.place,
        activity: step.activity,
        clothing: step.clothing,
      }

      found.push(Trace { seen, start: step.span.start, end: min(step.span.end, from) })
    }
  }

  found.sort_by(trace => (trace.seen.member.person[..], trace.start))
  found
}

// Whether the tasks that start before `from` are the same, and each ends then at the latest.
fn keeps_tasks(was: Booking, revised: Booking, from: Minute) -> Bool {
  kept = tasks_begun(was, from).map(((start, task)) => {
    (start, Task { ..task, minutes: min(task.minutes, from - start) })
  })

  tasks_begun(revised, from) == kept
}

fn tasks_begun(booking: Booking, from: Minute) -> List<(Minute, Task)> {
  var begun = List<(Minute, Task)>()
  for at, task in booking.tasks {
    if booking.plan.starts.get(at) is some(start) and start < from { begun.push((start, task)) }
  }

  begun
}

// Someone with no new task is only still inside on an outing that had begun, and it ends no later.
spec fn keeps_nobody_longer(was: Booking, revised: Booking, from: Minute) -> Bool {
  every outing in revised.plan.outings {
    is_working = any at, task in revised.tasks {
      revised.plan.starts.get(at) is some(start)
        and start >= from
        and any member in task.team { member.person == outing.person }
    }

    is_working or outing.span().end <= from or any before in was.plan.outings {
      before.person == outing.person
        and before.span().start < from
        and outing.span().end <= before.span().end
    }
  }
}

fn lets_leavers_out(was: Booking, revised: Booking, from: Minute) -> Bool {
  claim if result { keeps_nobody_longer(was, revised, from) }

  revised.plan.outings.all(outing => {
    outing.span().end <= from
      or has_new_task(revised, outing.person, from)
      or was.plan.outings.any(before => outlasts(before, outing, from))
  })
}

fn has_new_task(booking: Booking, person: Str, from: Minute) -> Bool {
  any at in 0..booking.tasks.size {
    booking.plan.starts.get(at) is some(start) and start >= from and booking.tasks[at].has(person)
  }
}

fn outlasts(before: Outing, outing: Outing, from: Minute) -> Bool {
  before.person == outing.person
    and before.span().start < from
    and before.span().end >= outing.span().end
}
