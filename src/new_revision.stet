// Turns what a supervisor sends into a revised booking, or a refusal that names the field at fault.
import error
import json { Json }
import ./booking { Booking, longest_booking }
import ./minute { Span, rounded_down, rounded_up }
import ./new_tasks { NewTask, most_tasks }
import ./plant { invalid }
import ./refusals { clock_set_back, or_refuse }
import ./reservations { ledger_for }
import ./reviser
import ./state { State }

const most_tasks_in_all = 60

pub type RemainingTasks = List<NewTask> where it.size <= most_tasks

// `tasks` is all the work that's left from `from` on. Those who have any are out by `until`.
pub data NewRevision { from: Moment?, until: Moment?, tasks: RemainingTasks }
pub NewRevision is Json

pub fn NewRevision.plan(self, state: State, id: Str, by: Str, now: Moment) -> Booking {
  was = error.found(state.bookings.get(id))
  Span { start: from, end: until } = @window(was.span(), now)
  kept = reviser.kept_tasks(was, from)
  if kept.size + @tasks.size > most_tasks_in_all {
    fail invalid("tasks", "would make over 60, with those that are kept")
  }

  tasks = new_tasks.resolve(@tasks, state, kept)

  // The reviser relies on the old outings, which are still safe unless the clock was set back.
  if not state.accepts(id, was, from) { fail clock_set_back() }

  end = if tasks.is_empty() { was.span().end } else { max(was.span().end, until) }
  ledger = ledger_for(state, Span { start: from, end }, except: id)
  revised = or_refuse(() => reviser.revise(ledger, was, tasks, until, by))
  Booking { ..revised, garments: state.garments_to_revise(was) }
}

// The whole minutes that the new tasks may use, in a booking that has this span.
fn NewRevision.window(self, booked: Span, now: Moment) -> Span {
  start = rounded_up(max(@from else now, now))
  if not booked.start < start < booked.end {
    fail error.conflict("that booking isn't under way then", code: "not_under_way")
  }

  latest = booked.start + longest_booking
  end = @until.map(until => rounded_down(until)) else latest
  if not start < end <= latest {
    fail invalid("until", "must be after from, and within 24 hours of the booking's first step")
  }

  Span { start, end }
}
