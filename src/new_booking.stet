// Turns what a supervisor sends into a planned booking, or a refusal that names the field at fault.
import json { Json }
import ./booking { Booking, longest_booking }
import ./minute { Span, rounded_down, rounded_up }
import ./name { Label }
import ./new_tasks { NewTask, most_tasks }
import ./planner
import ./plant { invalid }
import ./refusals { or_refuse }
import ./reorder
import ./reservations { ledger_for }
import ./state { State }

const furthest_ahead = 366 * 24h

pub type NewTasks = List<NewTask> where 1 <= it.size <= most_tasks

// Nobody goes in before `from`, and everyone is out by `until`.
pub data NewBooking { title: Label?, from: Moment, until: Moment?, tasks: NewTasks }
pub NewBooking is Json

// What the booking with the id `replaced` has reserved counts as free.
pub fn NewBooking.plan(self, state: State, replaced: Str?, booked_by: Str, now: Moment) -> Booking {
  window = @window(now)
  tasks = new_tasks.resolve(@tasks, state)
  ledger = ledger_for(state, window, except: replaced)
  plan = or_refuse(() => planner.plan(ledger, tasks))
  suggestion = reorder.suggest(ledger, tasks, plan.changes())
  Booking { title: @title, booked_by, tasks, plan, suggestion, garments: state.plant.garments }
}

// The whole minutes that the booking may use.
fn NewBooking.window(self, now: Moment) -> Span {
  if @from > now + furthest_ahead { fail invalid("from", "is over a year away") }
  from = rounded_up(@from)
  end = @until.map(until => rounded_down(until)) else from + longest_booking
  if not from < end <= from + longest_booking {
    fail invalid("until", "must be after from, by at most 24 hours")
  }

  start = max(from, rounded_up(now))
  if start >= end {
    fail invalid(if @until is none { "from" } else { "until" }, "has passed")
  }

  Span { start, end }
}
