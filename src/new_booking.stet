// Turns what a supervisor sends into a planned booking, or a refusal that names the field at fault.
import error
import json { Json }
import ./booking { Booking, longest_booking }
import ./cart { Cart, Load }
import ./effort { TooHard }
import ./floor { Floor }
import ./ledger { Ledger }
import ./minute { Span, rounded_down, rounded_up }
import ./name { Label, Name }
import ./outing { Member }
import ./planner { Unplannable }
import ./plant { invalid }
import ./reorder
import ./state { State }
import ./task { Task, TaskMinutes }

const furthest_ahead = 366 * 24h
pub const most_tasks = 30

pub type TaskNames = List<Name> where it.size <= most_tasks

pub data NewMember { person: Name, cart: Name?, carries: Load? }
pub type NewTeam = List<NewMember> where 1 <= it.size <= 20

pub data NewTask {
  name: Name,
  room: Name,
  minutes: TaskMinutes,
  team: NewTeam,
  not_before: Moment?,
  after: TaskNames = [],
}

pub type NewTasks = List<NewTask> where 1 <= it.size <= most_tasks

// Nobody goes in before `from`, and everyone is out by `until`.
pub data NewBooking { title: Label?, from: Moment, until: Moment?, tasks: NewTasks }
pub NewBooking is Json

// What the booking with the id `replaced` has reserved counts as free.
pub fn NewBooking.plan(self, state: State, replaced: Str?, booked_by: Str, now: Moment) -> Booking {
  window = @window(now)
  tasks = resolve(@tasks, state)
  ledger = ledger_for(state, window, except: replaced)
  plan = or_refuse(() => planner.plan(ledger, tasks))
  suggestion = reorder.suggest(ledger, tasks, plan.changes())
  Booking { title: @title, booked_by, tasks, plan, suggestion, garments: state.plant.garments }
}

// What the stored bookings have reserved, apart from the one whose id is `except`.
pub fn ledger_for(state: State, window: Span, except: Str?) -> Ledger {
  var ledger = Ledger(Floor(state.plant), window)
  for outing in state.outings_during(window, except) {
    if not ledger.can_reserve(outing) { fail clock_set_back() }
    ledger.reserve(outing)
  }

  ledger
}

// The whole minutes that the booking may use.
fn NewBooking.window(self, now: Moment) -> Span {
  if @from > now + furthest_ahead { fail invalid("from", "is over a year away") }
  from = rounded_up(@from)
  end = @until.map(until => rounded_down(until)) else from + longest_booking
  if not from < end <= from + longest_booking {
    fail invalid("until", "must be after from, by at most 24 hours")
  }

  start = max(from, rounded_up(now))
  if start >= end {
    fail invalid(if @until is none { "from" } else { "until" }, "has passed")
  }

  Span { start, end }
}

// Looks up the tasks' names. In a revision, they follow the tasks that are `kept`.
pub fn resolve(new_tasks: [NewTask], state: State, kept: [Task] = []) -> List<Task> {
  var tasks = copy kept
  for i, new in new_tasks { tasks.push(new.resolve(state, tasks, "tasks[{i}]")) }
  tasks.split_off(kept.size)
}

fn NewTask.resolve(self, state: State, earlier: [Task], field: Str) -> Task {
  if earlier.any(task => task.name == @name) { fail invalid("{field}.name", "is used twice") }
  if not state.plant.rooms.has(@room) { fail invalid("{field}.room", "isn't a room") }
  for i, name in @after {
    if not earlier.any(task => task.name == name) {
      fail invalid("{field}.after[{i}]", "isn't an earlier task")
    }
  }

  var team = List<Member>()
  for i, new in @team { team.push(new.resolve(state, team, "{field}.team[{i}]")) }

  not_before = @not_before.map(moment => rounded_up(moment))
  Task { name: @name, room: @room, minutes: @minutes, team, not_before, after: @after }
}

fn NewMember.resolve(self, state: State, teammates: [Member], field: Str) -> Member {
  if not state.people.has(@person) { fail invalid("{field}.person", "isn't a known person") }
  if teammates.any(other => other.person == @person) {
    fail invalid("{field}.person", "is already in the team")
  }

  name = @cart else return Member { person: @person, carries: @carries }
  if @carries is not none {
    fail invalid("{field}.carries", "can't be given with a cart")
  }

  load = state.carts.get(name) else fail invalid("{field}.cart", "isn't a known cart")
  if teammates.any(other => other.cart?.name == name) {
    fail invalid("{field}.cart", "is already in the team")
  }

  Member { person: @person, cart: Cart { name, load } }
}

// Turns the planner's failures into what a supervisor is told.
pub fn or_refuse<T>(planning: fn() -> T fails Unplannable | TooHard) -> T {
  planning() catch e {
    match e {
      Unplannable(failure) => fail refusal(failure)
      TooHard(_) => fail error.conflict(
        "this is too hard to plan at once, so split the work into smaller requests",
        code: "too_hard_to_plan",
      )
    }
  }
}

fn refusal(failure: Unplannable) -> error.Error {
  message: error.Sentence = match failure.reason {
    :team_too_large => "has more people than its room may hold"
    :no_route_for_cart => "is in a room that a cart can't get into and out of"
    :no_time => "doesn't fit in the time allowed, around what's already booked"
  }

  error.with_field(error.conflict(message, code: "{failure.reason}"), "tasks[{failure.task}]")
}

// A layout has to fit every booking that hasn't ended. So if one is in the way and doesn't fit, it
// had ended when the layout was saved, and the clock has gone back since.
pub fn clock_set_back() -> error.Error {
  error.conflict(
    "the server's clock seems to have been set back, so try a later `from`",
    code: "clock_set_back",
  )
}
