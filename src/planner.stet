// Decides how to plan a list of tasks around what's already reserved.
part planner_carry_on, planner_leaving, planner_placing, planner_resume

import ./effort { Effort, TooHard }
import ./floor { outside_id }
import ./gathering { Summons, gather, minutes_to_reach, most_minutes_early }
import ./ledger { Ledger }
import ./minute { Minute, Span }
import ./name { Name }
import ./outing { Member, Outing }
import ./route_search { Position, minutes_worth_waiting, route_out, route_to }
import ./schedule { Schedule, can_go_on, extend, out_at }
import ./task { Task }

// `starts` has a minute for each task. `outings` are grouped by person, and then in order of time.
pub data Plan { starts: List<Minute>, outings: List<Outing> }

pub fn Plan.changes(self) -> Int { @outings.sum(outing => outing.changes()) }

// Why the task at this position couldn't be planned.
pub data Unplannable { task: Size, reason: Reason }
pub type Reason = team_too_large | no_route_for_cart | no_time

// Each task's room has to be in the ledger's layout. In a revision, `inside` has the outings of
// those who have a task and are inside as the window starts. Each has a way out, and isn't
// reserved.
pub fn plan(take ledger: Ledger, tasks: [Task], inside: [Outing] = []) -> Plan {
  var effort = Effort.for_plan()
  plan_within(edit effort, ledger, tasks, inside)
}

// The same, for plans that share one limit.
pub fn plan_within(
  edit effort: Effort,
  take ledger: Ledger,
  tasks: [Task],
  inside: [Outing],
) -> Plan {
  for at, task in tasks {
    if never_possible(ledger, task) is some(reason) { fail Unplannable { task: at, reason } }
  }

  plan_together(edit effort, ledger, tasks, inside) catch Unplannable(e) {
    one_after_another(edit effort, ledger, tasks, inside) else fail e
  }
}

fn plan_together(edit effort: Effort, ledger: Ledger, tasks: [Task], inside: [Outing]) -> Plan {
  if inside.is_empty() { return place_all(edit effort, ledger, tasks, []) }
  as_listed = resume(edit effort, ledger, tasks, inside) catch Unplannable(e) {
    return carry_on(edit effort, ledger, tasks, inside, none) else fail e
  }

  carry_on(edit effort, ledger, tasks, inside, as_listed) else panic("it keeps the plan it's given")
}

// The last resort: everyone goes outside, and each task is planned like a booking of its own, from
// when the last one's team is out.
fn one_after_another(
  edit effort: Effort,
  take ledger: Ledger,
  tasks: [Task],
  inside: [Outing],
) -> Plan? {
  if inside.any(outing => ledger.has_detour_after_kept_steps(outing)) { return none }
  var all = Plan { starts: [], outings: inside }
  for task in tasks {
    opening = all.outings.map(outing => outing.span().end).max() else ledger.window.start
    if opening >= ledger.window.end { return none }
    ledger.open_at(opening)
    alone = place_all(edit effort, copy ledger, [task], []) catch Unplannable(_) { return none }
    all.starts += alone.starts
    all.outings += alone.outings
  }

  all.outings.sort_by(outing => outing.person[..])
  all
}

fn place_all(edit effort: Effort, take ledger: Ledger, tasks: [Task], inside: [Outing]) -> Plan {
  var placer = Placer(edit effort, ledger, inside)
  placer.complete(edit effort, tasks)
}

// Returns why the task couldn't be done even in an empty plant.
fn never_possible(ledger: Ledger, task: Task) -> Reason? {
  floor = ledger.floor
  room = floor.id(task.room)
  if floor.rooms[room].capacity is some(limit) and task.team.size > limit { return :team_too_large }
  if task.team.all(member => member.cart is none) { return none }
  has_way_in = floor.fewest_changes(outside_id, room, with_cart: true) is not none
  has_way_out = floor.fewest_changes(room, outside_id, with_cart: true) is not none
  if has_way_in and has_way_out { none } else { :no_route_for_cart }
}
