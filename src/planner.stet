// Decides how to plan a list of tasks around what's already reserved. It tries these in order:
//
// 1. `as_listed` places the tasks in the order given. Nearly every plan comes from it.
// 2. `carry_on` is for a revision in which that order stops work that's under way, or doesn't fit.
//    It places that work first (rule 16 of NOTES.md).
// 3. `one_after_another` is for when there's still no plan. It's slow for the people, but fits
//    whatever would fit as separate bookings (rule 13).
// 4. `plan_revision` tries those three once more, if someone's stored detour may be why they failed
//    (rule 14).
//
// All that they spend counts toward one limit on effort, and each places its tasks with a `Placer`.
part planner_carry_on, planner_leaving, planner_placing

import ./effort { Effort, TooHard }
import ./floor { outside_id }
import ./gathering { Summons, gather, minutes_to_reach, most_minutes_early }
import ./ledger { Ledger }
import ./minute { Minute, Span }
import ./name { Name }
import ./outing { Member, Outing }
import ./route_search { Position, minutes_worth_waiting, route_out, route_to }
import ./schedule { Schedule, can_go_on, extend, out_at }
import ./task { Task }

// `starts` has a minute for each task. `outings` are grouped by person, and then in order of time.
pub data Plan { starts: List<Minute>, outings: List<Outing> }

pub fn Plan.changes(self) -> Int { @outings.sum(outing => outing.changes()) }

// Why the task at this position couldn't be planned.
pub data Unplannable { task: Size, reason: Reason }
pub type Reason = team_too_large | no_route_for_cart | no_time

// Each task's room has to be in the ledger's layout. In a revision, `inside` has the outings of
// those who have a task and are inside as the window starts. Each has a way out, and isn't
// reserved.
pub fn plan(ledger: Ledger, tasks: [Task], inside: [Outing] = []) -> Plan {
  var effort = Effort.for_plan()
  plan_within(edit effort, ledger, tasks, inside)
}

// The same, for plans that share one limit.
pub fn plan_within(edit effort: Effort, ledger: Ledger, tasks: [Task], inside: [Outing]) -> Plan {
  for at, task in tasks {
    if never_possible(ledger, task) is some(reason) { fail Unplannable { task: at, reason } }
  }

  listed = as_listed(edit effort, ledger, tasks, inside) catch Unplannable(e) {
    return carry_on(edit effort, ledger, tasks, inside, best: none)
      else one_after_another(edit effort, copy ledger, tasks, inside)
      else fail e
  }

  carry_on(edit effort, ledger, tasks, inside, best: listed)
    else panic("it keeps the plan it's given")
}

// Like `plan`, but a detour in one of the booking's `stored` outings is no reason to refuse. If
// there's no other plan, whoever can't get off theirs goes out by it, and then sets out afresh.
// Those ways out move from `inside` to the ledger, and are returned beside the plan.
pub fn plan_revision(
  edit ledger: Ledger,
  tasks: [Task],
  edit inside: List<Outing>,
  stored: [Outing],
) -> (Plan, List<Outing>) {
  var effort = Effort.for_plan()
  found = plan_within(edit effort, ledger, tasks, inside) catch Unplannable(e) {
    sent_out = inside.filter(way_out => is_on_stored_detour(ledger, way_out, stored))
    if sent_out.is_empty() { fail e }
    for way_out in sent_out { ledger.reserve(way_out) }
    inside.retain(way_out => not sent_out.has(way_out))
    return (plan_within(edit effort, ledger, tasks, inside), sent_out)
  }

  (found, [])
}

// Whether this way out is a detour, for someone whose stored outing was about to have one too.
fn is_on_stored_detour(ledger: Ledger, way_out: Outing, stored: [Outing]) -> Bool {
  ledger.has_detour_after_kept_steps(way_out)
    and stored.any(
      outing => outing.person == way_out.person and ledger.has_detour_after_kept_steps(outing)
    )
}

// Returns why the task couldn't be done even in an empty plant.
fn never_possible(ledger: Ledger, task: Task) -> Reason? {
  floor = ledger.floor
  room = floor.id(task.room)
  if floor.rooms[room].capacity is some(limit) and task.team.size > limit { return :team_too_large }
  if task.team.all(member => member.cart is none) { return none }
  has_way_in = floor.fewest_changes(outside_id, room, with_cart: true) is not none
  has_way_out = floor.fewest_changes(room, outside_id, with_cart: true) is not none
  if has_way_in and has_way_out { none } else { :no_route_for_cart }
}

// Someone who goes on to a task may never use their way out, and reserving it would hold up others
// for nothing. So this first tries with none reserved, and finds each as its person's task comes
// up. That can leave someone trapped or shut in by an earlier task, and then they're all reserved.
fn as_listed(edit effort: Effort, ledger: Ledger, tasks: [Task], inside: [Outing]) -> Plan {
  if inside.is_empty() { return place_all(edit effort, ledger, tasks, []) }

  from = ledger.window.start
  unfinished = inside.map(outing => outing.cut_at(from))
  direct = place_all(edit effort, ledger, tasks, unfinished) catch Unplannable(_) {
    return place_all(edit effort, ledger, tasks, inside)
  }

  if not inside.any(outing => direct.holds_up(outing, from)) { return direct }

  // The work before the wait can't be put off, so it's no reason to refuse.
  place_all(edit effort, ledger, tasks, inside) catch Unplannable(_) { direct }
}

// Everyone goes outside, and each task is planned like a booking of its own, from when the last
// one's team is out.
fn one_after_another(
  edit effort: Effort,
  take ledger: Ledger,
  tasks: [Task],
  inside: [Outing],
) -> Plan? {
  if inside.any(outing => ledger.has_detour_after_kept_steps(outing)) { return none }
  var all = Plan { starts: [], outings: inside }
  for task in tasks {
    opening = all.outings.map(outing => outing.span().end).max() else ledger.window.start
    if opening >= ledger.window.end { return none }
    ledger.open_at(opening)
    alone = place_all(edit effort, ledger, [task], []) catch Unplannable(_) { return none }
    all.starts += alone.starts
    all.outings += alone.outings
  }

  all.outings.sort_by(outing => outing.person[..])
  all
}

fn place_all(edit effort: Effort, ledger: Ledger, tasks: [Task], inside: [Outing]) -> Plan {
  var placer = Placer(edit effort, copy ledger, inside)
  placer.complete(edit effort, tasks)
}
