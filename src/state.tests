// These tests break each rule in `State.rules` on purpose. The routes never do, so nothing else
// would notice if a rule were weakened or removed.
import ./outing { Step }
import ./reviser
import ./samples { bin, booking_of, ledger_of, sample_plant, task_for, task_with_cart, trays }
import ./task { Task }

// A booking that's planned as if the plant were empty, and has the layout's garments.
fn booked_alone(task: Task) -> Booking {
  Booking { ..booking_of(ledger_of(sample_plant()), [task]), garments: sample_plant().garments }
}

// Ana takes the waste cart through "gowning" from minute 1 to 5, and works in "packing" from 7
// to 17.
fn state_with_ana() -> State {
  var state = State { plant: sample_plant() }
  for name in ["ana", "beto", "caro"] { state.people.insert(name, Person { full_name: name }) }
  for cart in [bin, trays] { state.carts.insert(cart.name, cart.load) }
  state.bookings.insert("first", booked_alone(task_with_cart("ana", bin, "clear", "packing")))
  state
}

fn is_allowed(at: Minute, make_edit: fn(edit State), role: Int = supervisor_role) -> Bool {
  before = state_with_ana()
  var after = copy before, tx = saved_state.fake_tx("sofia", Moment.from_seconds(at * 60), role)
  make_edit(edit after)
  saved_state.run_rules(before, after, edit tx)
  tx.broken_rule is none
}

fn may_add(booking: Booking, at: Minute = 0) -> Bool {
  is_allowed(at, state => state.bookings.insert("second", booking))
}

fn beto_fits() -> Booking { booked_alone(task_for(["beto"], "fit", "assembly")) }

test "a booking is saved only if it's safe beside the others" {
  expect may_add(beto_fits())
  expect not may_add(
    booked_alone(
      each(
        task_for(["beto", "caro"], "pack", "packing"),  // a third person in "gowning"
        task_with_cart("beto", trays, "deliver", "packing"),
        task_for(["ana"], "sweep", "lobby"),
        task_with_cart("beto", bin, "empty", "lobby"),
        // a minute into Ana's turn
        Task { ..task_for(["beto"], "pack", "packing"), not_before: 8 },
        task_for(["stranger"], "sweep", "lobby"),
      )
    )
  )
}

test "a booking is refused if it lacks a change, a step or a worker, or begins in the past" {
  var booking = beto_fits()
  expect not may_add(booking, at: 1)
  match each(0..4) {
    0 => booking.plan.outings[0].steps[3].activity = :pass
    1 => _ = booking.plan.outings[0].steps.remove(2)
    2 => booking.plan.starts[0] += 1
    else => booking.tasks[0].team.push(Member { person: "caro" })
  }

  expect not may_add(booking)
}

test "a booking is refused if a worker is in the wrong room, leaves early or lacks their cart" {
  var booking = beto_fits()
  match each(0..3) {
    0 => booking.tasks[0].room = "testing"
    1 => booking.tasks[0].minutes += 1
    else => booking.tasks[0].team[0].cart = trays
  }

  expect not may_add(booking)
}

// This shares Ana's turn in "gowning".
test "a booking is saved only if its worker carries what the task says, and that's safe" {
  var booking = beto_fits()
  (asked, carried) = (each(none, some(Load.clean), some(Load.waste)), each(Load.all))
  (booking.tasks[0].team[0].carries, booking.plan.outings[0].carries) = (asked, carried)
  expect may_add(booking) == (asked == carried and carried is :waste)
}

test "a booking isn't deleted while it's under way" {
  expect is_allowed(each(-1, 21), state => state.bookings.remove("first"))
  expect not is_allowed(each(0, 20), state => state.bookings.remove("first"))
}

test "a booking is replaced only before it begins" {
  later = booked_alone(Task { ..task_for(["beto"], "fit", "assembly"), not_before: 100 })
  now = each(-1, 0, 20, 21)
  expect is_allowed(now, state => state.bookings.put("first", later)) == (now < 0)
}

test "a booking isn't moved or canceled to make way for another, or for a layout" {
  later = booked_alone(Task { ..task_for(["ana"], "pack", "packing"), not_before: 100 })
  is_moved = each(true, false)
  for other_edit in 0..3 {
    allowed = is_allowed(-1, state => {
      if is_moved { state.bookings.put("first", later) } else { state.bookings.remove("first") }
      if other_edit == 1 { state.bookings.insert("second", beto_fits()) }
      if other_edit == 2 { state.plant.rooms["lobby"].capacity = 9 }
    })

    expect allowed == (other_edit == 0)
  }
}

test "a viewer can't make or cancel a booking" {
  expect not is_allowed(-1, state => state.bookings.insert("second", beto_fits()), viewer_role)
  expect not is_allowed(-1, state => state.bookings.remove("first"), viewer_role)
}

test "an outing is found at each of its minutes, and at no others" {
  start = each(-1_500, -1, 0, 20, 21)
  found = state_with_ana().outings_during(Span { start, end: start + 1 })
  expect found.size == if 0 <= start < 21 { 1 } else { 0 }
}

test "a new layout has to be safe for a booking until it has ended" {
  var plant = sample_plant()
  match each(0..5) {
    0 => plant.rooms["packing"].grade = :iso7
    1 => plant.airlocks["gowning"].change_minutes = 5
    2 => plant.airlocks["gowning"].cart_capacity = 0
    3 => plant.airlocks["gowning"].one_way = true
    else => _ = plant.rooms.swap_remove("packing")
  }

  expect not is_allowed(each(-5_000, 0, 18), state => state.set_plant(plant))
  expect is_allowed(21, state => state.set_plant(plant))
  expect is_allowed(0, state => state.plant.rooms["packing"].capacity = 1)
}

// The limit on waiting binds only the planner, since bookings were saved before it had one.
test "a stored booking with a long wait is in the way of no other booking, and no layout" {
  var state = state_with_ana(), booking = beto_fits()
  edit steps = booking.plan.outings[0].steps
  for edit step in steps[6..] {
    step.span = Span { start: step.span.start + 300, end: step.span.end + 300 }
  }

  span = Span { start: steps[5].span.end, end: steps[6].span.start }
  steps.insert(6, Step { ..steps[5], activity: :wait, span })
  state.bookings.insert("second", booking)

  sweep = booked_alone(Task { ..task_for(["caro"], "sweep", "lobby"), not_before: 100 })
  expect state.accepts("third", sweep, 0)
  expect state.first_unsafe_day(sample_plant(), Moment.epoch()) is none
}

test "a person or a cart stays until their bookings have ended" {
  (now, has_ended) = each((-100, false), (20, false), (21, true))
  expect is_allowed(now, state => state.people.remove("ana")) == has_ended
  expect is_allowed(now, state => state.carts.remove("bin")) == has_ended
  expect is_allowed(now, state => state.carts.put("bin", :clean)) == has_ended
  expect is_allowed(now, state => state.people.remove("beto"))
  expect is_allowed(now, state => state.carts.remove("trays"))
}

test "a booking is saved only with the layout's garments" {
  var booking = beto_fits()
  booking.garments = each(none, some(Garments { iso8: ["smock", "gloves"], iso7: ["coverall"] }))
  expect not may_add(booking)
}

test "a booking from the first release keeps its garments through new layouts" {
  var state = state_with_ana(), plant = sample_plant()
  for garment in ["hood", "boots"] {
    plant.garments.iso8.push(garment)
    state.set_plant(plant)
    expect state.garments_of(Booking { ..beto_fits(), garments: none }) == sample_plant().garments
  }

  expect is_allowed(0, edited => edited.set_plant(plant))
  expect not is_allowed(0, edited => edited.plant = plant)
}

// Ana's booking, revised to have these tasks from this minute.
fn revised(from: Minute, tasks: [Task] = []) -> Booking {
  was = state_with_ana().bookings.get("first") else panic("it's stored")
  reviser.revise(ledger_of(sample_plant(), start: from), was, tasks, 300, "sofia")
}

fn may_revise(booking: Booking, at: Minute = 10) -> Bool {
  is_allowed(at, state => state.bookings.put("first", booking))
}

test "a revision is saved only by a supervisor, for its own booking, and before it takes effect" {
  booking = revised(10, [task_for(["beto"], "fit", "assembly")])
  expect may_revise(booking, at: each(-5, 0, 10)) and not may_revise(booking, at: each(11, 21))
  expect not may_add(booking)
  expect not is_allowed(10, state => state.bookings.put("first", booking), viewer_role)
}

test "a revision that's safe is refused if it rewrites anything before it" {
  var booking = revised(10)
  expect may_revise(booking)
  match each(0..9) {
    0 => booking.plan.outings[0].steps[0].span.start = -1
    1 => booking.plan.outings += booked_alone(task_for(["beto"], "sweep", "lobby", 1)).plan.outings
    2 => (booking.tasks, booking.plan.starts) = ([], [])
    3 => booking.tasks[0].not_before = 0
    4 => booking.revisions[0].from = 11
    5 => booking.revisions.push(booking.revisions[0])
    6 => booking.title = "Another lot"
    7 => booking.booked_by = "marco"
    else => booking.garments = Garments { iso8: ["apron"], iso7: ["coverall", "gloves"] }
  }

  expect state_with_ana().accepts("first", booking, 10)
  expect not may_revise(booking)
}

// Beto is on his way in at minute 3, so no task says what he has.
test "a revision is refused if it changes what someone came in with" {
  (had, has) = (each(none, some(Load.waste)), each(none, some(Load.clean), some(Load.waste)))
  var was = beto_fits()
  (was.tasks[0].team[0].carries, was.plan.outings[0].carries) = (had, had)
  var booking = reviser.revise(ledger_of(sample_plant(), start: 3), was, [], 300, "sofia")
  expect booking.plan.outings[0].carries == had

  booking.plan.outings[0].carries = has
  expect revision_check.is_revision(was, booking, Moment.epoch()) == (has == had)
}

// Called off at 10, Ana is out at 14. She was going to be out at 21.
test "a revision is refused if it keeps someone inside for longer with no new task" {
  var booking = revised(10)
  (minutes, is_in_time) = each((7, true), (8, false))
  edit steps = booking.plan.outings[0].steps
  for edit step in steps[5..] {
    step.span = Span { start: step.span.start + minutes, end: step.span.end + minutes }
  }

  steps.insert(5, Step { ..steps[4], activity: :wait, span: Span { start: 10, end: 10 + minutes } })
  expect may_revise(booking) == is_in_time
}

test "a revision is refused if its new steps aren't safe" {
  var booking = revised(10, [task_with_cart("ana", bin, "more", "assembly")])
  expect may_revise(booking)
  match each(0..3) {
    0 => booking.plan.outings[0].steps[6].activity = :pass
    1 => booking.plan.outings.push(booking.plan.outings[0])
    else => booking.tasks[1].team.push(Member { person: "caro" })
  }

  expect not may_revise(booking)
}

test "a revision keeps its booking's garments, and takes the layout's for a grade that they lack" {
  var state = state_with_ana(), plant = sample_plant()
  (plant.garments.iso8, plant.garments.iso6) = (["apron"], ["hood"])
  state.set_plant(plant)
  was = Booking { ..beto_fits(), garments: each(none, some(sample_plant().garments)) }
  expect state.garments_to_revise(was) == Garments { ..sample_plant().garments, iso6: ["hood"] }
}
