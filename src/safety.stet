// The whole check that a booking passes before it's saved, whatever the planner says.
import ./booking { Booking }
import ./crowd_check { carts_in, loads_in, people_in, places_of_cart, places_of_person }
import ./minute { Minute, Span }
import ./outing { Member, Outing, has_everyone_at }
import ./plant { Plant, outside }
import ./route_check { has_changed_for, is_real_route }
import ./task { Task }

pub type Hazard =
  | impossible_route
  | missing_change
  | over_a_limit
  | mixed_loads
  | clashing_turns
  | double_booking

// Rules 1 to 4 of NOTES.md, at one minute.
pub spec fn is_safe_at(plant: Plant, outings: [Outing], minute: Minute) -> Bool {
  routes_are_safe = every outing in outings {
    if outing.is_out_at(minute) { has_safe_route(plant, outing) }
  }

  rooms_are_safe = every name, room in plant.rooms {
    people_in(outings, name, minute) <= room.capacity
  }

  airlocks_are_safe = every name, airlock in plant.airlocks {
    people_in(outings, name, minute) <= airlock.capacity
      and carts_in(outings, name, minute) <= airlock.cart_capacity
      and (loads_in(outings, :waste, name, minute) == 0
        or loads_in(outings, :clean, name, minute) == 0)
  }

  is_booked_once = every name: Text {
    places_of_person(outings, name, minute) <= 1 and places_of_cart(outings, name, minute) <= 1
  }

  routes_are_safe and rooms_are_safe and airlocks_are_safe and is_booked_once
}

pub spec fn has_safe_route(plant: Plant, outing: Outing) -> Bool {
  is_real_route(plant, outing.steps)
    and every at in 0..outing.steps.size { has_changed_for(plant, outing.steps, at) }
}

// Rule 3 as the harm that it prevents: nobody who has clean materials, in whatever way, is in an
// airlock with someone who has waste.
pub proof fn clean_never_meets_waste(
  plant: Plant,
  outings: [Outing],
  clean: Outing,
  waste: Outing,
  minute: Minute,
) {
  require is_safe_at(plant, outings, minute), outings.has(clean), outings.has(waste)
  require clean.carries == :clean or clean.cart?.load == :clean
  require waste.carries == :waste or waste.cart?.load == :waste
  claim every name, _ in plant.airlocks {
    not (is_in(clean, name, minute) and is_in(waste, name, minute))
  }
}

// Rule 12: someone who's inside has the same in their hands a minute later.
pub proof fn nothing_changes_hands_inside(
  plant: Plant,
  outings: [Outing],
  outing: Outing,
  place: Str,
  minute: Minute,
) {
  require is_safe_at(plant, outings, minute), is_safe_at(plant, outings, minute + 1)
  require outings.has(outing), is_in(outing, place, minute), place != outside
  claim outing.is_out_at(minute + 1)
  claim every other in outings {
    if other.person == outing.person and other.is_out_at(minute + 1) {
      other.carries == outing.carries and other.cart == outing.cart
    }
  }

  // Their outing goes on, so any other would put them in two places.
  prove every other in outings {
    if other != outing {
      places_of_person([outing, other], outing.person, minute + 1)
        <= places_of_person(outings, outing.person, minute + 1)
    }
  }
}

spec fn is_in(outing: Outing, place: Str, minute: Minute) -> Bool {
  any step in outing.steps {
    step.place == place and step.span.start <= minute < step.span.end
  }
}

// A minute that a revision leaves as it was stays safe, so long as its people's routes do.
pub proof fn same_crowd_is_safe(
  plant: Plant,
  was: [Outing],
  revised: [Outing],
  others: [Outing],
  minute: Minute,
) {
  require is_safe_at(plant, was + others, minute), crowd_check.has_same_crowd(was, revised, minute)
  require every outing in revised {
    if outing.is_out_at(minute) { has_safe_route(plant, outing) }
  }

  claim is_safe_at(plant, revised + others, minute)
}

// So it's enough to check those who are out at that minute, and canceling can't break a rule.
pub proof fn checking_everyone_is_enough(
  plant: Plant,
  found: [Outing],
  all: [Outing],
  minute: Minute,
) {
  require has_everyone_at(found, all, minute), is_safe_at(plant, found, minute)
  claim is_safe_at(plant, all, minute)

  prove every name: Text {
    people_in(all, name, minute) <= people_in(found, name, minute)
      and carts_in(all, name, minute) <= carts_in(found, name, minute)
      and 0 <= loads_in(all, :waste, name, minute) <= loads_in(found, :waste, name, minute)
      and 0 <= loads_in(all, :clean, name, minute) <= loads_in(found, :clean, name, minute)
      and places_of_person(all, name, minute) <= places_of_person(found, name, minute)
      and places_of_cart(all, name, minute) <= places_of_cart(found, name, minute)
  } by {
    crowd_check.counts_no_fewer(found, all, name, minute)
  }
}

// Returns the first hazard in these outings. They're compared only during the window.
pub fn find_hazard(plant: Plant, outings: [Outing], window: Span) -> Hazard? {
  // Nobody is in a place that the layout lacks, or jumps from one place to another.
  claim if result is none {
    every outing in outings { is_real_route(plant, outing.steps) }
  }

  // Nobody is in a clean room without having changed for it since they were last in a dirtier one.
  claim if result is none {
    every outing in outings {
      every at in 0..outing.steps.size { has_changed_for(plant, outing.steps, at) }
    }
  }

  claim if result is none {
    every minute in window.start..window.end { is_safe_at(plant, outings, minute) }
  }

  passages = Set.of(plant.passages())
  if not outings.all(outing => route_check.is_walkable(plant, passages, outing.steps)) {
    return :impossible_route
  }

  if not outings.all(outing => route_check.is_gowned(plant, outing.steps)) {
    return :missing_change
  }

  if not crowd_check.is_within_limits(plant, outings, window) { return :over_a_limit }
  if not crowd_check.keeps_loads_apart(plant, outings, window) { return :mixed_loads }
  if not crowd_check.takes_turns(outings, window) { return :clashing_turns }
  if not crowd_check.has_no_double_booking(outings, window) { return :double_booking }
  none
}

// Returns whether each task's whole team is at work in its room, from its start to its end.
pub fn has_whole_teams(booking: Booking) -> Bool {
  claim if result { is_staffed(booking) }

  booking.plan.starts.size == booking.tasks.size and every at in 0..booking.tasks.size {
    booking.tasks[at].team.all(member => {
      is_at_work(booking.plan.outings, member, booking.tasks[at], booking.plan.starts[at])
    })
  }
}

fn is_at_work(outings: [Outing], member: Member, task: Task, start: Minute) -> Bool {
  claim if result { stays_for_task(outings, member, task, start) }

  span = Span { start, end: start + task.minutes }
  outings.any(outing => {
    outing.person == member.person
      and outing.cart == member.cart
      and outing.carries == member.carries
      and outing.steps.any(step => {
        step.span == span and step.place == task.room and step.activity == :work(task.name)
      })
  })
}

// Each task has a start, and everyone in its team stays for all of it.
pub spec fn is_staffed(booking: Booking) -> Bool {
  every at, task in booking.tasks {
    booking.plan.starts.get(at) is some(start)
      and every member in task.team { stays_for_task(booking.plan.outings, member, task, start) }
  }
}

spec fn stays_for_task(outings: [Outing], member: Member, task: Task, start: Minute) -> Bool {
  any outing in outings {
    outing.person == member.person
      and outing.cart == member.cart
      and outing.carries == member.carries
      and any step in outing.steps {
        step.place == task.room
          and step.activity is :work(name)
          and name == task.name
          and step.span.start <= start
          and start + task.minutes <= step.span.end
      }
  }
}
