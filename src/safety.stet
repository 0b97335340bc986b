// The whole check that a booking passes before it's saved, whatever the planner says.
import ./booking { Booking }
import ./crowd_check { carts_in, loads_in, people_in, places_of_cart, places_of_person }
import ./minute { Minute, Span }
import ./outing { Member, Outing }
import ./plant { Plant }
import ./route_check { has_changed_for, is_real_route }
import ./task { Task }

pub type Hazard =
  | impossible_route
  | missing_change
  | over_a_limit
  | mixed_loads
  | clashing_turns
  | double_booking

// Returns the first hazard in these outings. They're compared only during the window.
pub fn find_hazard(plant: Plant, outings: [Outing], window: Span) -> Hazard? {
  // Nobody is in a place that the layout lacks, or jumps from one place to another.
  claim if result is none {
    every outing in outings { is_real_route(plant, outing.steps) }
  }

  // Nobody is in a clean room without having changed for it since they were last in a dirtier one.
  claim if result is none {
    every outing in outings {
      every at in 0..outing.steps.size { has_changed_for(plant, outing.steps, at) }
    }
  }

  // No room is ever over its limit.
  claim if result is none {
    every minute in window.start..window.end {
      every name, room in plant.rooms { people_in(outings, name, minute) <= room.capacity }
    }
  }

  // No airlock is ever over its limits, or holds both waste and clean materials.
  claim if result is none {
    every minute in window.start..window.end {
      every name, airlock in plant.airlocks {
        people_in(outings, name, minute) <= airlock.capacity
          and carts_in(outings, name, minute) <= airlock.cart_capacity
          and (loads_in(outings, :waste, name, minute) == 0
            or loads_in(outings, :clean, name, minute) == 0)
      }
    }
  }

  // No person or cart is ever in two places.
  claim if result is none {
    every minute in window.start..window.end {
      every name: Text {
        places_of_person(outings, name, minute) <= 1 and places_of_cart(outings, name, minute) <= 1
      }
    }
  }

  passages = Set.of(plant.passages())
  if not outings.all(outing => route_check.is_walkable(plant, passages, outing.steps)) {
    return :impossible_route
  }

  if not outings.all(outing => route_check.is_gowned(plant, outing.steps)) {
    return :missing_change
  }

  if not crowd_check.is_within_limits(plant, outings, window) { return :over_a_limit }
  if not crowd_check.keeps_loads_apart(plant, outings, window) { return :mixed_loads }
  if not crowd_check.takes_turns(outings, window) { return :clashing_turns }
  if not crowd_check.has_no_double_booking(outings, window) { return :double_booking }
  none
}

// Returns whether each task's whole team is at work in its room, from its start to its end.
pub fn has_whole_teams(booking: Booking) -> Bool {
  claim if result { is_staffed(booking) }

  booking.plan.starts.size == booking.tasks.size and every at in 0..booking.tasks.size {
    booking.tasks[at].team.all(member => {
      is_at_work(booking.plan.outings, member, booking.tasks[at], booking.plan.starts[at])
    })
  }
}

fn is_at_work(outings: [Outing], member: Member, task: Task, start: Minute) -> Bool {
  claim if result { stays_for_task(outings, member, task, start) }

  span = Span { start, end: start + task.minutes }
  outings.any(outing => {
    outing.person == member.person and outing.cart == member.cart and outing.steps.any(step => {
      step.span == span and step.place == task.room and step.activity == :work(task.name)
    })
  })
}

// Each task has a start, and everyone in its team stays for all of it.
pub spec fn is_staffed(booking: Booking) -> Bool {
  every at, task in booking.tasks {
    booking.plan.starts.get(at) is some(start)
      and every member in task.team { stays_for_task(booking.plan.outings, member, task, start) }
  }
}

spec fn stays_for_task(outings: [Outing], member: Member, task: Task, start: Minute) -> Bool {
  any outing in outings {
    outing.person == member.person and outing.cart == member.cart and any step in outing.steps {
      step.place == task.room
        and step.activity is :work(name)
        and name == task.name
        and step.span.start <= start
        and start + task.minutes <= step.span.end
    }
  }
}
