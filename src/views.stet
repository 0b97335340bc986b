// What clients are shown of a booking.
import json { Json }
import ./booking { Booking }
import ./cart { Cart }
import ./minute { LocalTime, Minute }
import ./name { Label, Name }
import ./outing { Outing, Step }
import ./plant { Garments, Grade }
import ./task { Task }

// A booking that's only proposed has no id.
pub data BookingView {
  id: Text?,
  title: Label?,
  booked_by: Text,
  start: LocalTime,
  end: LocalTime,
  tasks: List<TaskView>,
  itineraries: List<Itinerary>,
  changes: Int,
  garments: List<GarmentCount>,
}

pub BookingView is Json

pub data TaskView {
  name: Name,
  room: Name,
  start: LocalTime,
  end: LocalTime,
  team: List<MemberView>,
}

pub data MemberView { person: Name, cart: Name? }
pub data Itinerary { person: Name, steps: List<StepView> }

pub data StepView {
  start: LocalTime,
  end: LocalTime,
  place: Name,
  activity: Text,
  task: Name?,
  put_on: List<Label>?,
  clothing: Grade,
  cart: Cart?,
}

// How many of a garment an airlock has to have in stock.
pub data GarmentCount { airlock: Name, garment: Label, count: Int }

pub fn of_booking(id: Str?, booking: Booking, garments: Garments) -> BookingView {
  (outings, span) = (booking.plan.outings, booking.span())
  BookingView {
    id,
    title: booking.title,
    booked_by: booking.booked_by,
    start: local(span.start),
    end: local(span.end),
    tasks: of_tasks(booking),
    itineraries: itineraries(outings, garments),
    changes: booking.plan.changes(),
    garments: count_garments(outings.flat_map(outing => outing.steps), garments),
  }
}

fn local(minute: Minute) -> LocalTime { LocalTime { minute } }

fn of_tasks(booking: Booking) -> List<TaskView> {
  List.filled_by(booking.tasks.size, at => of_task(booking.tasks[at], booking.plan.starts[at]))
}

fn of_task(task: Task, start: Minute) -> TaskView {
  TaskView {
    name: task.name,
    room: task.room,
    start: local(start),
    end: local(start + task.minutes),
    team: task.team.map(member => MemberView { person: member.person, cart: member.cart?.name }),
  }
}

// One for each person, in order of their names.
fn itineraries(outings: [Outing], garments: Garments) -> List<Itinerary> {
  var all = List<Itinerary>()
  for outing in outings.sorted_by(outing => (outing.person[..], outing.span().start)) {
    if all.last()?.person != outing.person {
      all.push(Itinerary { person: outing.person, steps: [] })
    }

    all[all.size - 1].steps += outing.steps.map(step => of_step(step, outing.cart, garments))
  }

  all
}

fn of_step(step: Step, cart: Cart?, garments: Garments) -> StepView {
  StepView {
    start: local(step.span.start),
    end: local(step.span.end),
    place: step.place,
    activity: if step.activity is :work(_) { "work" } else { "{step.activity}" },
    task: if step.activity is :work(task) { task } else { none },
    put_on: if step.activity is :change { garments.to_enter(step.clothing) } else { none },
    clothing: step.clothing,
    cart,
  }
}

// Every change takes a fresh outfit.
fn count_garments(steps: [Step], garments: Garments) -> List<GarmentCount> {
  var counts = Map<(Name, Label), Int>()
  for step in steps {
    if step.activity is not :change { continue }
    for garment in garments.to_enter(step.clothing) { counts.increment((step.place, garment)) }
  }

  counts
    .map(((airlock, garment), count) => GarmentCount { airlock, garment, count })
    .sorted_by(line => (line.airlock[..], line.garment[..]))
}
