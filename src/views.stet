// What clients are shown of bookings.
import json { Json }
import ./booking { Booking }
import ./cart { Cart, Load }
import ./minute { LocalTime, Minute, Span }
import ./name { Label, Name }
import ./outing { Outing, Step, Turn }
import ./plant { Garments, Grade }
import ./reorder { Suggestion }
import ./task { Task }

// A booking that's only proposed has no id.
pub data BookingView {
  id: Text?,
  title: Label?,
  booked_by: Text,
  start: LocalTime,
  end: LocalTime,
  tasks: List<TaskView>,
  itineraries: List<Itinerary>,
  changes: Int,
  garments: List<GarmentCount>,
  suggestion: Suggestion?,
  revisions: List<RevisionView>,
}

pub BookingView is Json

pub data RevisionView { from: LocalTime, by: Text }

pub data TaskView {
  name: Name,
  room: Name,
  start: LocalTime,
  end: LocalTime,
  team: List<MemberView>,
}

pub data MemberView { person: Name, cart: Name?, carries: Load? }

pub data Itinerary { person: Name, steps: List<StepView> }
pub Itinerary is Json

pub data StepView {
  start: LocalTime,
  end: LocalTime,
  place: Name,
  activity: Text,
  task: Name?,
  put_on: List<Label>?,
  clothing: Grade,
  cart: Cart?,
  carries: Load?,
}

// How many of a garment an airlock has to have in stock.
pub data GarmentCount { airlock: Name, garment: Label, count: Int }

pub fn of_booking(id: Str?, booking: Booking, garments: Garments) -> BookingView {
  (outings, span) =
    (booking.plan.outings.map(outing => of_outing(outing, garments)), booking.span())
  var stock = Stock()
  stock.add(booking, garments, span)
  BookingView {
    id,
    title: booking.title,
    booked_by: booking.booked_by,
    start: local(span.start),
    end: local(span.end),
    tasks: of_tasks(booking),
    itineraries: itineraries(outings),
    changes: booking.plan.changes(),
    garments: stock.lines(),
    suggestion: booking.suggestion,
    revisions: booking.revisions.map(each => RevisionView { from: local(each.from), by: each.by }),
  }
}

fn local(minute: Minute) -> LocalTime { LocalTime { minute } }

fn of_tasks(booking: Booking) -> List<TaskView> {
  List.filled_by(booking.tasks.size, at => of_task(booking.tasks[at], booking.plan.starts[at]))
}

fn of_task(task: Task, start: Minute) -> TaskView {
  TaskView {
    name: task.name,
    room: task.room,
    start: local(start),
    end: local(start + task.minutes),
    team: task.team.map(member => MemberView {
      person: member.person,
      cart: member.cart?.name,
      carries: member.carries,
    }),
  }
}

// One for each person, in order of their names.
fn itineraries(outings: [Itinerary]) -> List<Itinerary> {
  outings
    .group_by(outing => outing.person)
    .map((person, theirs) => joined(person, theirs))
    .sorted_by(each => each.person[..])
}

// Makes one itinerary of a person's outings.
pub fn joined(person: Name, outings: [Itinerary]) -> Itinerary {
  steps = outings.flat_map(outing => outing.steps).sorted_by(step => step.start.minute)
  Itinerary { person, steps }
}

pub fn of_outing(outing: Outing, garments: Garments) -> Itinerary {
  steps = outing.steps.map(step => of_step(step, outing, garments))
  Itinerary { person: outing.person, steps }
}

fn of_step(step: Step, outing: Outing, garments: Garments) -> StepView {
  StepView {
    start: local(step.span.start),
    end: local(step.span.end),
    place: step.place,
    activity: if step.activity is :work(_) { "work" } else { "{step.activity}" },
    task: if step.activity is :work(task) { task } else { none },
    put_on: if step.activity is :change { garments.to_enter(step.clothing) } else { none },
    clothing: step.clothing,
    cart: outing.cart,
    carries: outing.carries,
  }
}

// The garments that some bookings take, by airlock.
pub type Stock { counts: Map<(Name, Label), Int> }

pub fn Stock.new() -> Stock { Stock { counts: Map() } }

// Adds a fresh outfit for each of the booking's changes that starts during the window.
pub fn Stock.add(edit self, booking: Booking, garments: Garments, window: Span) {
  for outing in booking.plan.outings {
    for step in outing.steps {
      if step.activity is not :change or not window.has(step.span.start) { continue }
      for garment in garments.to_enter(step.clothing) { @counts.increment((step.place, garment)) }
    }
  }
}

pub fn Stock.lines(self) -> List<GarmentCount> {
  @counts
    .map(((airlock, garment), count) => GarmentCount { airlock, garment, count })
    .sorted_by(line => (line.airlock[..], line.garment[..]))
}

pub data BookingSummary {
  id: Text,
  title: Label?,
  booked_by: Text,
  start: LocalTime,
  end: LocalTime,
}

pub fn summary(id: Str, booking: Booking) -> BookingSummary {
  (start, end) = (local(booking.span().start), local(booking.span().end))
  BookingSummary { id, title: booking.title, booked_by: booking.booked_by, start, end }
}

pub data TurnView {
  start: LocalTime,
  end: LocalTime,
  toward: Name,
  people: List<Name>,
  carts: List<Cart>,
}

// One airlock's turns, in order of time.
pub fn turns(outings: [Outing], airlock: Str) -> List<TurnView> {
  var by_turn = Map<Turn, TurnView>()
  for outing in outings.sorted_by(outing => outing.person[..]) {
    for turn in outing.turns() {
      if turn.airlock != airlock { continue }
      (start, end) = (local(turn.span.start), local(turn.span.end))
      edit view = by_turn.get_or_insert(turn, TurnView {
        start,
        end,
        toward: turn.toward,
        people: [],
        carts: [],
      })

      view.people.push(outing.person)
      if outing.cart is some(cart) { view.carts.push(cart) }
    }
  }

  by_turn.values().sorted_by(view => view.start.minute)
}
