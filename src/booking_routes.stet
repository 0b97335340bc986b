// The routes that make, show, change, revise and cancel bookings.
import error
import server/http { Request, Response, SignedIn, Staff }
import server/verbs { Verbs }
import ./booking { Booking }
import ./new_booking { NewBooking }
import ./new_revision { NewRevision }
import ./refusals { clock_set_back }
import ./state { database, State }
import ./views { BookingView }

pub fn add_routes(edit router: http.Router<Text>) {
  router.read("GET /bookings/:id", show)
  router.write("DELETE /bookings/:id", cancel)
  router.read("POST /plans", preview_booking)
  router.write("POST /bookings", book)
  router.write("PUT /bookings/:id", rebook)
  router.read("POST /bookings/:id/plans", preview_revision)
  router.write("POST /bookings/:id/revisions", revise)
}

fn show(_: SignedIn<Text>, request: Request, id: Str) -> BookingView {
  database.read(request, state => {
    booking = error.found(state.bookings.get(id))
    views.of_booking(id, booking, state.garments_of(booking))
  })
}

fn cancel(caller: Staff<Text>, request: Request, id: Str) -> Response {
  database.write(request, caller, (state, tx) => {
    if error.found(state.bookings.get(id)).stage(tx.now) is :under_way { fail already_begun() }
    state.remove_booking(id)
    http.empty(204)
  })
}

fn preview_booking(caller: Staff<Text>, request: Request, new: NewBooking) -> BookingView {
  preview(caller, request, :book(new))
}

fn book(caller: Staff<Text>, request: Request, new: NewBooking) -> Response {
  plan_and_save(caller, request, :book(new))
}

fn rebook(caller: Staff<Text>, request: Request, id: Str, new: NewBooking) -> Response {
  plan_and_save(caller, request, :rebook(id, new))
}

fn preview_revision(
  caller: Staff<Text>,
  request: Request,
  id: Str,
  new: NewRevision,
) -> BookingView {
  preview(caller, request, :revise(id, new))
}

fn revise(caller: Staff<Text>, request: Request, id: Str, new: NewRevision) -> Response {
  plan_and_save(caller, request, :revise(id, new))
}

// What a supervisor wants planned. Its three methods have all that differs between the cases.
type Proposal = book(NewBooking) | rebook(Text, NewBooking) | revise(Text, NewRevision)

fn Proposal.plan(self, state: State, by: Str, now: Moment) -> Booking {
  match self {
    :book(new) => new.plan(state, none, by, now)
    :rebook(id, new) => new.plan(state, id, by, now)
    :revise(id, new) => new.plan(state, id, by, now)
  }
}

// The id of the booking that it changes, or none if it makes a new one.
fn Proposal.id(self) -> Str? {
  match self {
    :book(_) => none
    :rebook(id, _) | :revise(id, _) => id
  }
}

// Fails if the booking that it replaces is gone or has begun. That comes before any other refusal.
fn Proposal.check_replaceable(self, state: State, now: Moment) {
  :rebook(id, _) = self else return
  if error.found(state.bookings.get(id)).stage(now) is not :upcoming { fail already_begun() }
}

fn preview(caller: Staff<Text>, request: Request, proposal: Proposal) -> BookingView {
  now = Clock.now()
  database.read(request, state => {
    booking = proposal.plan(state, caller.id, now)
    views.of_booking(proposal.id(), booking, state.garments_of(booking))
  })
}

type Draft = planned(Booking) | refused(error.Error)

fn Draft.booking(self) -> Booking {
  match self {
    :refused(e) => fail e
    :planned(planned) => planned
  }
}

// Planning comes before the change, so that other writers don't wait for it. A refusal is raised
// inside the change all the same, or a retry would be refused on account of its own first try.
fn plan_and_save(caller: Staff<Text>, request: Request, proposal: Proposal) -> Response {
  now = Clock.now()
  draft = database.read(request, state => {
    Draft.planned(proposal.plan(state, caller.id, now)) catch e { Draft.refused(e) }
  })

  // If the change itself asks for this, proving the store's rules takes many minutes.
  stored_id = proposal.id()
  database.write(request, caller, (state, tx) => {
    proposal.check_replaceable(state, tx.now)
    id: Text = stored_id else tx.new_id()
    if stored_id is none and state.bookings.has(id) { panic("a new id is in use") }
    var booking = draft.booking()
    if not state.save_booking(id, booking, tx.now) {
      // Something else was saved meanwhile, its first minute has passed, or the clock was set back.
      booking = proposal.plan(state, tx.user_id, tx.now)
      if booking.span_from(booking.planned_from()) is some(span)
          and not state.fits_layout_during(span, except: id) {
        fail clock_set_back()
      }

      if not state.save_booking(id, booking, tx.now) { panic("the planner's booking isn't safe") }
    }

    view = views.of_booking(id, booking, state.garments_of(booking))
    http.json_of(if stored_id is none { 201 } else { 200 }, view)
  })
}

fn already_begun() -> error.Error {
  error.conflict("that booking has begun", code: "already_begun")
}
