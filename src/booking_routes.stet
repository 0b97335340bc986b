// The routes that make, show, change, revise and cancel bookings.
import error
import server/http { Request, Response, SignedIn, Staff }
import server/verbs { Verbs }
import ./booking { Booking }
import ./new_booking { NewBooking }
import ./new_revision { NewRevision }
import ./refusals { clock_set_back }
import ./state { database, State }
import ./views { BookingView }

pub fn add_routes(edit router: http.Router<Text>) {
  router.read("GET /bookings/:id", show)
  router.write("DELETE /bookings/:id", cancel)
  router.read("POST /plans", preview)
  router.write("POST /bookings", book)
  router.write("PUT /bookings/:id", rebook)
  router.read("POST /bookings/:id/plans", preview_revision)
  router.write("POST /bookings/:id/revisions", revise)
}

fn show(_: SignedIn<Text>, request: Request, id: Str) -> BookingView {
  database.read(request, state => {
    booking = error.found(state.bookings.get(id))
    views.of_booking(id, booking, state.garments_of(booking))
  })
}

fn cancel(caller: Staff<Text>, request: Request, id: Str) -> Response {
  database.write(request, caller, (state, tx) => {
    if error.found(state.bookings.get(id)).stage(tx.now) is :under_way { fail already_begun() }
    state.remove_booking(id)
    http.empty(204)
  })
}

fn preview(caller: Staff<Text>, request: Request, new: NewBooking) -> BookingView {
  now = Clock.now()
  database.read(request, state => {
    booking = new.plan(state, none, caller.id, now)
    views.of_booking(none, booking, state.garments_of(booking))
  })
}

fn book(caller: Staff<Text>, request: Request, new: NewBooking) -> Response {
  plan_and_save(caller, request, new, replaced: none)
}

fn rebook(caller: Staff<Text>, request: Request, id: Str, new: NewBooking) -> Response {
  plan_and_save(caller, request, new, replaced: id)
}

type Draft = planned(Booking) | refused(error.Error)

fn Draft.booking(self) -> Booking {
  match self {
    :refused(e) => fail e
    :planned(planned) => planned
  }
}

// Planning comes before the change, so that other writers don't wait for it. A refusal is raised
// inside the change all the same, or a retry would be refused on account of its own first try.
fn plan_and_save(
  caller: Staff<Text>,
  request: Request,
  new: NewBooking,
  replaced: Str?,
) -> Response {
  now = Clock.now()
  draft = database.read(request, state => {
    Draft.planned(new.plan(state, replaced, caller.id, now)) catch e { Draft.refused(e) }
  })

  database.write(request, caller, (state, tx) => {
    if replaced is some(old_id) { check_upcoming(state, old_id, tx.now) }
    id: Text = replaced else tx.new_id()
    if replaced is none and state.bookings.has(id) { panic("a new id is in use") }
    var booking = draft.booking()
    if not state.save_booking(id, booking, tx.now) {
      // Something else was saved meanwhile, its first minute has passed, or the clock was set back.
      booking = new.plan(state, replaced, tx.user_id, tx.now)
      if not state.fits_layout_during(booking.span(), except: id) { fail clock_set_back() }
      if not state.save_booking(id, booking, tx.now) { panic("the planner's booking isn't safe") }
    }

    view = views.of_booking(id, booking, state.garments_of(booking))
    http.json_of(if replaced is none { 201 } else { 200 }, view)
  })
}

fn preview_revision(
  caller: Staff<Text>,
  request: Request,
  id: Str,
  new: NewRevision,
) -> BookingView {
  now = Clock.now()
  database.read(request, state => {
    booking = new.plan(state, id, caller.id, now)
    views.of_booking(id, booking, state.garments_of(booking))
  })
}

// This plans before the change too, as `plan_and_save` does.
fn revise(caller: Staff<Text>, request: Request, id: Str, new: NewRevision) -> Response {
  now = Clock.now()
  draft = database.read(request, state => {
    Draft.planned(new.plan(state, id, caller.id, now)) catch e { Draft.refused(e) }
  })

  database.write(request, caller, (state, tx) => {
    var booking = draft.booking()
    if not state.save_booking(id, booking, tx.now) {
      booking = new.plan(state, id, tx.user_id, tx.now)
      if booking.span_from(booking.planned_from()) is some(span)
          and not state.fits_layout_during(span, except: id) {
        fail clock_set_back()
      }

      if not state.save_booking(id, booking, tx.now) { panic("the revised booking isn't safe") }
    }

    http.json_of(200, views.of_booking(id, booking, state.garments_of(booking)))
  })
}

fn check_upcoming(state: State, id: Str, now: Moment) {
  if error.found(state.bookings.get(id)).stage(now) is not :upcoming { fail already_begun() }
}

fn already_begun() -> error.Error {
  error.conflict("that booking has begun", code: "already_begun")
}
