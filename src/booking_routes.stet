// The routes that make and show bookings.
import error
import server/http { Request, Response, SignedIn, Staff }
import server/verbs { Verbs }
import ./booking { Booking }
import ./new_booking { NewBooking }
import ./state { database }
import ./views { BookingView }

pub fn add_routes(edit router: http.Router<Text>) {
  router.read("GET /bookings/:id", show)
  router.with(http.Options { cpu: 20s }, group => { group.write("POST /bookings", book) })
}

fn show(_: SignedIn<Text>, request: Request, id: Str) -> BookingView {
  database.read(request, state => {
    views.of_booking(id, error.found(state.bookings.get(id)), state.plant.garments)
  })
}

type Draft = planned(Booking) | refused(error.Error)

// Planning comes before the change, so that other writers don't wait for it. A refusal is raised
// inside the change all the same, or a retry would be refused on account of its own first try.
fn book(caller: Staff<Text>, request: Request, new: NewBooking) -> Response {
  now = Clock.now()
  draft = database.read(request, state => {
    Draft.planned(new.plan(state, caller.id, now)) catch e { Draft.refused(e) }
  })

  database.write(request, caller, (state, tx) => {
    id = tx.new_id()
    booking = match draft {
      :refused(e) => fail e
      :planned(planned) if state.accepts(id, planned, tx.now) => planned
      :planned(_) => new.plan(state, tx.user_id, tx.now)  // Something else was saved meanwhile.
    }

    state.bookings.insert(id, booking)
    http.json_of(201, views.of_booking(id, booking, state.plant.garments))
  })
}
