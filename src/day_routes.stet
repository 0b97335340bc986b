// The routes that show one day, across all of its bookings.
import error
import json { Json }
import time
import server/http { Request, SignedIn }
import server/verbs { Verbs }
import ./minute { Span, day_of }
import ./name { Name }
import ./outing { Outing }
import ./state { database, State }
import ./views { BookingSummary, GarmentCount, Itinerary, Stock, TurnView }

pub fn add_routes(edit router: http.Router<Text>) {
  router.read("GET /bookings", list_bookings)
  router.read("GET /people/:name/itinerary", show_person)
  router.read("GET /carts/:name/itinerary", show_cart)
  router.read("GET /airlocks/:name/turns", list_turns)
  router.read("GET /garments", list_garments)
}

data Day is http.Query { date: time.Date }

fn Day.span(self) -> Span { day_of(@date) }

// The day's outings that pass this test, each with the garments that its booking was given.
fn Day.outings(self, state: State, is_wanted: fn(Outing) -> Bool) -> List<Itinerary> {
  var found = List<Itinerary>()
  state.visit_bookings(@span(), (_, booking) => {
    garments = state.garments_of(booking)
    for outing in booking.plan.outings {
      if outing.span().overlaps(@span()) and is_wanted(outing) {
        found.push(views.of_outing(outing, garments))
      }
    }
  })

  found
}

data Bookings is Json { bookings: List<BookingSummary> }

fn list_bookings(_: SignedIn<Text>, request: Request, day: Day) -> Bookings {
  database.read(request, state => {
    var found = List<BookingSummary>()
    state.visit_bookings(day.span(), (id, booking) => found.push(views.summary(id, booking)))
    Bookings { bookings: found.sorted_by(summary => summary.start.minute) }
  })
}

// An outing that crosses midnight is shown whole, on both days.
fn show_person(_: SignedIn<Text>, request: Request, name: Name, day: Day) -> Itinerary {
  database.read(request, state => {
    if not state.people.has(name) { fail error.not_found() }
    views.joined(name, day.outings(state, outing => outing.person == name))
  })
}

data CartOutings is Json { cart: Name, outings: List<Itinerary> }

fn show_cart(_: SignedIn<Text>, request: Request, name: Name, day: Day) -> CartOutings {
  database.read(request, state => {
    if not state.carts.has(name) { fail error.not_found() }
    outings = day.outings(state, outing => outing.cart?.name == name)
    CartOutings { cart: name, outings: outings.sorted_by(outing => outing.steps[0].start.minute) }
  })
}

data Turns is Json { turns: List<TurnView> }

// A turn, and the garments for it, belong to the day on which it starts.
fn list_turns(_: SignedIn<Text>, request: Request, name: Name, day: Day) -> Turns {
  database.read(request, state => {
    if not state.plant.airlocks.has(name) { fail error.not_found() }
    turns = views.turns(state.outings_during(day.span()), name)
    Turns { turns: turns.filter(turn => day.span().has(turn.start.minute)) }
  })
}

data GarmentList is Json { garments: List<GarmentCount> }

fn list_garments(_: SignedIn<Text>, request: Request, day: Day) -> GarmentList {
  database.read(request, state => {
    var stock = Stock()
    state.visit_bookings(day.span(), (_, booking) => {
      stock.add(booking, state.garments_of(booking), day.span())
    })

    GarmentList { garments: stock.lines() }
  })
}
