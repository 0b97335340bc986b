// Fills the built server with bookings, and checks that it can still be used.
import exec
import json
import web
import ./built_server {
  Airlock, Booking, Cart, Door, Member, NewBooking, Person, Plant, Room, Task, grades,
}

const people = 600

// One room of each grade, in a row, with space for everyone. Each room is named for its grade.
fn roomy_plant() -> Plant {
  Plant {
    rooms: Map.of(grades, grade => (grade, Room { grade, capacity: 1_000 })),
    doors: [Door { from: "outside", to: "unclassified" }],
    airlocks: Map.of([1, 2, 3, 4], i => {
      (from, to) = (grades[i - 1], grades[i])
      ("to-{to}", Airlock { from, to, capacity: 1_000 })
    }),
    garments: Map.of(grades[1..], grade => (grade, ["gloves"])),
  }
}

// A minute's work for everyone, in 30 teams of 20.
fn for_everyone(room: Str, from: Moment, with_carts: Bool) -> NewBooking {
  tasks = List.filled_by(30, i => {
    team = List.filled_by(20, seat => {
      n = i * 20 + seat
      Member { person: "person-{n}", cart: if with_carts { "cart-{n}" } else { none } }
    })

    Task { name: "task-{i}", room, minutes: 1, team }
  })

  NewBooking { from, tasks }
}

fn book_a_year(api: web.Client) {
  for day in 1..=365 {
    wish = for_everyone("unclassified", Clock.now() + 24h * day, with_carts: true)
    _ = api.post_json<Booking>("/bookings", json.encode(wish))
  }
}

// However much is booked, each route that changes something still has time to.
fn make_every_change(api: web.Client) {
  wish = json.encode(for_everyone("iso8", Clock.now() + 1h, with_carts: false))
  id = api.post_json<Booking>("/bookings", wish).id
  _ = api.request("/bookings/{id}", web.Request { method: "PUT", body: :json(wish) })
  _ = api.request("/bookings/{id}", web.Request { method: "DELETE" })

  // Every booking is looked at, to see that it doesn't need these.
  _ = api.post_json<Person>("/people", json.encode(Person { name: "spare", full_name: "Spare" }))
  _ = api.post_json<Cart>("/carts", json.encode(Cart { name: "spare", load: "clean" }))
  _ = api.request("/people/spare", web.Request { method: "DELETE" })
  _ = api.request("/carts/spare", web.Request { method: "DELETE" })

  var plant = roomy_plant()
  plant.garments["iso8"] = ["smock"]
  built_server.put_plant(api, plant)
}

fn main() {
  api = built_server.supervisor()
  server = built_server.start()
  built_server.put_plant(api, roomy_plant())
  built_server.add_roster(api, people)
  book_a_year(api)
  make_every_change(api)
  if exec.stop(server, :term, 10s) is not :exited(0) { panic("the server didn't stop cleanly") }
}
