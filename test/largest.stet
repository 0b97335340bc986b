// Sends the built server the largest layout and the largest booking that it allows, and then checks
// that the booking is really on the disk.
import exec
import json { Json }
import settings
import web

const token: Literal = "token-of-sofia-0123456789"
const grades = ["unclassified", "iso8", "iso7", "iso6", "iso5"]

data Room is Json { grade: Text, capacity: Int = 40 }
data Door is Json { from: Text, to: Text }

data Airlock is Json {
  from: Text,
  to: Text,
  capacity: Int = 2,
  cart_capacity: Int = 1,
  change_minutes: Int = 4,
}

data Plant is Json {
  rooms: Map<Text, Room>,
  doors: List<Door>,
  airlocks: Map<Text, Airlock>,
  garments: Map<Text, List<Text>>,
}

data Person is Json { name: Text, full_name: Text }
data Cart is Json { name: Text, load: Text }
data Member is Json { person: Text, cart: Text? }
data Task is Json { name: Text, room: Text, minutes: Int, team: List<Member> }
data NewBooking is Json { from: Moment, tasks: List<Task> }
data Itinerary is Json { person: Text, steps: List<json.RawJson> }
data Booking is Json { id: Text, changes: Int, itineraries: List<Itinerary> }

// Five rings of 20 rooms, one for each grade, with airlocks from each ring to the next.
fn largest_plant() -> Plant {
  numbers = List.filled_by(100, i => i)
  Plant {
    rooms: Map.of(numbers, i => ("room-{i}", Room { grade: grades[i / 20] })),
    doors: List.filled_by(200, i => {
      (room, stride) = (i / 2, if i % 2 == 0 { 1 } else { 5 })
      from = if i == 1 { "outside" } else { "room-{room}" }
      Door { from, to: "room-{room / 20 * 20 + (room + stride) % 20}" }
    }),
    airlocks: Map.of(numbers, i => {
      ("airlock-{i}", Airlock { from: "room-{i % 80}", to: "room-{i % 80 + 20}" })
    }),
    garments: Map.of(grades[1..], grade => (grade, List.filled_by(20, i => "{grade} garment {i}"))),
  }
}

// 30 tasks for 20 people each, out of 100. Every tenth person has a cart.
fn largest_booking() -> NewBooking {
  tasks = List.filled_by(30, i => {
    team = List.filled_by(20, seat => {
      n = (i * 13 + seat * 3) % 100
      Member { person: "person-{n}", cart: if n % 10 == 0 { "cart-{n}" } else { none } }
    })

    Task { name: "task-{i}", room: "room-{i * 37 % 100}", minutes: 10, team }
  })

  NewBooking { from: Clock.now() + 24h, tasks }
}

// Starts the server, and waits until it says that it's ready.
fn start() -> exec.Child {
  program = settings.program("PROGRAM") else panic("PROGRAM isn't set")
  options = exec.Start {
    output: :pipe,
    error: :inherit,
    settings: [exec.EnvVar { name: "SUPERVISOR_TOKENS", value: "sofia:{token}" }],
    overrides: exec.any_environment(),
  }

  :started(server) = exec.start(program, options) else panic("the server didn't start")
  if Exec.stream(server, :output)?.next() is none { panic("the server didn't start") }
  server
}

fn main() {
  url = settings.url("URL") else panic("URL isn't set")
  api = web.Client { site: web.site(url), auth: web.bearer_from_secret(token, url) }
  var server = start()
  _ = api.request("/plant", web.Request {
    method: "PUT",
    body: :json(json.encode(largest_plant())),
  })

  for n in 0..100 {
    _ = api.post_json<Person>("/people", json.encode(Person {
      name: "person-{n}",
      full_name: "{n}",
    }))

    load = if n % 20 == 0 { "waste" } else { "clean" }
    _ = api.post_json<Cart>("/carts", json.encode(Cart { name: "cart-{n}", load }))
  }

  booking = api.post_json<Booking>("/bookings", json.encode(largest_booking()))
  if booking.itineraries.size != 100 { panic("someone has no itinerary") }

  _ = exec.stop(server, :kill, 0s)
  server = start()
  if api.get_json<Booking>("/bookings/{booking.id}") != booking { panic("the booking is lost") }
  if exec.stop(server, :term, 10s) is not :exited(0) { panic("the server didn't stop cleanly") }
}
