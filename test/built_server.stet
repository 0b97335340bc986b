// What the scripts share: how to start and call the built server, and its JSON.
import exec
import json { Json }
import settings
import web

const token: Literal = "token-of-sofia-0123456789"
pub const grades = ["unclassified", "iso8", "iso7", "iso6", "iso5"]

pub data Room { grade: Text, capacity: Int = 40, walk_minutes: Int = 1 }
pub Room is Json

pub data Door { from: Text, to: Text, one_way: Bool = false }
pub Door is Json

pub data Airlock {
  from: Text,
  to: Text,
  capacity: Int = 2,
  cart_capacity: Int = 1,
  change_minutes: Int = 4,
  pass_minutes: Int = 1,
  one_way: Bool = false,
}

pub Airlock is Json

pub data Plant {
  rooms: Map<Text, Room>,
  doors: List<Door>,
  airlocks: Map<Text, Airlock>,
  garments: Map<Text, List<Text>>,
}

pub Plant is Json

pub data Person { name: Text, full_name: Text }
pub Person is Json

pub data Cart { name: Text, load: Text }
pub Cart is Json

pub data Member { person: Text, cart: Text?, carries: Text? = none }
pub Member is Json

pub data Task {
  name: Text,
  room: Text,
  minutes: Int,
  team: List<Member>,
  not_before: Moment? = none,
}

pub Task is Json

// A revision is sent in the same form.
pub data NewBooking { from: Moment, tasks: List<Task> }
pub NewBooking is Json

pub data Itinerary { person: Text, steps: List<json.RawJson> }
pub Itinerary is Json

pub data Booking {
  id: Text = "",  // A new booking's preview has none.
  start: Moment,
  end: Moment,
  tasks: List<json.RawJson>,
  changes: Int,
  itineraries: List<Itinerary>,
}

pub Booking is Json

// Five rings of 20 rooms, one for each grade, with airlocks from each ring to the next.
pub fn largest_plant() -> Plant {
  numbers = List.filled_by(100, i => i)
  Plant {
    rooms: Map.of(numbers, i => ("room-{i}", Room { grade: grades[i / 20] })),
    doors: List.filled_by(200, i => {
      (room, stride) = (i / 2, if i % 2 == 0 { 1 } else { 5 })
      from = if i == 1 { "outside" } else { "room-{room}" }
      Door { from, to: "room-{room / 20 * 20 + (room + stride) % 20}" }
    }),
    airlocks: Map.of(numbers, i => {
      ("airlock-{i}", Airlock { from: "room-{i % 80}", to: "room-{i % 80 + 20}" })
    }),
    garments: Map.of(grades[1..], grade => (grade, List.filled_by(20, i => "{grade} garment {i}"))),
  }
}

// Starts the server, and waits until it says that it's ready.
pub fn start() -> exec.Child {
  program = settings.program("PROGRAM") else panic("PROGRAM isn't set")
  options = exec.Start {
    output: :pipe,
    error: :inherit,
    settings: [exec.EnvVar { name: "SUPERVISOR_TOKENS", value: "sofia:{token}" }],
    overrides: exec.any_environment(),
  }

  :started(server) = exec.start(program, options) else panic("the server didn't start")
  if Exec.stream(server, :output)?.next() is none { panic("the server didn't start") }
  server
}

pub fn supervisor() -> web.Client {
  url = settings.url("URL") else panic("URL isn't set")
  web.Client { site: web.site(url), auth: web.bearer_from_secret(token, url) }
}

pub fn put_plant(api: web.Client, plant: Plant) {
  _ = api.request("/plant", web.Request { method: "PUT", body: :json(json.encode(plant)) })
}

// Adds person-0 and cart-0, person-1 and cart-1, and so on. Every twentieth cart is for waste.
pub fn add_roster(api: web.Client, size: Int) {
  for n in 0..size {
    person = Person { name: "person-{n}", full_name: "{n}" }
    _ = api.post_json<Person>("/people", json.encode(person))

    load = if n % 20 == 0 { "waste" } else { "clean" }
    _ = api.post_json<Cart>("/carts", json.encode(Cart { name: "cart-{n}", load }))
  }
}
