// Fills the built server with bookings, and checks that it can still be used.
import codec
import exec
import json { Json }
import time
import web
import ./built_server {
  Airlock, Booking, Cart, Door, Member, NewBooking, Person, Plant, Room, Task, grades,
}

const people = 600

fn longest_outfit() -> List<Text> { List.filled_by(20, i => "garment {i}".pad_end(200, '.')) }

// One room of each grade, in a row, with space for everyone. Each room is named for its grade.
fn roomy_plant() -> Plant {
  Plant {
    rooms: Map.of(grades, grade => (grade, Room { grade, capacity: 1_000 })),
    doors: [Door { from: "outside", to: "unclassified" }],
    airlocks: Map.of([1, 2, 3, 4], i => {
      (from, to) = (grades[i - 1], grades[i])
      ("to-{to}", Airlock { from, to, capacity: 1_000 })
    }),
    garments: Map.of(grades[1..], grade => (grade, longest_outfit())),
  }
}

// A minute's work for everyone, in 30 teams of 20.
fn for_everyone(room: Str, from: Moment, with_carts: Bool) -> NewBooking {
  tasks = List.filled_by(30, i => {
    team = List.filled_by(20, seat => {
      n = i * 20 + seat
      Member { person: "person-{n}", cart: if with_carts { "cart-{n}" } else { none } }
    })

    Task { name: "task-{i}", room, minutes: 1, team }
  })

  NewBooking { from, tasks }
}

fn book_a_year(api: web.Client) {
  for day in 1..=365 {
    wish = for_everyone("unclassified", Clock.now() + 24h * day, with_carts: true)
    _ = api.post_json<Booking>("/bookings", json.encode(wish))
  }
}

const rounds = 20

// Sends everyone to the cleanest room and back, round after round.
fn book_a_busy_day(api: web.Client, date: time.Date) {
  midnight = time.parse("{date}T00:00:00-06:00") else panic("that's a time")
  wish = json.encode(for_everyone("iso5", midnight, with_carts: false))
  for _ in 0..rounds { _ = api.post("/bookings", :json(wish)) }
}

// Returns the list that has this name in the reply.
fn listed(api: web.Client, path: Url, name: Str) -> List<json.RawJson> {
  api.get(path).json().at(name).decode<List<json.RawJson>>()
}

data GarmentCount is Json { count: Int }
data Turn is Json { people: List<Text> }

// Each view of the day can be read, and leaves nothing out.
fn read_the_day(api: web.Client, date: time.Date) {
  if listed(api, "/bookings?date={date}", "bookings").size != rounds { panic("a booking is lost") }

  // A round has 8 turns, 9 walks, the task and the minute outside.
  steps = listed(api, "/people/person-0/itinerary?date={date}", "steps")
  if steps.size != rounds * 19 { panic("a step is lost") }
  if not listed(api, "/carts/cart-0/itinerary?date={date}", "outings").is_empty() {
    panic("a cart is booked")
  }

  turns = listed(api, "/airlocks/to-iso5/turns?date={date}", "turns")
  seats = turns.sum(turn => turn.decode<Turn>().people.size)
  if seats != 2 * rounds * people { panic("the turns are miscounted") }

  lines = listed(api, "/garments?date={date}", "garments")
  counts = lines.map(line => line.decode<GarmentCount>().count)
  if counts != List.filled(4 * 20, rounds * people) { panic("the garments are miscounted") }
}

// Sends a change and then retries it, which has to give the same reply. Returns that.
fn change(api: web.Client, method: Str, path: Url, body: web.Body = :empty) -> List<u8> {
  key = codec.hex(Random.bytes(16))
  call = web.Request { method, headers: [("idempotency-key", key)], body }
  (reply, retry) = (api.request(path, call), api.request(path, call))
  if retry.full_body() != reply.full_body() { panic("a retry got another reply") }
  copy reply.full_body()
}

// However much is booked, each route that changes something still has time to.
fn make_every_change(api: web.Client) {
  // This one's reply takes 10 MB.
  wish = json.encode(for_everyone("iso5", Clock.now() + 1h, with_carts: false))
  Booking { id, start, .. } = json.decode<Booking>(change(api, "POST", "/bookings", :json(wish)))
  revision = json.encode(for_everyone("iso6", start + 10m, with_carts: false))
  _ = change(api, "POST", "/bookings/{id}/revisions", :json(revision))
  _ = change(api, "PUT", "/bookings/{id}", :json(wish))
  _ = change(api, "DELETE", "/bookings/{id}")

  // Every booking is looked at, to see that it doesn't need these.
  _ = change(api, "POST", "/people", :json(json.encode(Person { name: "spare", full_name: "S" })))
  _ = change(api, "POST", "/carts", :json(json.encode(Cart { name: "spare", load: "clean" })))
  _ = change(api, "DELETE", "/people/spare")
  _ = change(api, "DELETE", "/carts/spare")

  var plant = roomy_plant()
  plant.garments["iso8"] = ["smock"]
  _ = change(api, "PUT", "/plant", :json(json.encode(plant)))
}

fn main() {
  api = built_server.supervisor()
  server = built_server.start()
  built_server.put_plant(api, roomy_plant())
  built_server.add_roster(api, people)

  busy_day = time.date(Clock.now() + 72h)
  book_a_busy_day(api, busy_day)
  read_the_day(api, busy_day)

  book_a_year(api)
  make_every_change(api)
  if exec.stop(server, :term, 10s) is not :exited(0) { panic("the server didn't stop cleanly") }
}
