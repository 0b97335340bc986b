// Sends the built server the largest layout and the largest booking that it allows, and then checks
// that the booking and its reply are really on the disk.
import exec
import json
import web
import ./built_server {
  Airlock, Booking, Door, Member, NewBooking, Plant, Room, Task, grades, start,
}

// Five rings of 20 rooms, one for each grade, with airlocks from each ring to the next.
fn largest_plant() -> Plant {
  numbers = List.filled_by(100, i => i)
  Plant {
    rooms: Map.of(numbers, i => ("room-{i}", Room { grade: grades[i / 20] })),
    doors: List.filled_by(200, i => {
      (room, stride) = (i / 2, if i % 2 == 0 { 1 } else { 5 })
      from = if i == 1 { "outside" } else { "room-{room}" }
      Door { from, to: "room-{room / 20 * 20 + (room + stride) % 20}" }
    }),
    airlocks: Map.of(numbers, i => {
      ("airlock-{i}", Airlock { from: "room-{i % 80}", to: "room-{i % 80 + 20}" })
    }),
    garments: Map.of(grades[1..], grade => (grade, List.filled_by(20, i => "{grade} garment {i}"))),
  }
}

// 30 tasks for 20 people each, out of 100. Every tenth person has a cart.
fn largest_booking() -> NewBooking {
  tasks = List.filled_by(30, i => {
    team = List.filled_by(20, seat => {
      n = (i * 13 + seat * 3) % 100
      Member { person: "person-{n}", cart: if n % 10 == 0 { "cart-{n}" } else { none } }
    })

    Task { name: "task-{i}", room: "room-{i * 37 % 100}", minutes: 10, team }
  })

  NewBooking { from: Clock.now() + 24h, tasks }
}

fn main() {
  api = built_server.supervisor()
  var server = start()
  built_server.put_plant(api, largest_plant())
  built_server.add_roster(api, 100)

  wish = json.encode(largest_booking())
  call = web.Request { method: "POST", headers: [("idempotency-key", "1")], body: :json(wish) }
  reply = api.request("/bookings", call)
  booking = json.decode<Booking>(reply.full_body())
  if booking.itineraries.size != 100 { panic("someone has no itinerary") }

  _ = exec.stop(server, :kill, 0s)
  server = start()
  if api.get_json<Booking>("/bookings/{booking.id}") != booking { panic("the booking is lost") }
  retry = api.request("/bookings", call)
  if retry.full_body() != reply.full_body() { panic("a retry got another reply") }
  if exec.stop(server, :term, 10s) is not :exited(0) { panic("the server didn't stop cleanly") }
}
