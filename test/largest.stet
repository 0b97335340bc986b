// Sends the built server the largest layout, booking and revision that it allows, and checks that
// they and the booking's reply are really on the disk.
import exec
import json { Json }
import web
import ./built_server { Booking, Member, NewBooking, Task, largest_plant, start }

// 30 tasks for 20 people each, out of 100. Every tenth person has a cart, and two in ten carry
// something, which is clean for one task and waste for another.
fn largest_booking() -> NewBooking {
  tasks = List.filled_by(30, i => {
    team = List.filled_by(20, seat => {
      n = (i * 13 + seat * 3) % 100
      load: Text = if (i + n) % 2 == 0 { "clean" } else { "waste" }
      Member {
        person: "person-{n}",
        cart: if n % 10 == 0 { "cart-{n}" } else { none },
        carries: if n % 10 is 1 | 2 { load } else { none },
      }
    })

    Task { name: "task-{i}", room: "room-{i * 37 % 100}", minutes: 10, team }
  })

  NewBooking { from: Clock.now() + 24h, tasks }
}

// Once every task has started, this adds as many again. Half way through those, it calls them off.
fn revise(api: web.Client, booking: Booking) -> Booking {
  starts = booking.tasks.map(task => task.decode<TaskStart>().start)
  from = (starts.max() else panic("it has tasks")) + 1m
  tasks = largest_booking().tasks.map(task => Task { ..task, name: "more-{task.name}" })
  wish = json.encode(NewBooking { from, tasks })
  preview = api.post_json<Booking>("/bookings/{booking.id}/plans", wish)
  longer = api.post_json<Booking>("/bookings/{booking.id}/revisions", wish)
  if longer.tasks.size != 60 or longer != preview { panic("the revision isn't as previewed") }

  call_off = NewBooking { from: from + (longer.end - from) / 2, tasks: [] }
  shorter = api.post_json<Booking>("/bookings/{booking.id}/revisions", json.encode(call_off))
  if shorter.end >= longer.end { panic("calling off got nobody out sooner") }
  shorter
}

data TaskStart is Json { start: Moment }

fn main() {
  api = built_server.supervisor()
  var server = start()
  built_server.put_plant(api, largest_plant())
  built_server.add_roster(api, 100)

  wish = json.encode(largest_booking())
  call = web.Request { method: "POST", headers: [("idempotency-key", "1")], body: :json(wish) }
  reply = api.request("/bookings", call)
  booking = json.decode<Booking>(reply.full_body())
  if booking.itineraries.size != 100 { panic("someone has no itinerary") }

  _ = exec.stop(server, :kill, 0s)
  server = start()
  if api.get_json<Booking>("/bookings/{booking.id}") != booking { panic("the booking is lost") }
  retry = api.request("/bookings", call)
  if retry.full_body() != reply.full_body() { panic("a retry got another reply") }

  revised = revise(api, booking)
  _ = exec.stop(server, :kill, 0s)
  server = start()
  if api.get_json<Booking>("/bookings/{booking.id}") != revised { panic("a revision is lost") }
  if exec.stop(server, :term, 10s) is not :exited(0) { panic("the server didn't stop cleanly") }
}
