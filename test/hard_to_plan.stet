// Sends the built server requests that take the planner many tries, and checks that each is
// answered in time.
import exec
import json { Json }
import time
import web
import ./built_server { Airlock, Booking, Door, Member, NewBooking, Plant, Room, Task }

// README.md's layout, with rooms for 20, slower airlocks, and 97 more rooms off "packing".
fn sprawling_plant() -> Plant {
  var plant = Plant {
    rooms: Map.of_pairs([
      ("lobby", Room { grade: "unclassified", capacity: 20 }),
      ("packing", Room { grade: "iso8", capacity: 20 }),
      ("assembly", Room { grade: "iso7", capacity: 20, walk_minutes: 2 }),
    ]),
    doors: [Door { from: "outside", to: "lobby" }],
    airlocks: Map(),
    garments: Map.of_pairs([("iso8", ["smock"]), ("iso7", ["coverall"])]),
  }

  plant.airlocks["gowning"] = Airlock { from: "lobby", to: "packing", capacity: 1, pass_minutes: 2 }
  plant.airlocks["inner"] = Airlock {
    from: "packing",
    to: "assembly",
    cart_capacity: 0,
    change_minutes: 6,
    pass_minutes: 3,
  }

  for n in 0..97 {
    plant.rooms["room-{n}"] = Room { grade: "iso8", capacity: 4 }
    plant.doors.push(Door { from: "packing", to: "room-{n}" })
  }

  plant
}

// Its team is `size` people, from person number `first` on.
fn task_for(first: Int, size: Size, name: Text, room: Text, minutes: Int) -> Task {
  team = List.filled_by(size, i => Member { person: "person-{first + i}", cart: none })
  Task { name, room, minutes, team }
}

fn midnight_in(days: Int) -> Moment {
  time.parse("{time.date(Clock.now() + 24h * days)}T00:00:00-06:00") else panic("that's a time")
}

fn book(api: web.Client, from: Moment, tasks: [Task]) -> Booking {
  api.post_json<Booking>("/bookings", json.encode(NewBooking { from, tasks }))
}

// The lobby is full twice that day, so the tasks are put off again and again, in most orders.
fn book_six_tasks(api: web.Client) {
  built_server.put_plant(api, sprawling_plant())
  from = midnight_in(2)
  _ = book(api, from + 5h, [task_for(20, 20, "visit", "lobby", 120)])
  _ = book(api, from + 9h + 30m, [task_for(20, 20, "visit", "lobby", 240)])
  tasks: List<Task> = [
    task_for(6, 1, "a", "packing", 10),
    task_for(0, 8, "b", "assembly", 5),
    task_for(2, 1, "c", "packing", 10),
    Task { ..task_for(0, 20, "d", "assembly", 10), not_before: from + 5h },
    task_for(14, 1, "e", "packing", 30),
    Task { ..task_for(0, 20, "f", "packing", 120), not_before: from + 7h },
  ]

  wish = json.encode(NewBooking { from, tasks })
  paths: List<Url> = ["/plans", "/bookings"]
  for path in paths {
    sent = Clock.monotonic()
    booking = api.post_json<Booking>(path, wish)
    if Clock.monotonic() - sent > 10s { panic("six tasks took over 10 seconds") }
    if booking.end != from + 14h + 11m { panic("six tasks got another plan") }
  }
}

data Refusal is Json { error: Text, message: Text }

// Books 30 short tasks, by turns for 20 people and for one of them, while the only way out is
// blocked for ten hours. Each is `stride` rooms on from the last. Returns whether they're booked.
fn book_behind_a_block(api: web.Client, from: Moment, stride: Int) -> Bool {
  _ = book(api, from + 100m, [task_for(20, 20, "block", "room-5", 600)])
  tasks = List.filled_by(30, i => {
    (first, size) = if i % 2 == 0 { (0, 20) } else { (i * 7 % 20, 1) }
    task_for(first, size, "task-{i}", "room-{(20 + i * stride) % 100}", 2)
  })

  body: web.Body = :json(json.encode(NewBooking { from, tasks }))
  :response(reply) = api.send("/bookings", web.Request { method: "POST", body, timeout: 60s })
    else panic("there was no answer")

  if reply.status == 201 { return true }
  if reply.status != 409 { panic("a hard booking got neither a plan nor a refusal") }
  refusal = json.decode<Refusal>(reply.full_body())
  if refusal.error != "too_hard_to_plan" or not refusal.message.contains("split the work") {
    panic("the refusal doesn't say what to do")
  }

  day = api.get("/bookings?date={time.date(from)}").json().at("bookings")
  if day.decode<List<json.RawJson>>().size != 1 { panic("a refused booking was saved") }
  false
}

fn book_ever_harder(api: web.Client) {
  var plant = built_server.largest_plant()
  for name in plant.rooms.keys() { plant.rooms[name].capacity = 20 }
  built_server.put_plant(api, plant)
  are_booked =
    [1, 37, 13, 11].map(stride => book_behind_a_block(api, midnight_in(2 * stride), stride))
  if not are_booked[0] { panic("an easier one was refused") }
  if not are_booked.has(false) { panic("none was too hard, so the refusal isn't tested") }
}

// The only exit lets one person out each minute, and 600 people are given new tasks.
fn revise_behind_a_queue(api: web.Client) {
  var plant = built_server.largest_plant()
  for name in plant.rooms.keys() { plant.rooms[name].capacity = 1_000 }
  for name in plant.airlocks.keys() { plant.airlocks[name].capacity = 20 }
  plant.doors[1].one_way = true
  plant.airlocks["airlock-99"] = Airlock {
    from: "room-0",
    to: "outside",
    capacity: 1,
    one_way: true,
  }

  built_server.put_plant(api, plant)

  from = midnight_in(2)
  tasks =
    List.filled_by(30, i => task_for(i * 20, 20, "task-{i}", "room-{i * 37 % 100}", 100 + i * 20))
  id = book(api, from, tasks).id
  more =
    List.filled_by(30, i => Task { ..tasks[i], name: "more-{i}", minutes: 10 + i * 7 % 30 * 6 })
  for wanted in [more, []] {
    wish = json.encode(NewBooking { from: from + 90m, tasks: wanted })
    _ = api.request("/bookings/{id}/revisions", web.Request {
      method: "POST",
      body: :json(wish),
      timeout: 60s,
    })
  }
}

// Cancels what's booked for the day after tomorrow, so that the layout can change.
fn clear_the_day(api: web.Client) {
  day = api.get("/bookings?date={time.date(midnight_in(2))}").json()
  for booking in day.at("bookings").items() {
    _ = api.request("/bookings/{booking.at("id").text()}", web.Request { method: "DELETE" })
  }
}

fn main() {
  api = built_server.supervisor()
  server = built_server.start()
  built_server.add_roster(api, 600)
  book_six_tasks(api)
  clear_the_day(api)
  revise_behind_a_queue(api)
  clear_the_day(api)
  book_ever_harder(api)
  if exec.stop(server, :term, 10s) is not :exited(0) { panic("the server didn't stop cleanly") }
}
