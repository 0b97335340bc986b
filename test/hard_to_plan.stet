// Sends the built server requests that take the planner many tries, and checks that each is
// answered in time.
import exec
import json
import time
import web
import ./built_server { Airlock, Booking, Door, Member, NewBooking, Plant, Room, Task }

// README.md's layout, with rooms for 20, slower airlocks, and 97 more rooms off "packing".
fn sprawling_plant() -> Plant {
  var plant = Plant {
    rooms: Map.of_pairs([
      ("lobby", Room { grade: "unclassified", capacity: 20 }),
      ("packing", Room { grade: "iso8", capacity: 20 }),
      ("assembly", Room { grade: "iso7", capacity: 20, walk_minutes: 2 }),
    ]),
    doors: [Door { from: "outside", to: "lobby" }],
    airlocks: Map(),
    garments: Map.of_pairs([("iso8", ["smock"]), ("iso7", ["coverall"])]),
  }

  plant.airlocks["gowning"] = Airlock { from: "lobby", to: "packing", capacity: 1, pass_minutes: 2 }
  plant.airlocks["inner"] = Airlock {
    from: "packing",
    to: "assembly",
    cart_capacity: 0,
    change_minutes: 6,
    pass_minutes: 3,
  }

  for n in 0..97 {
    plant.rooms["room-{n}"] = Room { grade: "iso8", capacity: 4 }
    plant.doors.push(Door { from: "packing", to: "room-{n}" })
  }

  plant
}

// Its team is `size` people, from person number `first` on.
fn task_for(first: Int, size: Size, name: Text, room: Text, minutes: Int) -> Task {
  team = List.filled_by(size, i => Member { person: "person-{first + i}", cart: none })
  Task { name, room, minutes, team }
}

fn midnight_in(days: Int) -> Moment {
  time.parse("{time.date(Clock.now() + 24h * days)}T00:00:00-06:00") else panic("that's a time")
}

fn book(api: web.Client, from: Moment, tasks: [Task]) -> Booking {
  api.post_json<Booking>("/bookings", json.encode(NewBooking { from, tasks }))
}

// The lobby is full twice that day, so the tasks are put off again and again, in most orders.
fn book_six_tasks(api: web.Client) {
  from = midnight_in(2)
  _ = book(api, from + 5h, [task_for(20, 20, "visit", "lobby", 120)])
  _ = book(api, from + 9h + 30m, [task_for(20, 20, "visit", "lobby", 240)])
  tasks: List<Task> = [
    task_for(6, 1, "a", "packing", 10),
    task_for(0, 8, "b", "assembly", 5),
    task_for(2, 1, "c", "packing", 10),
    Task { ..task_for(0, 20, "d", "assembly", 10), not_before: from + 5h },
    task_for(14, 1, "e", "packing", 30),
    Task { ..task_for(0, 20, "f", "packing", 120), not_before: from + 7h },
  ]

  wish = json.encode(NewBooking { from, tasks })
  paths: List<Url> = ["/plans", "/bookings"]
  for path in paths {
    sent = Clock.monotonic()
    booking = api.post_json<Booking>(path, wish)
    if Clock.monotonic() - sent > 10s { panic("six tasks took over 10 seconds") }
    if booking.end != from + 14h + 11m { panic("six tasks got another plan") }
  }
}

fn main() {
  api = built_server.supervisor()
  server = built_server.start()
  built_server.put_plant(api, sprawling_plant())
  built_server.add_roster(api, 600)
  book_six_tasks(api)
  if exec.stop(server, :term, 10s) is not :exited(0) { panic("the server didn't stop cleanly") }
}
