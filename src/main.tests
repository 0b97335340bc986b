// Runs the real server on a simulated network, disk and clock. The tests here call every route,
// and scenes/ has the rest, by subject.
import json
import server/access_test { Customer }
import server/request_search
import server/scenarios
import ./cart { Cart }
import ./plant { Airlock, Grade, Plant, Room }
import ./replies { wish_json }
import ./samples { bin, task_for }
import ./task { Task }
import ./scenes/calls { client, minute_at, minute_in, wish_from }
import ./scenes/setups { add_to_roster, fit_with, set_up_plant }

with scenarios

pub fn with_server(scene: fn()) { with_server_on([], scene) }

pub fn with_server_on(files: [(Str, [u8])], scene: fn()) {
  scenarios.run(
    main,
    settings: [
      "SUPERVISOR_TOKENS=sofia:token-of-sofia-0123456789,marco:token-of-marco-0123456789",
      "VIEWER_TOKENS=screen:token-of-screen-0123456789",
    ],
    files: files,
    scene,
  )
}

fn with_plant(scene: fn()) {
  with_server(() => {
    _ = set_up_plant()
    scene()
  })
}

// The sample plant, with a first room of this grade.
fn plant_with_annex(grade: Grade) -> Plant {
  var plant = samples.sample_plant() catch _ { panic("the sample is valid") }
  rooms = replace(edit plant.rooms, Map())
  plant.rooms["annex"] = Room { grade, capacity: 1 }
  for name, room in rooms { plant.rooms[name] = room }
  plant.airlocks["side"] = Airlock { from: "lobby", to: "annex", capacity: 1, change_minutes: 1 }
  (plant.garments.iso6, plant.garments.iso5) = (["hood"], ["goggles"])
  plant
}

// Everyone works in the one plant, so the callers differ only in their roles.
fn set_up_callers(name: Str) -> Customer {
  (sofia, screen) = (client("sofia"), client("screen"))
  for grade in Grade.all {
    _ = sofia.put("/plant", json.encode(plant_with_annex(grade)))
  }

  add_to_roster([name], [Cart { name, load: :clean }])
  wanted = [fit_with(bin), Task { ..task_for(["ana"], "pack", "packing"), after: ["fit"] }]
  wish = wish_from("08:00", wanted, until: "17:00")
  _ = sofia.post("/plans", wish)
  booked = "/bookings/{sofia.post("/bookings", wish).text_at("id")}"
  from = minute_in(sofia.put(booked, wish).text_at("tasks.0.start"))
  for route in ["plans", "revisions"] {
    _ = sofia.post("{booked}/{route}", wish_json(wanted, from, minute_at("17:00")))
  }

  for path in [
    "/bookings", "/garments", "/people/ana/itinerary", "/carts/bin/itinerary",
    "/airlocks/inner/turns",
  ] {
    _ = sofia.get("{path}?date=2027-03-01")
  }

  Customer { people: [sofia, screen], refused: [(screen, "POST PUT DELETE /*")] }
}

test "a viewer can change nothing, and a stranger can see nothing" {
  set_time_limit(5m)
  access_test.run(with_plant, set_up_callers, [:shared("/*")])
}

test "no sequence of requests breaks a rule" (seed: request_search.Seed) {
  set_time_limit(5m)
  request_search.run(with_plant, seed, set_up_callers)
}
