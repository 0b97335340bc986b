// Changing the layout, and taking away what a booking relies on.
import tasks
import server/scenarios { kill, start, wait }
import ../main { with_server }
import ../name { Name }
import ../plant { Plant }
import ../samples { bin, plant_json, task_for, task_with_cart }
import ./calls { book_from_seven, client, wish_from }
import ./setups { change_layout, layout_with, set_up_corridor, set_up_plant }

with scenarios

test "a layout is saved only if its parts fit together" {
  with_server(() => {
    sofia = client("sofia")
    expect sofia.put("/plant", plant_json).status() == 200

    refused = sofia.put("/plant", plant_json.replace(`"to": "testing"`, `"to": "hall"`))
    expect refused.status() == 400 and refused.text_at("field") == "doors[2]"

    kill()
    start([])
    expect client("screen").get("/plant").text_at("doors.2.to") == "testing"
  })
}

test "what a booking relies on can't be taken away until it has ended" {
  with_server(() => {
    sofia = set_up_plant()
    for sweep in [
      task_with_cart("ana", bin, "sweep", "lobby"),
      task_for(["beto"], "sweep", "lobby"),
    ] {
      expect sofia.post("/bookings", wish_from("08:00", [sweep])).status() == 201
    }

    smaller = layout_with(plant => plant.rooms["lobby"].capacity = 1)
    refused = sofia.put("/plant", smaller)
    expect refused.status() == 409 and refused.text_at("date") == "2027-03-01"
    expect sofia.delete("/people/ana").status() == 409
      and sofia.delete("/carts/bin").status() == 409

    wait(6h)
    expect sofia.put("/plant", smaller).status() == 200
    expect sofia.delete("/people/ana").status() == 204
      and sofia.delete("/carts/bin").status() == 204
  })
}

test "a layout has to fit a booking that's nearly a year away, behind a nearer one" {
  with_server(() => {
    sofia = set_up_plant()
    far = wish_from("08:00", [task_for(["ana", "beto"], "pack", "packing")])
      .replace("2027-03-01", "2028-02-29")
    for wish in [wish_from("08:00", [task_for(["ana"], "pack", "packing")]), far] {
      expect sofia.post("/bookings", wish).status() == 201
    }

    smaller = layout_with(plant => plant.rooms["packing"].capacity = 1)
    expect sofia.put("/plant", smaller).text_at("date") == "2028-02-29"
  })
}

test "a room that a booking uses can't be regraded, even to a dirtier grade" {
  (room, status) = each((Name("assembly"), 409), (Name("packing"), 200))
  with_server(() => {
    sofia = set_up_corridor()
    _ = book_from_seven([task_for(["ana"], "check", room)])
    reply = sofia.put("/plant", layout_with(plant => plant.rooms["assembly"].grade = :iso8))
    expect reply.status() == status
    if status == 409 {
      expect reply.text_at("error") == "bookings_in_the_way"
        and reply.text_at("date") == "2027-03-01"
    }
  })
}

test "a booking that races with a person's removal or a new layout never outlives what it needs" {
  with_server(() => {
    sofia = set_up_plant()
    statuses = simulate(only: [], () => tasks.map_index(3, i => match i {
      0 => sofia.post("/bookings", wish_from("08:00", [task_for(["ana"], "probe", "testing")]))
        .status()
      1 => sofia.delete("/people/ana").status()
      else => sofia.put("/plant", plant_json.replace("testing", "x-ray")).status()
    }))

    expect statuses is [201, 409, 409] | [400, 204, 200]
  })
}

fn swap_smock_for_apron(edit plant: Plant) { plant.garments.iso8[0] = "apron" }

test "new garments are for later bookings, and change no itinerary that was given out" {
  with_server(() => {
    sofia = set_up_plant()
    wish = wish_from("08:00", [task_with_cart("ana", bin, "pack", "packing")])
    path = "/bookings/{sofia.post("/bookings", wish).text_at("id")}"
    day_paths = ["/people/ana/itinerary", "/carts/bin/itinerary", "/garments"]
    paths = day_paths.map(each => "{each}?date=2027-03-01") + [path]
    given = paths.map(each => sofia.get(each).body)
    change_layout(swap_smock_for_apron)
    expect paths.map(each => sofia.get(each).body) == given

    later = sofia.post("/bookings", wish_from("08:00", [task_for(["beto"], "pack", "packing")]))
    expect later.json_at("itineraries.0.steps.1.put_on") == `["apron","gloves"]`
    expect sofia.get("/garments?date=2027-03-01").json_at("garments")
      == `[{"airlock":"gowning","garment":"apron","count":1},`
        + `{"airlock":"gowning","garment":"gloves","count":2},`
        + `{"airlock":"gowning","garment":"smock","count":1}]`

    expect sofia.put(path, wish).json_at("itineraries.0.steps.1.put_on") == `["apron","gloves"]`
  })
}

test "a booking that races with new garments keeps the ones in its reply" {
  with_server(() => {
    sofia = set_up_plant()
    with_aprons = layout_with(swap_smock_for_apron)
    answers = simulate(only: [], () => tasks.map_index(3, i => match i {
      0 => sofia.post("/bookings", wish_from("08:00", [task_for(["ana"], "pack", "packing")]))
      1 => sofia.post("/bookings", wish_from("08:00", [task_for(["beto"], "pack", "packing")]))
      else => client("marco").put("/plant", with_aprons)
    }))

    expect answers.map(answer => answer.status()) == [201, 201, 200]
    for booked in answers[..2] {
      expect sofia.get("/bookings/{booked.text_at("id")}").body == booked.body
    }
  })
}
