// What's shown of one day, across its bookings.
import json
import server/scenarios
import ../main { with_server }
import ../samples { bin, task_for, task_with_cart, trays }
import ./calls { at, client, wish_from }
import ./setups { set_up_corridor, set_up_plant }

with scenarios

test "a day's itineraries, turns and garments cover all of its bookings" {
  with_server(() => {
    (sofia, screen) = (set_up_plant(), client("screen"))
    for pack in [
      task_with_cart("ana", bin, "pack", "packing"),
      task_with_cart("beto", trays, "pack", "packing"),
      task_for(["caro"], "pack", "packing"),
      task_for(["ana"], "pack", "packing"),
    ] {
      _ = sofia.post("/bookings", wish_from("08:00", [pack]))
    }

    expect screen.get("/bookings?date=2027-03-01").int_at("bookings.size") == 4
    expect screen.get("/bookings?date=2027-03-02").int_at("bookings.size") == 0

    for_ana = screen.get("/people/ana/itinerary?date=2027-03-01")
    expect for_ana.int_at("steps.size") == 18 and for_ana.text_at("steps.9.start") == at("08:22")
    expect screen.get("/carts/trays/itinerary?date=2027-03-01").text_at("outings.0.person")
      == "beto"

    turns = screen.get("/airlocks/gowning/turns?date=2027-03-01")
    expect turns.json_at("turns.0.people") == `["ana","caro"]`
    expect turns.json_at("turns.0.carts") == `[{"name":"bin","load":"waste"}]`
    expect turns.json_at("turns.1.people") == `["beto"]`
      and turns.text_at("turns.1.start") == at("08:05")

    expect screen.get("/garments?date=2027-03-01").json_at("garments.0")
      == `{"airlock":"gowning","garment":"gloves","count":4}`

    for path in ["/people/zoe/itinerary", "/carts/sled/itinerary", "/airlocks/hall/turns"] {
      expect screen.get("{path}?date=2027-03-01").status() == 404
    }
  })
}

test "a night booking is shown on both days, and each of its changes is counted once" {
  with_server(() => {
    sofia = set_up_plant()
    _ = sofia.post("/bookings", wish_from("23:57", [task_for(["ana"], "fit", "assembly")]))
    for (date, airlock) in [("2027-03-01", "gowning"), ("2027-03-02", "inner")] {
      expect sofia.get("/bookings?date={date}").int_at("bookings.size") == 1
      expect sofia.get("/people/ana/itinerary?date={date}").int_at("steps.size") == 11
      expect sofia.get("/airlocks/gowning/turns?date={date}").int_at("turns.size") == 1

      garments = sofia.get("/garments?date={date}")
      expect garments.int_at("garments.size") == 2
        and garments.text_at("garments.0.airlock") == airlock
    }
  })
}

// The day's list, if its only booking is Sofia's "Lot 41", from 07:00 to `end`.
fn list_of_lot(id: Str, end: Str) -> Text {
  entry = json.object()
    .put("id", id)
    .put("title", "Lot 41")
    .put("booked_by", "sofia")
    .put("start", at("07:00"))
    .put("end", at(end))
    .finish()

  "[{entry}]"
}

test "a day's list only sums up each booking, as it was last saved" {
  with_server(() => {
    (sofia, day) = (set_up_corridor(), "/bookings?date=2027-03-01")
    wish = wish_from("07:00", [task_for(["ana"], "pack", "packing", 120)])
      .replace(`"tasks"`, `"title":"Lot 41","tasks"`)
    id = sofia.post("/bookings", wish).text_at("id")
    expect sofia.get(day).json_at("bookings") == list_of_lot(id, "09:09")

    for (route, end) in [("plans", "09:09"), ("revisions", "08:03")] {
      expect sofia.post("/bookings/{id}/{route}", wish_from("08:00", [])).status() == 200
      expect sofia.get(day).json_at("bookings") == list_of_lot(id, end)
    }
  })
}
