// What's answered after the server's clock is set back (rule 8 of NOTES.md).
import server/scenarios { TestClient, move_clock, wait }
import ../main { with_server }
import ../plant { Plant }
import ../samples { task_for }
import ./calls { at, book_from_seven, client, expect_clock_set_back, outline, revise, wish_from }
import ./setups {
  ana_checks, ana_labels, change_layout, drop_assembly, set_up_corridor, set_up_shift, task_from,
}

with scenarios

// Ana works in "assembly" from 08:00 to 08:05, and is out at 08:10. At 09:00 the layout is
// replaced, and the clock is then set back to 07:30. Returns a supervisor and the booking's path.
fn set_clock_back(change: fn(edit Plant)) -> (TestClient, Text) {
  sofia = set_up_corridor()
  id = sofia.post("/bookings", wish_from("07:00", [ana_checks(5)])).text_at("id")
  wait(6h)
  change_layout(change)
  move_clock(-90m)
  (sofia, "/bookings/{id}")
}

fn slow_down_inner(edit plant: Plant) { plant.airlocks["inner"].change_minutes = 7 }

fn beto_packs(from: Str) -> Text { wish_from(from, [task_for(["beto"], "pack", "packing")]) }

test "after the clock is set back, planning around a dropped room is refused plainly" {
  with_server(() => {
    (sofia, _) = set_clock_back(drop_assembly)
    for path in ["/plans", "/bookings"] {
      expect_clock_set_back(sofia.post(path, beto_packs("07:40")))
    }

    expect sofia.get("/bookings?date=2027-03-01").int_at("bookings.size") == 1

    later = sofia.post("/bookings", beto_packs("08:30"))
    expect later.status() == 201 and later.text_at("tasks.0.start") == at("08:36")

    path = "/bookings/{later.text_at("id")}"
    expect_clock_set_back(sofia.put(path, beto_packs("07:40")))
    expect sofia.get(path).body == later.body
  })
}

test "a booking that no longer fits can itself be replaced" {
  with_server(() => {
    (sofia, path) = set_clock_back(drop_assembly)
    expect sofia.put(path, beto_packs("07:40")).text_at("tasks.0.start") == at("07:46")
  })
}

test "a booking with another turn length is in the way only of those that overlap it" {
  with_server(() => {
    (sofia, _) = set_clock_back(slow_down_inner)
    expect_clock_set_back(sofia.post("/bookings", beto_packs("07:40")))

    sweep = wish_from("07:35", [task_for(["beto"], "sweep", "lobby", 5)])
    expect sofia.post("/bookings", sweep).status() == 201
  })
}

test "after the clock is set back, a booking that no longer fits can't be revised" {
  is_dropped = each(true, false)
  with_server(() => {
    (_, path) = set_clock_back(plant => {
      if is_dropped { drop_assembly(edit plant) } else { slow_down_inner(edit plant) }
    })

    expect_clock_set_back(revise(path, "08:02"))
  })
}

test "nor can one that such a booking overlaps, until after that one's end" {
  with_server(() => {
    _ = set_up_corridor()
    _ = book_from_seven([ana_checks(5)])
    path = book_from_seven([task_from("07:45", ["beto"], "pack", "packing", 180)])
    wait(6h)
    change_layout(slow_down_inner)
    move_clock(-90m)
    expect_clock_set_back(revise(path, "08:09"))
    expect outline(revise(path, "08:10")) == "pack 07:45-08:10, beto 07:39-08:13, 1 changes"
  })
}

// Ana and Beto each had a booking in "packing", which now holds one.
test "a revision that the clock leaves no room for is refused for that, and not for time" {
  with_server(() => {
    _ = set_up_corridor()
    path = book_from_seven([task_from("08:00", ["ana"], "pack", "packing", 30)])
    _ = book_from_seven([task_from("08:00", ["beto"], "pack", "packing", 30)])
    wait(6h)
    change_layout(plant => plant.rooms["packing"].capacity = 1)
    move_clock(-90m)
    expect_clock_set_back(revise(path, "08:10", [ana_labels()], until: "08:50"))
  })
}

test "after the clock is set back, a booking whose person has been removed can't be revised" {
  with_server(() => {
    (sofia, path) = (client("sofia"), set_up_shift())
    wait(8h)
    expect sofia.delete("/people/beto").status() == 204
    move_clock(-2h)
    expect_clock_set_back(sofia.post("{path}/revisions", wish_from(none, [])))
  })
}
