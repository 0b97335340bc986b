// Keeping out of rooms that are cleaner than a trip needs (rule 14 of NOTES.md).
import server/scenarios
import ../main { with_server }
import ../plant { Airlock, Plant }
import ../samples { bin, carrying, task_for, task_with_cart }
import ../task { Task }
import ./calls { at, book_from_seven, client, expect_outline, outline, revise, steps_of, wish_from }
import ./setups { change_layout, set_up_corridor, strs, task_from }

with scenarios

fn people_numbered(first: Int, end: Int) -> List<Text> {
  List.filled_by(end - first, i => "p{first + i}")
}

test "at a shift change, nobody steps into a cleaner room to make way" {
  with_server(() => {
    people = people_numbered(0, 7)
    sofia = set_up_corridor(strs(people))
    _ = book_from_seven([task_from("08:00", strs(people[..3]), "early", "packing", 120)])
    late = task_from("10:00", strs(people[3..]), "late", "packing", 120)
    booked = sofia.post("/bookings", wish_from("09:00", [late]))
    expect not booked.contains("inner") and booked.int_at("changes") == 4
    expect booked.text_at("tasks.0.start") <= at("10:07")
  })
}

test "a shift change that needs no cleaner room starts as soon as there are places" {
  (early, late, clock) = each((1, 4, "10:01"), (2, 4, "10:02"), (3, 2, "10:01"), (3, 3, "10:02"))
  with_server(() => {
    people = people_numbered(0, early + late)
    sofia = set_up_corridor(strs(people))
    _ = book_from_seven([task_from("08:00", strs(people[..early]), "early", "packing", 120)])
    wish = wish_from("07:00", [task_from("10:00", strs(people[early..]), "late", "packing", 120)])
    expect sofia.post("/bookings", wish).text_at("tasks.0.start") == at(clock)
  })
}

fn add_exit(edit plant: Plant) {
  plant.airlocks["exit"] = Airlock {
    from: "assembly",
    to: "outside",
    capacity: 1,
    change_minutes: 1,
    one_way: true,
  }
}

fn ana_clears() -> Task { carrying(:waste, task_for(["ana"], "clear", "packing", 30)) }

test "scrap that's called off waits for the lobby, and doesn't go out through a cleaner room" {
  with_server(() => {
    visitors = people_numbered(0, 10)
    sofia = set_up_corridor(strs(visitors) + ["ana"])
    change_layout(add_exit)
    path = book_from_seven([ana_clears()])
    visit = task_for(strs(visitors), "visit", "lobby", 20)
    expect sofia.post("/bookings", wish_from("07:10", [visit])).status() == 201
    expect outline(revise(path, "07:15")) == "clear 07:06-07:15, ana 07:00-07:33, 1 changes"
    expect steps_of("ana").contains("packing wait 07:15-07:30")
  })
}

test "someone goes through a cleaner room if the layout has no other way" {
  with_server(() => {
    _ = set_up_corridor()
    change_layout(plant => {
      add_exit(edit plant)
      plant.airlocks["gowning"].one_way = true
    })

    path = book_from_seven([ana_clears()])
    expect outline(client("screen").get(path)) == "clear 07:06-07:36, ana 07:00-07:46, 2 changes"
    expect outline(revise(path, "07:15")) == "clear 07:06-07:15, ana 07:00-07:25, 2 changes"
  })
}

test "a cart goes through a cleaner room if it has no other way, but what's carried doesn't" {
  with_server(() => {
    _ = set_up_corridor()
    change_layout(plant => {
      plant.airlocks["gowning"].cart_capacity = 0
      plant.airlocks["inner"].cart_capacity = 1
      plant.airlocks["dock"] = Airlock {
        from: "outside",
        to: "assembly",
        capacity: 1,
        cart_capacity: 1,
        change_minutes: 1,
      }
    })

    clear = task_with_cart("beto", bin, "clear", "packing")
    pushed = expect_outline([clear], "clear 07:05-07:15, beto 07:00-07:25, 2 changes")
    expect pushed.body.count(`"place":"assembly"`) == 2

    carried =
      expect_outline([carrying(:waste, clear)], "clear 07:06-07:16, beto 07:00-07:19, 1 changes")
    expect not carried.contains("assembly")
  })
}
