// The plants, tasks and bookings that several files' scenes start from.
import json
import server/scenarios { TestClient }
import ../cart { Cart }
import ../name { Name }
import ../plant { Plant }
import ../samples { bin, corridor_json, plant_json, task_for, trays }
import ../task { Task, TaskMinutes }
import ./calls { book_from_seven, client, minute_at, outline }

const everyone: [Str] = ["ana", "beto", "caro", "dani", "eva"]
pub const the_four: [Str] = ["beto", "caro", "dani", "eva"]

pub fn strs(names: [Text]) -> List<Str> { names.map(name => name[..]) }

// Saves the layout, the people and the carts, and returns a supervisor.
pub fn set_up(layout_json: Str, people: [Str], carts: [Cart]) -> TestClient {
  expect client("sofia").put("/plant", layout_json).status() == 200
  add_to_roster(people, carts)
  client("sofia")
}

pub fn add_to_roster(people: [Str], carts: [Cart] = []) {
  for name in people {
    person = json.object().put("name", name).put("full_name", name).finish()
    expect client("sofia").post("/people", person).status() == 201
  }

  for cart in carts {
    expect client("sofia").post("/carts", json.encode(cart)).status() == 201
  }
}

pub fn set_up_plant() -> TestClient { set_up(plant_json, everyone, [bin, trays]) }

// This has README.md's layout.
pub fn set_up_corridor(people: [Str] = everyone) -> TestClient {
  set_up(corridor_json, people, [bin])
}

// The saved layout with these changes, as a request's body.
pub fn layout_with(change: fn(edit Plant)) -> Text {
  var plant = json.decode<Plant>(client("screen").get("/plant").body)
  change(edit plant)
  json.encode(plant)
}

pub fn change_layout(change: fn(edit Plant)) {
  expect client("sofia").put("/plant", layout_with(change)).status() == 200
}

pub fn drop_assembly(edit plant: Plant) {
  _ = plant.rooms.swap_remove("assembly")
  _ = plant.airlocks.swap_remove("inner")
}

pub fn task_from(
  not_before: Str,
  people: [Str],
  name: Name,
  room: Name,
  minutes: TaskMinutes,
) -> Task {
  Task { ..task_for(people, name, room, minutes), not_before: minute_at(not_before) }
}

// Ten minutes in "assembly" for Ana, who brings this cart, and Beto.
pub fn fit_with(cart: Cart) -> Task {
  var fit = task_for(["ana", "beto"], "fit", "assembly")
  fit.team[0].cart = cart
  fit
}

pub fn ana_checks(minutes: TaskMinutes) -> Task {
  Task { ..task_for(["ana"], "check", "assembly", minutes), not_before: minute_at("08:00") }
}

pub fn ana_labels() -> Task { task_for(["ana"], "label", "packing", 30) }

// Books the shift that most revisions here start from, and returns its path.
pub fn set_up_shift() -> Text {
  _ = set_up_corridor()
  path =
    book_from_seven([task_from("08:00", ["ana", "beto"], "bond", "assembly", 120), ana_labels()])
  expect outline(client("screen").get(path))
    == "bond 08:00-10:00, label 10:02-10:32, ana 07:46-10:35, beto 07:40-10:06, 4 changes"

  path
}
