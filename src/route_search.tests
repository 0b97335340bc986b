import ./plant { Airlock }
import ./samples { bin, describe, ledger_of, outing_of, sample_plant, trays }

const ana = Member { person: "ana" }

// Describes the member's route from a room at minute 0.
fn route(ledger: Ledger, member: Member, from: Str, to: Str, due: Minute) -> Text {
  start = Position { room: ledger.floor.id(from), minute: 0 }
  var effort = Effort.for_plan()
  found = route_to(edit effort, ledger, member, start, ledger.floor.id(to), due) else return "none"
  describe(found.steps)
}

test "someone sets out as late as they can, and is late only if they have to be" {
  ledger = ledger_of(sample_plant())
  expect route(ledger, ana, "outside", "hall", 60)
    == "lobby walk 54-55, gowning change 55-59, hall walk 59-60"

  expect route(ledger, ana, "outside", "hall", 2)
    == "lobby walk 0-1, gowning change 1-5, hall walk 5-6"

  expect route(ledger, ana, "outside", "hall", 301) == "none"
}

test "a short wait is spent inside, and a long one outside" {
  ledger = ledger_of(sample_plant())
  expect route(ledger, ana, "hall", "packing", 30) == "packing walk 0-1, packing wait 1-30"
  expect route(ledger, ana, "hall", "packing", 120)
    == "gowning pass 0-1, lobby walk 1-2, outside leave 2-3, "
      + "lobby walk 113-114, gowning change 114-118, hall walk 118-119, packing walk 119-120"
}

test "a clean cart waits for the turn after a waste cart's" {
  ledger = ledger_of(sample_plant(), [outing_of("beto", bin)])
  expect route(ledger, ana, "outside", "hall", 0).contains("gowning change 1-5")
  expect route(ledger, Member { ..ana, cart: trays }, "outside", "hall", 0)
    .contains("gowning change 5-9")
}

test "nobody passes through a room that's full" {
  var plant = sample_plant()
  plant.rooms["assembly"].capacity = 1
  ledger = ledger_of(plant, [outing_of("beto")])
  expect route(ledger, ana, "outside", "testing", 0)
    .ends_with("assembly walk 43-44, testing walk 44-45")
}

test "someone who has another outing is routed after it" {
  ledger = ledger_of(sample_plant(), [outing_of("ana")])
  expect route(ledger, ana, "outside", "lobby", 0) == "lobby walk 48-49"
}

test "the way out of a one-way plant is through its exit, even if a change would be faster" {
  var plant = sample_plant()
  plant.airlocks["gowning"].one_way = true
  plant.airlocks["exit"] = Airlock {
    from: "hall",
    to: "outside",
    capacity: 1,
    change_minutes: 1,
    pass_minutes: 15,
    one_way: true,
  }

  plant.airlocks["hatch"] = Airlock {
    from: "assembly",
    to: "outside",
    capacity: 1,
    change_minutes: 1,
    one_way: true,
  }

  ledger = ledger_of(plant)
  var effort = Effort.for_plan()
  steps = route_out(edit effort, ledger, ana, Position { room: ledger.floor.id("hall"), minute: 0 })
  expect steps.map(found => describe(found)) == "exit pass 0-15, outside leave 15-16"
}
