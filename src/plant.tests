import ./samples { sample_plant }

// Returns the field that's at fault once the sample plant has been edited, or "" if there's none.
fn field_at_fault(change: fn(edit Plant)) -> Text {
  var plant = sample_plant()
  change(edit plant)
  plant.validate() catch e { return error.field_of(e) }
  ""
}

fn door(from: Name, to: Name, one_way: Bool = false) -> Door { Door { from, to, one_way } }

test "a door can't bypass an airlock" {
  expect field_at_fault(plant => plant.doors.push(door("lobby", "hall"))) == "doors[3]"
  expect field_at_fault(plant => plant.doors.push(door("outside", "assembly"))) == "doors[3]"
  expect field_at_fault(plant => plant.doors.push(door("packing", "hall"))) == ""
}

test "doors and airlocks join two rooms that exist" {
  expect field_at_fault(plant => plant.doors.push(door("hall", "attic"))) == "doors[3].to"
  expect field_at_fault(plant => plant.doors.push(door("hall", "hall"))) == "doors[3]"
  expect field_at_fault(plant => plant.airlocks["inner"].from = "gowning") == "airlocks.inner.from"
}

test "a name stands for one place" {
  airlock = Airlock { from: "lobby", to: "hall", capacity: 1, change_minutes: 1 }
  room = Room { grade: :unclassified, capacity: 1 }
  expect field_at_fault(plant => plant.airlocks["hall"] = airlock) == "airlocks.hall"
  expect field_at_fault(plant => plant.airlocks[outside] = airlock) == "airlocks.outside"
  expect field_at_fault(plant => plant.rooms[outside] = room) == "rooms.outside"
}

test "every room has a way in and a way out" {
  expect field_at_fault(plant => plant.doors[1] = door("hall", "packing", true)) == "rooms.packing"
  expect field_at_fault(plant => plant.doors[1] = door("packing", "hall", true)) == "rooms.packing"
}

test "every clean grade that's used has garments" {
  expect field_at_fault(plant => plant.garments.iso7 = []) == "garments.iso7"
}
