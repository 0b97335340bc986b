import ./plant { Door }
import ./samples { sample_plant, steps_through, to_assembly_and_back }

fn can_walk(plant: Plant, steps: [Step]) -> Bool {
  is_walkable(plant, Set.of(plant.passages()), steps)
}

test "a route with both changes passes" {
  expect is_gowned(sample_plant(), to_assembly_and_back())
  expect can_walk(sample_plant(), to_assembly_and_back())
}

test "a change can't be skipped, cut short or made into the wrong garments" {
  var steps = to_assembly_and_back()
  match each(0..3) {
    0 => steps[3] = Step { ..steps[3], activity: :pass, clothing: :iso8 }
    1 => steps[3].span.end -= 1
    else => steps[3].clothing = :iso8
  }

  expect not is_gowned(sample_plant(), steps)
}

test "a minute in a dirtier room spoils the clothing" {
  back_in = steps_through([("inner", 6, :pass, :iso8), ("assembly", 1, :walk, :iso7)])
  expect not is_gowned(sample_plant(), to_assembly_and_back()[..8] + back_in)
}

test "an outing has no gaps, and ends outside" {
  var steps = to_assembly_and_back()
  _ = steps.remove(each(0..11))
  expect not can_walk(sample_plant(), steps)
}

test "a route can't go against a one-way airlock, through a wall or faster than a walk" {
  var plant = sample_plant()
  match each(0..4) {
    0 => plant.airlocks["inner"].one_way = true
    1 => _ = plant.doors.remove(0)
    2 => plant.airlocks["inner"].pass_minutes = 2
    else => plant.rooms["hall"].walk_minutes = 2
  }

  expect not can_walk(plant, to_assembly_and_back())
}

test "a route can't pass through a place that isn't in the layout, even by a door" {
  var plant = sample_plant()
  plant.doors.push(Door { from: outside, to: "attic" })
  expect not can_walk(plant, steps_through([
    ("attic", 1, each(:walk, :leave), :unclassified),
    ("outside", 1, :leave, :unclassified),
  ]))
}
