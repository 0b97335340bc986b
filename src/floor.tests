import ./samples { sample_plant }

test "changes are counted toward cleaner rooms only, and a cart needs airlocks that take one" {
  var plant = sample_plant()
  plant.airlocks["inner"].cart_capacity = 0
  floor = Floor(plant)
  testing = floor.id("testing")
  expect floor.fewest_changes(outside_id, testing, with_cart: false) == 2
  expect floor.fewest_changes(testing, outside_id, with_cart: false) == 0
  expect floor.fewest_changes(outside_id, testing, with_cart: true) is none
  expect floor.fewest_minutes(outside_id, testing, with_cart: false) == 14
}
