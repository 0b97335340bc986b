import random
import ./cart { Cart }
import ./name { Name }
import ./plant { outside }
import ./samples { bin, sample_plant, trays }

const hour = Span { start: 0, end: 60 }

// Four minutes in a place, and then one in `next`.
fn visit(
  person: Name,
  place: Name,
  start: Minute,
  cart: Cart? = none,
  next: Name = outside,
  carries: Load? = none,
) -> Outing {
  there = Step {
    place,
    span: Span { start, end: start + 4 },
    activity: if place is "gowning" | "inner" { :pass } else { :walk },
    clothing: :iso8,
  }

  onward = Step {
    ..there,
    place: next,
    span: Span { start: start + 4, end: start + 5 },
    activity: :walk,
  }

  Outing { person, cart, carries, steps: [there, onward] }
}

test "one minute over a limit is too many, but someone may enter as another leaves" {
  place: Name = each("testing", "inner")
  ana = visit("ana", place, 0)
  expect not is_within_limits(sample_plant(), [ana, visit("beto", place, 3)], hour)
  expect is_within_limits(sample_plant(), [ana, visit("beto", place, 4)], hour)
}

test "an airlock takes only so many carts" {
  var plant = sample_plant()
  plant.airlocks["gowning"].cart_capacity = 1
  ana = visit("ana", "gowning", 0, trays)
  expect is_within_limits(plant, [ana, visit("beto", "gowning", 0)], hour)
  expect not is_within_limits(plant, [ana, visit("beto", "gowning", 0, bin)], hour)
}

test "waste and clean materials may share a room, but not an airlock" {
  (plant, waste) = (sample_plant(), visit("ana", "gowning", 0, bin, "hall"))
  expect not keeps_loads_apart(plant, [waste, visit("beto", "gowning", 3, trays)], hour)
  expect keeps_loads_apart(plant, [waste, visit("beto", "gowning", 4, trays)], hour)
  expect keeps_loads_apart(plant, [waste, visit("beto", "hall", 4, trays)], hour)
  expect keeps_loads_apart(plant, [waste, visit("beto", "gowning", 0)], hour)
}

test "what's carried by hand takes no cart's place" {
  var plant = sample_plant()
  (ana, load) = (visit("ana", "gowning", 0, carries: :waste), each(Load.all))
  plant.airlocks["gowning"].cart_capacity = 1
  expect is_within_limits(
    plant,
    [visit("ana", "gowning", 0, carries: load), visit("beto", "gowning", 0, bin)],
    hour,
  )

  plant.airlocks["gowning"].cart_capacity = 0
  expect is_within_limits(plant, [ana, visit("beto", "gowning", 0, carries: load)], hour)
  expect has_no_double_booking([ana, visit("beto", "gowning", 0, carries: load)], hour)
}

test "what's carried by hand is kept apart from the other kind, in hand or on a cart" {
  (plant, load, cart) = (sample_plant(), each(Load.all), each(bin, trays))
  ana = visit("ana", "gowning", 0, carries: load)
  for start in [0, 3, 4] {
    is_allowed = load == cart.load or start == 4
    expect keeps_loads_apart(plant, [ana, visit("beto", "gowning", start, cart)], hour)
      == is_allowed
    expect keeps_loads_apart(
      plant,
      [ana, visit("beto", "gowning", start, carries: cart.load)],
      hour,
    ) == is_allowed
    expect keeps_loads_apart(plant, [ana, visit("beto", "gowning", start)], hour)
  }
}

test "a person or a cart is in one place at a time" {
  ana = visit("ana", "hall", 0, bin)
  expect not has_no_double_booking([ana, visit("ana", "packing", 4)], hour)
  expect not has_no_double_booking([ana, visit("beto", "packing", 4, bin)], hour)
  expect has_no_double_booking([ana, visit("ana", "packing", 5, bin)], hour)
}

test "a turn is shared only by those who start together and go the same way" {
  ana = visit("ana", "gowning", 0, next: "hall")
  expect takes_turns([ana, visit("beto", "gowning", each(0, 4), next: "hall")], hour)
  expect not takes_turns([ana, visit("beto", "gowning", 1, next: "hall")], hour)
  expect not takes_turns([ana, visit("beto", "gowning", 0, next: "lobby")], hour)
}

test "turns clash if any two in one airlock overlap and differ, in whatever order they come" (
  seed: u64,
) {
  var rng = random.new(seed)
  outings = List.filled_by(2 + rng.below(5), _ => {
    airlock: Name = if rng.below(2) == 0 { "gowning" } else { "inner" }
    var outing = visit(
      "ana",
      airlock,
      4 * rng.below(5),
      next: if rng.below(8) == 0 { "lobby" } else { "hall" },
    )
    if rng.below(8) == 0 { outing.steps[0].span.end += rng.below(12) - 3 }
    outing
  })

  has_clash = outings.any(a => outings.any(b => {
    (ours, theirs) = (a.steps[0], b.steps[0])
    ours.place == theirs.place
      and theirs.span.start <= ours.span.start < theirs.span.end
      and (ours.span != theirs.span or a.steps[1].place != b.steps[1].place)
  }))

  expect takes_turns(outings, hour) == not has_clash
}
