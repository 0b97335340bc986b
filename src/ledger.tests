import ./samples { bin, ledger_of, outing_of, sample_plant, trays }

fn Ledger.link(self, from: Str, to: Str) -> Link {
  @floor.links.first_where(link => link.from == @floor.id(from) and link.to == @floor.id(to))
    else panic("the sample has that link")
}

test "a turn can be joined only at its start, in its direction, and while it has room" {
  ledger = ledger_of(sample_plant(), [outing_of("ana")], end: 40)
  (inward, outward) = (ledger.link("lobby", "hall"), ledger.link("hall", "lobby"))
  expect ledger.can_cross(inward, each(1, 5), none, with_cart: false)
  expect not ledger.can_cross(inward, each(0, 2, 4), none, with_cart: false)
  expect not ledger.can_cross(outward, 1, none, with_cart: false)

  full = ledger_of(sample_plant(), [outing_of("ana"), outing_of("beto")], end: 40)
  expect not full.can_cross(inward, 1, none, with_cart: false)
}

test "a cart joins a turn that has no cart of the other kind" {
  ledger = ledger_of(sample_plant(), [outing_of("ana", bin)], end: 40)
  inward = ledger.link("lobby", "hall")
  expect ledger.can_cross(inward, 1, :waste, with_cart: true)
  expect ledger.can_cross(inward, 1, none, with_cart: false)
  expect not ledger.can_cross(inward, 1, :clean, with_cart: true)
}

test "waste and clean materials don't share a turn, whether on a cart or by hand" {
  ledger = ledger_of(
    sample_plant(),
    [each(outing_of("ana", bin), outing_of("ana", carries: :waste))],
    end: 40,
  )
  (inward, with_cart) = (ledger.link("lobby", "hall"), each(true, false))
  expect ledger.can_cross(inward, 1, :waste, with_cart)
  expect not ledger.can_cross(inward, 1, :clean, with_cart)
}

test "what's carried neither needs a cart's place nor takes one" {
  var plant = sample_plant()
  plant.airlocks["gowning"].cart_capacity = 1
  (by_hand, by_cart) = (
    ledger_of(plant, [outing_of("ana", carries: :waste)]),
    ledger_of(plant, [outing_of("ana", bin)]),
  )

  inward = by_hand.link("lobby", "hall")
  expect by_hand.can_cross(inward, 1, :waste, with_cart: true)
  expect by_cart.can_cross(inward, 1, :waste, with_cart: false)
  expect not by_cart.can_cross(inward, 1, :waste, with_cart: true)
}

test "a turn has its load until the last who brings it is released" {
  pair = [outing_of("ana", bin), outing_of("beto", carries: :waste)]
  var ledger = ledger_of(sample_plant(), pair + [outing_of("caro")], end: 40)
  first = each(0, 1)
  ledger.release(pair[first])
  expect ledger.turns
    == ledger_of(sample_plant(), [pair[1 - first], outing_of("caro")], end: 40).turns
  ledger.release(pair[1 - first])
  expect ledger.turns == ledger_of(sample_plant(), [outing_of("caro")], end: 40).turns
}

test "an outing takes a place in each room, its person and its cart" {
  ledger = ledger_of(sample_plant(), [outing_of("ana", bin)], end: 40)
  assembly = ledger.floor.id("assembly")
  expect ledger.has_places(assembly, 11, 4) and not ledger.has_places(assembly, 12, 4)
  expect ledger.busy_minutes(Member { person: "ana" })[39]
  expect ledger.busy_minutes(Member { person: "beto", cart: bin })[0]
  expect not ledger.busy_minutes(Member { person: "beto", cart: trays }).has(true)
}

test "releasing an outing undoes reserving it" {
  var ledger = ledger_of(sample_plant(), [outing_of("ana"), outing_of("beto", bin)], end: 40)
  ledger.release(outing_of("beto", bin))
  without = ledger_of(sample_plant(), [outing_of("ana")], end: 40)
  expect ledger.free_places == without.free_places and ledger.turns == without.turns
  expect not ledger.busy_minutes(Member { person: "beto", cart: bin }).has(true)
}

test "an outing can be reserved only if the layout has the places that it uses in the window" {
  (place, name, can_reserve) = each(
    ("assembly", "x-ray", false),
    ("assembly", "inner", false),
    ("gowning", "hatch", false),
    ("gowning", "hall", false),
    ("outside", "garden", true),
  )

  var outing = outing_of("ana")
  for edit step in outing.steps {
    if step.place == place { step.place = name }
  }

  expect ledger_of(sample_plant(), end: 40).can_reserve(outing) == can_reserve
}
