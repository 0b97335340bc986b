// Checks outings against each other, at every minute of a window. This shares no code with the
// planner, so that a mistake there is caught here.
import ./cart { Load }
import ./minute { Minute, Span }
import ./outing { Outing, Step, Turn, has_everyone_at }
import ./plant { Plant }
import ./sums { sum_within }
import ./tally { Tally }

pub fn is_within_limits(plant: Plant, outings: [Outing], window: Span) -> Bool {
  claim if result {
    every minute in window.start..window.end {
      (every name, room in plant.rooms { people_in(outings, name, minute) <= room.capacity })
        and every name, airlock in plant.airlocks {
          people_in(outings, name, minute) <= airlock.capacity
            and carts_in(outings, name, minute) <= airlock.cart_capacity
        }
    }
  }

  people = tally(outings, window, :people_by_place)
  carts = tally(outings, window, :carts_by_place)
  prove every name: Text, minute: Minute {
    if window.has(minute) {
      people.at(name, minute) == people_in(outings, name, minute)
        and carts.at(name, minute) == carts_in(outings, name, minute)
    }
  } by {
    // A tally counts by a Measure, and the claim by its own definition. They agree.
    measures_match(outings, name, minute)
  }

  plant.rooms.all((name, room) => people.stays_within(name, room.capacity))
    and plant.airlocks.all((name, airlock) => {
      people.stays_within(name, airlock.capacity)
        and carts.stays_within(name, airlock.cart_capacity)
    })
}

pub fn keeps_loads_apart(plant: Plant, outings: [Outing], window: Span) -> Bool {
  claim if result {
    every minute in window.start..window.end {
      every name, _ in plant.airlocks {
        loads_in(outings, :waste, name, minute) == 0 or loads_in(outings, :clean, name, minute) == 0
      }
    }
  }

  waste = tally(outings, window, :loads_by_place(:waste))
  clean = tally(outings, window, :loads_by_place(:clean))
  prove every name: Text, minute: Minute {
    if window.has(minute) {
      waste.at(name, minute) == loads_in(outings, :waste, name, minute)
        and clean.at(name, minute) == loads_in(outings, :clean, name, minute)
    }
  } by {
    measures_match(outings, name, minute)
  }

  plant.airlocks.all((name, _) => waste.never_meets(clean, name))
}

pub fn has_no_double_booking(outings: [Outing], window: Span) -> Bool {
  claim if result {
    every minute in window.start..window.end {
      every name: Text {
        places_of_person(outings, name, minute) <= 1 and places_of_cart(outings, name, minute) <= 1
      }
    }
  }

  people = tally(outings, window, :places_by_person)
  carts = tally(outings, window, :places_by_cart)
  prove every name: Text, minute: Minute {
    if window.has(minute) {
      people.at(name, minute) == places_of_person(outings, name, minute)
        and carts.at(name, minute) == places_of_cart(outings, name, minute)
    }
  } by {
    measures_match(outings, name, minute)
  }

  people.never_repeats() and carts.never_repeats()
}

// Returns whether everyone who's in an airlock at the same time is on the same turn.
pub fn takes_turns(outings: [Outing], window: Span) -> Bool {
  turns = outings
    .flat_map(outing => outing.turns().filter(turn => turn.span.overlaps(window)))
    .sorted_by(turn => (turn.airlock[..], turn.span.start))

  every next in 1..turns.size { not clash(turns[next - 1], turns[next]) }
}

fn clash(a: Turn, b: Turn) -> Bool {
  a.airlock == b.airlock and a.span.overlaps(b.span) and a != b
}

// What the claims above count. A step counts whatever its activity is.

pub spec fn people_in(outings: [Outing], place: Str, minute: Minute) -> Int {
  outings.sum(outing => outing.steps.count(step => step.place == place and is_during(step, minute)))
}

pub spec fn carts_in(outings: [Outing], place: Str, minute: Minute) -> Int {
  outings.sum(outing => outing.steps.count(step => {
    outing.cart is not none and step.place == place and is_during(step, minute)
  }))
}

pub spec fn loads_in(outings: [Outing], load: Load, place: Str, minute: Minute) -> Int {
  outings.sum(outing => outing.steps.count(step => {
    (outing.cart?.load == load or outing.carries == load)
      and step.place == place
      and is_during(step, minute)
  }))
}

pub spec fn places_of_person(outings: [Outing], name: Str, minute: Minute) -> Int {
  outings.sum(
    outing => outing.steps.count(step => outing.person == name and is_during(step, minute))
  )
}

pub spec fn places_of_cart(outings: [Outing], name: Str, minute: Minute) -> Int {
  outings.sum(outing => outing.steps.count(step => {
    outing.cart is some(cart) and cart.name == name and is_during(step, minute)
  }))
}

// Whether two lists of outings add the same to each of those counts, at this minute.
pub spec fn has_same_crowd(a: [Outing], b: [Outing], minute: Minute) -> Bool {
  every name: Text {
    people_in(a, name, minute) == people_in(b, name, minute)
      and carts_in(a, name, minute) == carts_in(b, name, minute)
      and loads_in(a, :waste, name, minute) == loads_in(b, :waste, name, minute)
      and loads_in(a, :clean, name, minute) == loads_in(b, :clean, name, minute)
      and places_of_person(a, name, minute) == places_of_person(b, name, minute)
      and places_of_cart(a, name, minute) == places_of_cart(b, name, minute)
  }
}

pub spec fn is_during(step: Step, minute: Minute) -> Bool {
  step.span.start <= minute < step.span.end
}

// What a tally counts, and under which key.
type Measure =
  | people_by_place
  | carts_by_place
  | loads_by_place(Load)
  | places_by_person
  | places_by_cart

// Returns none if the step isn't counted.
fn Measure.key(self, outing: Outing, step: Step) -> Str? {
  match self {
    :people_by_place => step.place
    :carts_by_place => if outing.cart is not none { step.place } else { none }
    :loads_by_place(load) => {
      if outing.cart?.load == load or outing.carries == load { step.place } else { none }
    }
    :places_by_person => outing.person
    :places_by_cart => outing.cart?.name
  }
}

spec fn Measure.count(self, outing: Outing, steps: [Step], key: Str, minute: Minute) -> Int {
  steps.count(step => @key(outing, step) == key and is_during(step, minute))
}

spec fn Measure.total(self, outings: [Outing], key: Str, minute: Minute) -> Int {
  outings.sum(outing => @count(outing, outing.steps, key, minute))
}

proof fn measures_match(outings: [Outing], key: Str, minute: Minute) {
  claim Measure.people_by_place.total(outings, key, minute) == people_in(outings, key, minute)
  claim Measure.carts_by_place.total(outings, key, minute) == carts_in(outings, key, minute)
  claim Measure.loads_by_place(:waste).total(outings, key, minute)
    == loads_in(outings, :waste, key, minute)
  claim Measure.loads_by_place(:clean).total(outings, key, minute)
    == loads_in(outings, :clean, key, minute)
  claim Measure.places_by_person.total(outings, key, minute)
    == places_of_person(outings, key, minute)
  claim Measure.places_by_cart.total(outings, key, minute) == places_of_cart(outings, key, minute)
}

pub proof fn counts_no_fewer(found: [Outing], all: [Outing], key: Str, minute: Minute) {
  require has_everyone_at(found, all, minute)
  claim people_in(all, key, minute) <= people_in(found, key, minute)
  claim carts_in(all, key, minute) <= carts_in(found, key, minute)
  claim loads_in(all, :waste, key, minute) <= loads_in(found, :waste, key, minute)
  claim loads_in(all, :clean, key, minute) <= loads_in(found, :clean, key, minute)
  claim places_of_person(all, key, minute) <= places_of_person(found, key, minute)
  claim places_of_cart(all, key, minute) <= places_of_cart(found, key, minute)

  measures_match(found, key, minute)
  measures_match(all, key, minute)
  prove every measure: Measure {
    measure.total(all, key, minute) <= measure.total(found, key, minute)
  } by {
    sum_within(all, found, outing => measure.count(outing, outing.steps, key, minute))
  }
}

fn tally(outings: [Outing], window: Span, measure: Measure) -> Tally {
  claim result.window == window
  claim every key: Text, minute: Minute {
    if window.has(minute) {
      result.at(key, minute) == measure.total(outings, key, minute)
    }
  }

  var counts = Tally.new(window)
  for outing in outings { add_outing(edit counts, outing, measure) }

  counts
}

fn add_outing(edit counts: Tally, outing: Outing, measure: Measure) {
  claim counts.window == old counts.window
  claim every key: Text, minute: Minute {
    if counts.window.has(minute) {
      counts.at(key, minute)
        == (old counts).at(key, minute) + measure.count(outing, outing.steps, key, minute)
    }
  }

  for done, step in outing.steps {
    invariant every key: Text, minute: Minute {
      if counts.window.has(minute) {
        counts.at(key, minute)
          == (old counts).at(key, minute) + measure.count(outing, outing.steps[..done], key, minute)
      }
    }

    if measure.key(outing, step) is some(key) { counts.add(key, step.span) }
  }
}
