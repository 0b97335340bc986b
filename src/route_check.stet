// Checks one outing against the layout. This shares no code with the planner, so that a mistake
// there is caught here.
import ./outing { Step }
import ./plant { Grade, Passage, Plant, outside }

// Follows a person's clothing, and returns whether it's right for every room that they're in.
pub fn is_gowned(plant: Plant, steps: [Step]) -> Bool {
  claim if result {
    every at in 0..steps.size { has_changed_for(plant, steps, at) }
  }

  var clothing = Grade.unclassified
  spec var last_change = -1
  for at, step in steps {
    // The steps so far are safe, and `clothing` comes from a change that no room has spoiled since.
    invariant every done in 0..at { has_changed_for(plant, steps, done) }
    invariant clothing is :unclassified
      or (last_change >= 0 and is_change_for(plant, steps[last_change], clothing))
    invariant every since in last_change + 1..at {
      if plant.grade_of(steps[since].place) is some(grade) { Int(grade) >= Int(clothing) }
    }

    if plant.grade_of(step.place) is some(grade) {
      if grade.is_cleaner_than(clothing) { return false }
      clothing = grade  // A dirtier room spoils cleaner clothing.
    } else if step.activity is :change {
      airlock = plant.airlocks.get(step.place) else return false
      if step.span.minutes() < airlock.change_minutes { return false }
      clothing = step.clothing
      spec last_change = at
    }

    if step.clothing != clothing { return false }
  }

  true
}

// If the step at this position is in a clean room, then the person has changed for its grade, and
// hasn't been in a dirtier room since.
pub spec fn has_changed_for(plant: Plant, steps: [Step], at: Int) -> Bool {
  if steps.get(at) is some(step) and plant.grade_of(step.place) is some(grade) {
    grade is :unclassified or any change in 0..at {
      is_change_for(plant, steps[change], grade) and every since in change + 1..at {
        if plant.grade_of(steps[since].place) is some(passed) { Int(passed) >= Int(grade) }
      }
    }
  } else {
    true
  }
}

// Whether this step is a whole change in an airlock, into garments for this grade or a cleaner one.
spec fn is_change_for(plant: Plant, step: Step, grade: Grade) -> Bool {
  step.activity is :change
    and plant.grade_of(step.place) is none
    and plant.airlocks.get(step.place) is some(airlock)
    and step.span.end - step.span.start >= airlock.change_minutes
    and Int(step.clothing) >= Int(grade)
}

// Rule 1 as the harm that it prevents: wherever someone is in a dirtier room and later in a cleaner
// one, there's a whole change for the cleaner one in between.
pub proof fn changes_on_the_way(plant: Plant, steps: [Step], earlier: Int, later: Int) {
  require 0 <= earlier < later < steps.size, has_changed_for(plant, steps, later)
  claim if plant.grade_of(steps[earlier].place) is some(dirtier)
      and plant.grade_of(steps[later].place) is some(cleaner)
      and Int(dirtier) < Int(cleaner) {
    any at in earlier + 1..later { is_change_for(plant, steps[at], cleaner) }
  }
}

// Returns whether the steps lead from outside to outside with no gap in time, by doors and airlocks
// that go that way, and allow long enough for each. `passages` are the plant's.
pub fn is_walkable(plant: Plant, passages: Set<Passage>, steps: [Step]) -> Bool {
  proved require every passage in passages { plant.has_passage(passage) }
  claim if result { is_real_route(plant, steps) }

  var room = outside, through: Text? = none
  for at, step in steps {
    invariant every done in 0..at { follows_on(plant, steps, done) }
    invariant if at > 0 and is_turn(steps[at - 1]) {
      through == steps[at - 1].place and room == place_before(steps, at - 1)
    } else {
      through is none and room == place_before(steps, at)
    }

    invariant room == outside or plant.rooms.has(room)

    if at > 0 and steps[at - 1].span.end != step.span.start { return false }
    if step.is_in_airlock() {
      airlock = plant.airlocks.get(step.place) else return false
      if through is not none { return false }
      if step.span.minutes() < airlock.turn_minutes(step.activity is :change) { return false }
      through = step.place
    } else if step.place != room or through is not none {
      if not passages.has(Passage { from: room, to: step.place, airlock: through }) { return false }
      if not is_full_walk(plant, step) { return false }
      room = step.place
      through = none
    }
  }

  room == outside and through is none
}

fn is_full_walk(plant: Plant, step: Step) -> Bool {
  room = plant.rooms.get(step.place) else return step.place == outside and step.activity is :leave
  step.activity is :walk and step.span.minutes() >= room.walk_minutes
}

// The steps lead from outside to outside, and each follows on from the one before.
pub spec fn is_real_route(plant: Plant, steps: [Step]) -> Bool {
  (every at in 0..steps.size { follows_on(plant, steps, at) })
    and if steps.last() is some(last) { last.place == outside and not is_turn(last) } else { true }
}

// The step at this position starts as the last one ends, in a place that the layout has. It's
// reached by a door or an airlock that goes that way, and it allows the time that this takes.
spec fn follows_on(plant: Plant, steps: [Step], at: Int) -> Bool {
  step = steps.get(at) else return false
  (from, minutes) = (place_before(steps, at), step.span.end - step.span.start)
  is_after_turn = at > 0 and is_turn(steps[at - 1])
  if at > 0 and steps[at - 1].span.end != step.span.start { return false }
  if is_turn(step) {
    airlock = plant.airlocks.get(step.place) else return false
    needed = if step.activity is :change { airlock.change_minutes } else { airlock.pass_minutes }
    return not is_after_turn and minutes >= needed
  }

  room = plant.rooms.get(step.place)
  if room is none and step.place != outside { return false }
  if step.place == from and not is_after_turn { return true }
  minutes >= (room?.walk_minutes else 1)
    and if is_after_turn {
      plant.has_airlock(from, place_before(steps, at - 1), step.place)
    } else {
      plant.has_door(from, step.place)
    }
}

spec fn is_turn(step: Step) -> Bool { step.activity is :change | :pass }

spec fn place_before(steps: [Step], at: Int) -> Str {
  if steps.get(at - 1) is some(step) { step.place } else { outside }
}
