// A slow, plain reading of the rules, and random plants and tasks to try them on. The rules here
// call none of the program's code, so that they can't share its mistakes.
import random { Rng }
import ./booking { Booking }
import ./cart { Cart, Load }
import ./minute { Span }
import ./name { Name }
import ./outing { Member, Outing, Step }
import ./plant { Airlock, Door, Garments, Grade, Plant, Room }
import ./task { Task }

data Sighting { person: Name, cart: Cart?, carries: Load?, step: Step }

fn sightings_at(outings: [Outing], minute: Int) -> List<Sighting> {
  outings.flat_map(outing => {
    outing.steps.filter(step => step.span.start <= minute < step.span.end).map(step => Sighting {
      person: outing.person,
      cart: outing.cart,
      carries: outing.carries,
      step,
    })
  })
}

// Looks round the whole plant at each minute, from `first` on.
pub fn expect_safe(plant: Plant, outings: [Outing], first: Int = 0) {
  for outing in outings {
    expect_changes(plant, outing)
    expect outing.cart is none or outing.carries is none
  }

  spans = outings.flat_map(outing => outing.steps.map(step => step.span))
  end = spans.map(span => span.end).max() else return
  for minute in first..end {
    everyone = sightings_at(outings, minute)
    for seen in everyone {
      expect everyone.count(other => other.person == seen.person) == 1
      if seen.cart is not none { expect everyone.count(other => other.cart == seen.cart) == 1 }

      company = everyone.filter(other => other.step.place == seen.step.place)
      if plant.rooms.get(seen.step.place) is some(room) { expect company.size <= room.capacity }
      if plant.airlocks.get(seen.step.place) is some(airlock) {
        carts = company.filter_map(other => other.cart)
        loads = carts.map(cart => cart.load) + company.filter_map(other => other.carries)
        expect company.size <= airlock.capacity and carts.size <= airlock.cart_capacity
        expect not (loads.has(:waste) and loads.has(:clean))
        expect company.all(other => other.step.span == seen.step.span)
      }
    }
  }
}

// The most people that are in this place at once, from `first` on.
pub fn most_in(place: Str, outings: [Outing], first: Int) -> Int {
  spans = outings.flat_map(
    outing => outing.steps.filter(step => step.place == place).map(step => step.span)
  )
  spans
      .map(span => max(span.start, first))
      .map(minute => spans.count(span => span.start <= minute < span.end))
      .max()
    else 0
}

// There's a change just before each room that's cleaner than the last, and nowhere else.
fn expect_changes(plant: Plant, outing: Outing) {
  var last_grade = 0, change: Step? = none
  for step in outing.steps {
    if plant.airlocks.has(step.place) {
      if step.activity is :change { change = step }
      continue
    }

    grade = plant.rooms.get(step.place)?.grade else Grade.unclassified
    expect (change is not none) == (Int(grade) > last_grade)
    if change is some(made) {
      expect made.clothing == grade
      expect made.span.end - made.span.start == plant.airlocks[made.place].change_minutes
    }

    last_grade = Int(grade)
    change = none
  }
}

fn grade_of(plant: Plant, place: Str) -> Int {
  Int(plant.rooms.get(place)?.grade else Grade.unclassified)
}

// Whether the layout has a way between two rooms that enters nothing cleaner than `limit`.
fn has_way(plant: Plant, from: Name, to: Name, with_cart: Bool, limit: Int) -> Bool {
  airlocks = plant.airlocks.values().filter(airlock => airlock.cart_capacity > 0 or not with_cart)
  joins =
    plant.doors + airlocks.map(each => Door { from: each.from, to: each.to, one_way: each.one_way })
  var reached = Set<Name>.of([from])
  for _ in 0..=plant.rooms.size {
    for join in joins {
      if reached.has(join.from) and grade_of(plant, join.to) <= limit { reached.add(join.to) }
      if reached.has(join.to) and grade_of(plant, join.from) <= limit and not join.one_way {
        reached.add(join.from)
      }
    }
  }

  reached.has(to)
}

// Whether any trip enters a room that's cleaner than both its ends, though the layout has a way
// that isn't as clean. Trips end at work and outside, and the first begins after what `from` keeps.
pub fn enters_needless_room(plant: Plant, outing: Outing, from: Int = 0) -> Bool {
  kept = kept_steps(outing, from)
  var origin: Name = kept.last()?.place else "outside", cleanest = 0
  for step in outing.steps[kept.size..] {
    cleanest = max(cleanest, grade_of(plant, step.place))
    if step.activity is not :work(_) | :leave { continue }
    if cleanest > max(grade_of(plant, origin), grade_of(plant, step.place))
        and has_way(plant, origin, step.place, outing.cart is not none, cleanest - 1) {
      return true
    }

    (origin, cleanest) = (step.place, 0)
  }

  false
}

// The same for any of the people who have one of these tasks.
pub fn expect_no_needless_room(plant: Plant, tasks: [Task], outings: [Outing], from: Int = 0) {
  for outing in outings {
    has_task = tasks.any(task => task.team.any(member => member.person == outing.person))
    expect not (has_task and enters_needless_room(plant, outing, from))
  }
}

// Each team is in its room for the whole of its task, and the tasks come in the order asked for.
pub fn expect_done(tasks: [Task], starts: [Int], outings: [Outing]) {
  for at, task in tasks {
    if task.not_before is some(earliest) { expect starts[at] >= earliest }
    for minute in starts[at]..starts[at] + task.minutes {
      working = sightings_at(outings, minute).filter(seen => seen.step.activity == :work(task.name))
      expect working.size == task.team.size and working.all(seen => seen.step.place == task.room)
      expect working.all(seen => {
        task.team.has(Member { person: seen.person, cart: seen.cart, carries: seen.carries })
      })
    }

    for i, earlier in tasks[..at] {
      shares_a_person = task.team.any(a => earlier.team.any(b => a.person == b.person))
      if shares_a_person or task.after.has(earlier.name) {
        expect starts[i] + earlier.minutes <= starts[at]
      }
    }
  }
}

// A few small rooms. Each can be reached with a cart, and some have one-way shortcuts too.
pub fn random_plant(edit rng: Rng) -> Plant {
  var plant = Plant { garments: Garments { iso8: ["smock"], iso7: ["coverall"], iso6: ["hood"] } }
  var places: List<(Name, Grade)> = [("outside", :unclassified)]
  for i in 0..1 + rng.below(6) {
    (name, grade) = ("room-{i}", Grade.all[rng.below(4)])
    plant.rooms[name] = Room { grade, capacity: 1 + rng.below(4), walk_minutes: 1 + rng.below(2) }
    for way in 0..1 + rng.below(2) {
      (other, other_grade) = places[rng.below(places.size)]
      (from, to) = if rng.below(2) == 0 { (other, name) } else { (name, other) }
      one_way = way > 0
      if grade == other_grade and rng.below(3) > 0 {
        plant.doors.push(Door { from, to, one_way })
      } else {
        plant.airlocks["airlock-{i}-{way}"] = Airlock {
          from,
          to,
          capacity: 1 + rng.below(3),
          cart_capacity: rng.below(2) + if one_way { 0 } else { 1 },
          change_minutes: 1 + rng.below(5),
          pass_minutes: 1 + rng.below(2),
          one_way,
        }
      }
    }

    places.push((name, grade))
  }

  plant
}

// The people and the carts that random tasks have.
pub fn everyone() -> List<Name> { List.filled_by(6, n => "person-{n}") }

pub fn every_cart() -> List<Cart> {
  List.filled_by(3, n => Cart { name: "cart-{n}", load: if n == 0 { :waste } else { :clean } })
}

// Tasks that fit their rooms, for six people and three carts. In about half of the lists, people
// often carry something. The rest have more people who stay inside from one task to the next.
pub fn random_tasks(edit rng: Rng, plant: Plant, count: Int) -> List<Task> {
  var tasks = List<Task>()
  loads: List<Load?> = if rng.below(2) == 0 { [none] } else { [none, :clean, :waste] }
  for i in 0..count {
    room = plant.rooms.keys()[rng.below(plant.rooms.size)]
    var people = everyone(), carts = every_cart()
    rng.shuffle(edit people)
    rng.shuffle(edit carts)
    team = people[..1 + rng.below(plant.rooms[room].capacity)].map(person => {
      if rng.below(4) == 0 {
        Member { person, cart: carts.pop() }
      } else {
        Member { person, carries: loads[rng.below(loads.size)] }
      }
    })

    var task = Task { name: "task-{i}", room, minutes: 1 + rng.below(20), team }
    if rng.below(4) == 0 { task.not_before = rng.below(150) }
    if i > 0 and rng.below(5) == 0 { task.after = ["task-{rng.below(i)}"] }
    tasks.push(task)
  }

  tasks
}

// The same for a revision from this minute. The suffix keeps their names apart from earlier tasks'.
pub fn revised_tasks(
  edit rng: Rng,
  plant: Plant,
  count: Int,
  suffix: Int,
  from: Int,
) -> List<Task> {
  random_tasks(edit rng, plant, count).map(task => Task {
    ..task,
    name: "{task.name}-{suffix}",
    after: task.after.map(name => Name("{name}-{suffix}")),
    not_before: task.not_before.map(delay => from + delay),
  })
}

// What a revision keeps of an outing: the steps that have begun, and the one after an airlock turn.
// Work and waits stop at `from`.
pub fn kept_steps(outing: Outing, from: Int) -> List<Step> {
  var kept = List<Step>()
  for step in outing.steps {
    is_after_turn = kept.last()?.activity is some(:change | :pass)
    if step.span.start >= from and not is_after_turn { break }
    is_stopped = step.span.end > from and step.activity is :work(_) | :wait
    kept.push(
      if is_stopped { Step { ..step, span: Span { ..step.span, end: from } } } else { step }
    )
  }

  kept
}

// The outing is what's kept of `was`, and then a way out that ends no later.
pub fn expect_called_off(was: Outing, outing: Outing, from: Int) {
  kept = kept_steps(was, from)
  expect outing.cart == was.cart and outing.carries == was.carries
  expect outing.steps[..kept.size] == kept
  expect not outing.steps[kept.size..].any(step => step.activity is :work(_))

  (last, old_last) = (outing.steps[outing.steps.size - 1], was.steps[was.steps.size - 1])
  expect last.place == "outside" and last.span.end <= old_last.span.end
}

// `revised` has all that `was` had before `from`, ways out for those with no new task, and `tasks`.
pub fn expect_revised(was: Booking, revised: Booking, tasks: [Task], from: Int) {
  var kept_tasks = List<Task>(), kept_starts = List<Int>()
  for at, task in was.tasks {
    (start, end) = (was.plan.starts[at], was.plan.starts[at] + task.minutes)
    if start >= from { continue }
    kept_tasks.push(if end > from { Task { ..task, minutes: from - start } } else { task })
    kept_starts.push(start)
  }

  new_starts = revised.plan.starts[kept_starts.size..]
  expect revised.tasks == kept_tasks + tasks and revised.plan.starts == kept_starts + new_starts
  expect new_starts.all(start => start >= from)
  expect_done(revised.tasks, revised.plan.starts, revised.plan.outings)

  // No work is left over from a task that was dropped or cut short.
  work =
    revised.plan.outings.flat_map(outing => outing.steps.filter(step => step.activity is :work(_)))
  expect work.sum(step => step.span.end - step.span.start)
    == revised.tasks.sum(task => task.minutes * task.team.size)

  begun = was.plan.outings.filter(outing => outing.steps[0].span.start < from)
  expect revised.plan.outings.count(outing => outing.steps[0].span.start < from) == begun.size
  for outing in revised.plan.outings {
    has_task = tasks.any(task => task.team.any(member => member.person == outing.person))
    match begun.first_where(
      each => each.person == outing.person
        and each.steps[0].span.start == outing.steps[0].span.start
    ) {
      none => expect has_task and outing.steps[0].span.start >= from
      some(before) if has_task => {
        kept = kept_steps(before, from)
        expect outing.cart == before.cart and outing.carries == before.carries
        expect outing.steps[..kept.size] == kept
      }
      some(before) => expect_called_off(before, outing, from)
    }
  }
}

// The names of the revision's tasks that carry on, as README.md defines that.
pub fn carrying_on(was: Booking, tasks: [Task], from: Int) -> List<Name> {
  workers = sightings_at(was.plan.outings, from - 1).filter(seen => seen.step.activity is :work(_))
  var names = List<Name>()
  for at, task in tasks {
    is_at_work = task.team.all(member => workers.any(seen => {
      seen.step.place == task.room
        and Member { person: seen.person, cart: seen.cart, carries: seen.carries } == member
    }))

    is_held_back = (task.not_before else from) > from or tasks[..at].any(earlier => {
      task.after.has(earlier.name)
        or earlier.team.any(a => task.team.any(b => a.person == b.person))
    })

    if is_at_work and not is_held_back { names.push(task.name) }
  }

  names
}
