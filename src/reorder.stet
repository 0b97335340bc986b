// Looks for an order of a booking's tasks that takes fewer changes. Orders are ranked by the
// changes that they'd take in an empty plant with no waiting, and the best are then planned for
// real.
import ./cart { Load }
import ./effort { Effort, TooHard }
import ./floor { Floor, outside_id }
import ./ledger { Ledger }
import ./name { Name }
import ./outing { Outing }
import ./planner
import ./task { Task }

// `order` has the name of each task.
pub data Suggestion { order: List<Name>, changes_saved: Int }

// Every order of this many tasks is ranked. For more, the given order is improved step by step.
const most_tasks_to_permute = 6

// A plan's work goes by its seats, which are the sizes of its teams added up. Orders are planned
// for real until they've had about this many, or have taken too much effort.
const seats_to_try = 600

// `changes` is how many the tasks take in the order given, when they're planned on this ledger.
// `inside` is as for `planner.plan`.
pub fn suggest(ledger: Ledger, tasks: [Task], changes: Int, inside: [Outing] = []) -> Suggestion? {
  kept = inside.map(outing => outing.cut_at(ledger.window.start))
  estimator = Estimator(ledger.floor, tasks, kept)
  orders = if tasks.size <= most_tasks_to_permute {
    permutations(tasks.size)[1..].filter(order => estimator.allows(order))
  } else {
    estimator.improvements()
  }

  tries = seats_to_try.ceil_div(tasks.sum(task => task.team.size))
  var best: Suggestion? = none, fewest = changes, effort = Effort.for_improving()
  for order in orders.sorted_by(order => estimator.changes(order)).first_items(tries) {
    if estimator.changes(order) >= fewest { break }  // No plan takes fewer than its estimate.
    reordered = order.map(at => tasks[at])
    plan = planner.plan_within(edit effort, ledger, reordered, inside) catch e {
      match e {
        planner.Unplannable(_) => continue
        TooHard(_) => break
      }
    }

    if plan.changes() < fewest {
      fewest = plan.changes()
      best = Suggestion { order: reordered.map(task => task.name), changes_saved: changes - fewest }
    }
  }

  best
}

// Positions in the list of tasks.
type Order = List<Int>

// The orders of 0..size, beginning with the one that changes nothing.
fn permutations(size: Int) -> List<Order> {
  var orders: List<Order> = [[]]
  for _ in 0..size {
    orders = orders.flat_map(order => {
      List.filled_by(size, at => at).filter(at => not order.has(at)).map(at => order + [at])
    })
  }

  orders
}

// Someone at a stop. The stops are each task's room, then outside, and then the rooms that people
// are in when a revision takes effect. People and carts are numbered.
data Seat { stop: Int, person: Int, cart: Int?, carries: Load? }

type Estimator {
  seats: List<List<Seat>>,   // by task
  first_seats: List<Seat?>,  // by person, and none for those who start outside
  changes_kept: Int,
  prerequisites: List<List<Int>>,  // by task

  // The fewest changes from any stop to a task's room, or to outside.
  on_foot: List<List<Int?>>,
  with_cart: List<List<Int?>>,
}

fn Estimator.new(floor: Floor, tasks: [Task], kept: [Outing]) -> Estimator {
  var people = Map<Text, Int>(), carts = Map<Text, Int>(), seats = List<List<Seat>>()
  for at, task in tasks {
    seats.push(task.team.map(member => Seat {
      stop: at,
      person: number(edit people, member.person),
      cart: member.cart.map(cart => number(edit carts, cart.name)),
      carries: member.carries,
    }))
  }

  // `after` may also name a task that a revision keeps, which is over before any of these.
  prerequisites = tasks.map(task => {
    task.after.filter_map(name => tasks.find_where(earlier => earlier.name == name))
  })

  goals = tasks.map(task => floor.id(task.room)) + [outside_id]
  var rooms = Map<Text, Int>(), first_seats = List<Seat?>.filled(people.size, none)
  for outing in kept {
    person = people[outing.person]
    stop = goals.size + number(edit rooms, outing.last_step().place)
    cart = outing.cart.map(cart => number(edit carts, cart.name))
    first_seats[person] = Seat { stop, person, cart, carries: outing.carries }
  }

  stops = goals + rooms.keys().map(room => floor.id(room))
  on_foot = stops.map(from => goals.map(to => floor.fewest_changes(from, to, with_cart: false)))
  with_cart = stops.map(from => goals.map(to => floor.fewest_changes(from, to, with_cart: true)))
  changes_kept = kept.sum(outing => outing.changes())
  Estimator { seats, first_seats, changes_kept, prerequisites, on_foot, with_cart }
}

fn number(edit numbers: Map<Text, Int>, name: Str) -> Int {
  next = numbers.size
  numbers.get_or_insert(name, next)
}

// Whether each task comes later than those that it's `after`.
fn Estimator.allows(self, order: Order) -> Bool {
  every at in 0..order.size { @prerequisites[order[at]].all(task => order[..at].has(task)) }
}

fn Estimator.changes(self, order: Order) -> Int {
  outside = @seats.size
  var total = @changes_kept, last_seats = copy @first_seats
  for task in order {
    for seat in @seats[task] {
      total += match last_seats[seat.person] {
        none => @leg(outside, task, seat)
        some(last) if last.cart == seat.cart and last.carries == seat.carries => {
          @leg(last.stop, task, seat)
        }
        some(last) => @leg(last.stop, outside, last) + @leg(outside, task, seat)
      }

      last_seats[seat.person] = seat
    }
  }

  total + last_seats.filter_map(last => last).sum(last => @leg(last.stop, outside, last))
}

fn Estimator.leg(self, from: Int, to: Int, seat: Seat) -> Int {
  changes = if seat.cart is none { @on_foot[from][to] } else { @with_cart[from][to] }
  changes else panic("the tasks have been planned, so each has a way in and out")
}

// Returns ever better orders, each one move from the last.
fn Estimator.improvements(self) -> List<Order> {
  var found = List<Order>(), order = List.filled_by(@seats.size, at => at)
  loop {
    order = @best_move(order) else return found
    found.push(order)
  }
}

// Tries swapping each run of tasks with each run that follows it. Returns none if nothing helps.
fn Estimator.best_move(self, order: Order) -> Order? {
  var best: Order? = none, fewest = @changes(order)
  for start in 0..order.size {
    for middle in start + 1..order.size {
      for end in middle + 1..=order.size {
        moved = order[..start] + order[middle..end] + order[start..middle] + order[end..]
        changes = @changes(moved)
        if changes < fewest and @allows(moved) { (best, fewest) = (moved, changes) }
      }
    }
  }

  best
}
