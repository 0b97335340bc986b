// Supervisors act at random, and each reply is checked against the model.
import json
import random { Rng }
import server/scenarios { kill, move_clock, start, stored_rows, wait }
import ../booking { Booking }
import ../main { with_server }
import ../model
import ../outing { Outing }
import ../planner { Plan }
import ../plant { Garments, Plant }
import ../replies { Itinerary, ShownBooking, minute_of, moment_of, wish_json }
import ../task { Task }
import ./calls { client, expect_clock_set_back }
import ./setups { set_up, strs }

with scenarios

data Given { id: Text, body: Text, booking: ShownBooking, tasks: List<Task>, garments: Garments }

fn Given.stored(self) -> Booking {
  starts = @booking.tasks.map(task => minute_of(task.start))
  outings = @booking.outings().map(shown => shown.outing())
  Booking { title: none, booked_by: "sofia", tasks: @tasks, plan: Plan { starts, outings } }
}

// A supervisor who acts at random, and remembers what the server has given out.
type Shift { rng: Rng, plant: Plant, given: List<Given> = [] }

fn this_minute() -> Int { minute_of(Clock.now()) }

// It begins late in the evening, half way through a minute.
fn Shift.begin(seed: u64) -> Shift {
  var rng = random.new(seed)
  plant = model.random_plant(edit rng)
  _ = set_up(json.encode(plant), strs(model.everyone()), model.every_cart())
  wait(19h + 45m + 30s)
  Shift { rng, plant }
}

fn Shift.outings(self) -> List<Outing> {
  @given.flat_map(given => given.booking.outings().map(shown => shown.outing()))
}

// Makes a booking, or replaces the one at this position. Most get within a few minutes of the time
// that a preview took, and some get the whole day.
fn Shift.book(edit self, replaced: Int?) {
  (sofia, count, from) = (client("sofia"), 1 + @rng.below(3), this_minute() - 5 + @rng.below(70))
  var wanted = model.random_tasks(edit @rng, @plant, count)
  for edit task in wanted {
    task.not_before = task.not_before.map(delay => from + delay / 4)
  }

  preview = sofia.post("/plans", wish_json(wanted, from, none))
  expect preview.status() == 200
  tight = minute_of(json.decode<ShownBooking>(preview.body).end) - 3 + @rng.below(6)
  until = if @rng.below(4) == 0 { none } else { some(max(tight, max(from, this_minute() + 1) + 1)) }
  wish = wish_json(wanted, from, until)
  reply = match replaced {
    none => sofia.post("/bookings", wish)
    some(index) => sofia.put("/bookings/{@given[index].id}", wish)
  }

  if replaced is some(index) and @given[index].booking.start <= Clock.now() {
    expect reply.text_at("error") == "already_begun"
    return
  }

  if until is not none and reply.status() == 409 {
    expect reply.text_at("error") == "no_time"
    return
  }

  expect reply.status() == if replaced is none { 201 } else { 200 }
  booking = json.decode<ShownBooking>(reply.body)
  if replaced is some(index) { _ = @given.remove(index) }
  @given.push(Given {
    id: reply.text_at("id"),
    body: reply.body,
    booking,
    tasks: wanted,
    garments: @plant.garments,
  })

  outings = booking.outings()
  expect booking.start == outings.map(outing => outing.start()).min()
  expect booking.end == outings.map(outing => outing.end()).max()
  expect booking.start >= moment_of(from) and booking.start > Clock.now()
  expect booking.end <= moment_of(until else from + 1_440)

  steps = outings.flat_map(outing => outing.steps)
  expect booking.garments == replies.stock_for(steps)
  for step in steps.filter(step => step.activity == "change") {
    expect step.put_on == @plant.garments.to_enter(step.clothing)
  }

  starts = booking.tasks.map(task => minute_of(task.start))
  model.expect_done(wanted, starts, outings.map(shown => shown.outing()))
  model.expect_no_needless_room(@plant, wanted, outings.map(shown => shown.outing()))
  model.expect_safe(@plant, @outings(), this_minute())
}

// Up to three tasks, with names that nothing else has.
fn Shift.remaining_work(edit self, from: Int) -> List<Task> {
  (count, suffix) = (@rng.below(4), @rng.below(1_000_000_000))
  model.revised_tasks(edit @rng, @plant, count, suffix, from)
}

// Revises the booking at this position. Only a tight `until` or the wrong minute gets a refusal.
fn Shift.revise(edit self, index: Int) {
  was = @given[index]
  (start, end) = (minute_of(was.booking.start), minute_of(was.booking.end))
  asked = start + @rng.below(end - start + 1)
  from = max(asked, this_minute() + 1)
  wanted = @remaining_work(from)
  until = if @rng.below(2) == 0 { none } else { some(from + 1 + @rng.below(90)) }
  reply = client("marco").post("/bookings/{was.id}/revisions", wish_json(wanted, asked, until))
  if from <= start or from >= end {
    expect reply.text_at("error") == "not_under_way"
    return
  }

  if until is not none and not wanted.is_empty() and reply.status() == 409 {
    expect reply.text_at("error") == "no_time"
    return
  }

  expect reply.status() == 200
  booking = json.decode<ShownBooking>(reply.body)
  shown_tasks = booking.tasks.map(shown => {
    task =
      (wanted + was.tasks).first_where(each => each.name == shown.name) else panic("it's made up")
    Task { ..task, minutes: minute_of(shown.end) - minute_of(shown.start) }
  })

  @given[index] = Given { ..was, body: reply.body, booking, tasks: shown_tasks }
  model.expect_revised(was.stored(), @given[index].stored(), wanted, from)
  model.expect_no_needless_room(@plant, wanted, @given[index].stored().plan.outings, from)
  model.expect_safe(@plant, @outings(), this_minute())
  for outing in booking.outings().filter(each => wanted.any(task => task.has(each.person))) {
    expect outing.end() <= moment_of(until else start + 1_440)
  }

  steps = booking.outings().flat_map(outing => outing.steps)
  expect booking.garments == replies.stock_for(steps)
  for step in steps.filter(step => step.activity == "change") {
    expect step.put_on == was.garments.to_enter(step.clothing)
  }
}

fn Shift.cancel(edit self, index: Int) {
  given = @given[index]
  is_under_way = given.booking.start <= Clock.now() < given.booking.end
  expect client("marco").delete("/bookings/{given.id}").status()
    == if is_under_way { 409 } else { 204 }
  if not is_under_way { _ = @given.remove(index) }
}

// Changes a garment and one place's limit, which is allowed exactly if everyone still fits there.
fn Shift.change_layout(edit self) {
  var plant = @plant
  plant.garments.iso8 = ["smock-{@rng.below(9)}"]
  places = plant.rooms.keys() + plant.airlocks.keys()
  (place, capacity) = (places[@rng.below(places.size)], 1 + @rng.below(3))
  if edit plant.rooms.get(place) is some(room) { room.capacity = capacity }
  if edit plant.airlocks.get(place) is some(airlock) { airlock.capacity = capacity }

  fits = model.most_in(place, @outings(), this_minute()) <= capacity
  expect client("marco").put("/plant", json.encode(plant)).status() == if fits { 200 } else { 409 }
  if fits { @plant = plant }
}

fn Shift.act(edit self) {
  chosen = if @given.is_empty() { none } else { some(@rng.below(@given.size)) }
  match @rng.below(12) {
    0 | 1 => @book(replaced: chosen)
    2 => if chosen is some(index) { @cancel(index) }
    3 | 4 => @change_layout()
    5 | 6 => wait(1m * (1 + @rng.below(40)))
    else => @book(replaced: none)
  }
}

fn Shift.expect_bookings_as_given(self) {
  for given in @given {
    expect client("screen").get("/bookings/{given.id}").body == given.body
  }
}

// `first` is the minute at which that date begins.
fn Shift.expect_day_as_given(self, date: Str, first: Int) {
  (screen, from, to) = (client("screen"), moment_of(first), moment_of(first + 1_440))
  listed = screen.get("/bookings?date={date}")
  for given in @given {
    expect listed.contains(given.id) == (given.booking.start < to and from < given.booking.end)
  }

  outings = @given
    .flat_map(given => given.booking.outings())
    .filter(outing => outing.start() < to and from < outing.end())
    .sorted_by(outing => outing.start())

  for n in 0..6 {
    shown = json.decode<Itinerary>(screen.get("/people/person-{n}/itinerary?date={date}").body)
    expect shown.steps
      == outings.filter(outing => outing.person == "person-{n}").flat_map(outing => outing.steps)
  }

  for n in 0..3 {
    shown = json.decode<List<Itinerary>>(
      screen.get("/carts/cart-{n}/itinerary?date={date}").json_at("outings")
    )
    expect shown == outings.filter(outing => outing.steps[0].cart?.name == "cart-{n}")
  }

  steps = outings.flat_map(outing => outing.steps).filter(step => from <= step.start < to)
  expect screen.get("/garments?date={date}").json_at("garments")
    == json.encode(replies.stock_for(steps))
}

test "through a random night, every reply keeps the rules and stays as it was given" (seed: u64) {
  set_time_limit(5m)
  with_server(() => {
    var shift = Shift.begin(seed)
    midnight = this_minute() + 75
    for _ in 0..16 {
      shift.act()
      shift.expect_bookings_as_given()
    }

    kill()
    start([])
    shift.expect_bookings_as_given()
    shift.expect_day_as_given("2027-03-01", midnight - 1_440)
    shift.expect_day_as_given("2027-03-02", midnight)
  })
}

test "through a random night of revisions, the same holds, and no other booking moves" (seed: u64) {
  set_time_limit(5m)
  with_server(() => {
    var shift = Shift.begin(seed)
    midnight = this_minute() + 75
    for _ in 0..10 {
      shift.act()
      if not shift.given.is_empty() { shift.revise(shift.rng.below(shift.given.size)) }
      shift.expect_bookings_as_given()
    }

    shift.expect_day_as_given("2027-03-01", midnight - 1_440)
    shift.expect_day_as_given("2027-03-02", midnight)
  })
}

// A layout that differs in one of the ways that could leave a booking not fitting, or in none.
fn Shift.other_layout(edit self) -> Plant {
  var plant = @plant
  match @rng.below(6) {
    0 => plant = model.random_plant(edit @rng)
    1 => for name in plant.rooms.keys() { plant.rooms[name].capacity = 1 }
    2 => for name in plant.airlocks.keys() { plant.airlocks[name].capacity = 1 }
    3 => for name in plant.airlocks.keys() {
      plant.airlocks[name].change_minutes = 1 + @rng.below(6)
    }
    4 => {
      // Two places swap names, even a room and an airlock, or one gets a new name.
      names = plant.rooms.keys() + plant.airlocks.keys()
      (a, b) = (names[@rng.below(names.size)], names.get(@rng.below(names.size + 1)) else "new")
      plant = json.decode<Plant>(
        json.encode(plant).replace(a, "swapped").replace(b, a).replace("swapped", b)
      )
    }
    else => {}
  }

  plant
}

// Plans, books or replaces. Only a refusal for the clock is allowed, and only if `may_misfit`.
fn Shift.book_after_clock_change(edit self, from: Int, may_misfit: Bool) {
  count = 1 + @rng.below(3)
  wish = wish_json(model.random_tasks(edit @rng, @plant, count), from, none)
  replaceable = @given.first_where(given => given.booking.start > Clock.now())
  (method, path, status) = match @rng.below(3) {
    0 => ("POST", "/plans", 200)
    1 if replaceable is some(given) => ("PUT", "/bookings/{given.id}", 200)
    else => ("POST", "/bookings", 201)
  }

  stored = stored_rows("bookings")
  reply = client("sofia").call(method, path, wish)
  if may_misfit and reply.status() != status {
    expect_clock_set_back(reply)
    expect stored_rows("bookings") == stored
  } else {
    expect reply.status() == status
  }
}

// Revises a booking at some minute that's left of it, or previews that.
fn Shift.revise_after_clock_change(edit self, may_misfit: Bool) {
  (sofia, index) = (client("sofia"), @rng.below(@given.size))
  path = "/bookings/{@given[index].id}"
  booking = json.decode<ShownBooking>(sofia.get(path).body)
  (after, end) = (max(minute_of(booking.start), this_minute()), minute_of(booking.end))
  if after + 1 >= end { return }

  from = after + 1 + @rng.below(end - after - 1)
  wish = wish_json(@remaining_work(from), from, none)
  stored = stored_rows("bookings")
  reply = sofia.post("{path}/{if @rng.below(3) == 0 { "plans" } else { "revisions" }}", wish)
  if may_misfit and reply.status() != 200 {
    expect_clock_set_back(reply)
    expect stored_rows("bookings") == stored
  } else {
    expect reply.status() == 200
  }
}

test "whatever the layout has become, a clock that's set back never gets 500" (seed: u64) {
  set_time_limit(5m)
  with_server(() => {
    var shift = Shift.begin(seed)
    for _ in 0..3 { shift.book(replaced: none) }
    end = shift.given.map(given => minute_of(given.booking.end)).max() else return
    minutes = end - this_minute()
    wait(1m * minutes)

    plant = shift.other_layout()
    is_changed = plant != shift.plant
    expect client("marco").put("/plant", json.encode(plant)).status() == 200
    shift.plant = plant
    move_clock(-1m * (1 + shift.rng.below(minutes + 30)))
    for _ in 0..6 {
      from = this_minute() + shift.rng.below(end + 10 - this_minute())
      shift.book_after_clock_change(from, may_misfit: is_changed and from < end)
    }

    for _ in 0..4 { shift.revise_after_clock_change(may_misfit: is_changed) }
  })
}
