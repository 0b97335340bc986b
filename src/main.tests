// Runs the real server on a simulated network, disk and clock. The tests here call every route,
// and scenes/ has the rest, by subject.
import json
import random { Rng }
import tasks
import server/access_test { Customer }
import server/request_search
import server/scenarios { Reply, kill, move_clock, start, stored_rows, wait }
import ./booking { Booking }
import ./cart { Cart, Load }
import ./model
import ./name { Name }
import ./outing { Member, Outing }
import ./planner { Plan }
import ./plant { Airlock, Garments, Grade, Plant, Room }
import ./replies { Itinerary, ShownBooking, minute_of, moment_of, wish_json }
import ./samples { bin, carrying, task_for, task_with_cart }
import ./task { Task }
import ./scenes/calls {
  at, book_from_seven, client, expect_clock_set_back, expect_outline, minute_at, minute_in, outline,
  refusal_of, revise, wish_from,
}
import ./scenes/setups {
  add_to_roster, change_layout, fit_with, set_up, set_up_corridor, set_up_plant, strs, task_from,
}

with scenarios

pub fn with_server(scene: fn()) { with_server_on([], scene) }

fn with_server_on(files: [(Str, [u8])], scene: fn()) {
  scenarios.run(
    main,
    settings: [
      "SUPERVISOR_TOKENS=sofia:token-of-sofia-0123456789,marco:token-of-marco-0123456789",
      "VIEWER_TOKENS=screen:token-of-screen-0123456789",
    ],
    files: files,
    scene,
  )
}

// What every step of each outing shows in its person's hands.
fn carried(reply: Reply) -> List<Load?> {
  json.decode<ShownBooking>(reply.body).outings().map(shown => shown.outing().carries)
}

test "what's carried goes where carts can't, is shown all the way, and outlasts a crash" {
  with_server(() => {
    (sofia, wanted) = (set_up_corridor(), [carrying(:clean, task_for(["ana"], "fit", "assembly"))])
    shown = expect_outline(wanted, "fit 07:14-07:24, ana 07:00-07:29, 2 changes")
    expect shown.json_at("tasks.0.team") == `[{"person":"ana","carries":"clean"}]`
    expect carried(shown) == [:clean] and not shown.contains(`"cart"`)

    with_cart = wish_from("07:00", [task_with_cart("ana", bin, "fit", "assembly")])
    expect sofia.post("/bookings", with_cart).text_at("error") == "no_route_for_cart"

    booked = sofia.post("/bookings", wish_from("07:00", wanted))
    kill()
    start([])
    expect sofia.get("/bookings/{booked.text_at("id")}").body == booked.body
    expect sofia.get("/people/ana/itinerary?date=2027-03-01").body == shown.json_at("itineraries.0")
  })
}

test "someone who carries waste shares a turn with more of it, in hand or on a cart" {
  (beto, carts) = each(
    (Member { person: "beto", carries: :waste }, "[]"),
    (Member { person: "beto", cart: bin }, `[{"name":"bin","load":"waste"}]`),
  )

  with_server(() => {
    var clear = carrying(:waste, task_for(["ana"], "clear", "packing"))
    clear.team.push(beto)
    booked = set_up_corridor().post("/bookings", wish_from("07:00", [clear]))
    expect outline(booked, 201) == "clear 07:06-07:16, ana 07:00-07:19, beto 07:00-07:19, 2 changes"
    expect carried(booked) == [:waste, beto.carries]
    expect client("screen").get("/airlocks/gowning/turns?date=2027-03-01").json_at("turns.0")
      == `{"start":"2027-03-01T07:01:00-06:00","end":"2027-03-01T07:05:00-06:00",`
        + `"toward":"packing","people":["ana","beto"],"carts":`
        + carts
        + "}"
  })
}

fn ana_packs(name: Name, load: Load?) -> Task { carrying(load, task_for(["ana"], name, "packing")) }

test "someone stays inside with what they carry, and goes outside to put it down" {
  with_server(() => {
    _ = set_up_corridor()
    first = ana_packs("first", :clean)
    same = expect_outline(
      [first, ana_packs("second", :clean)],
      "first 07:06-07:16, second 07:16-07:26, ana 07:00-07:29, 1 changes",
    )

    expect carried(same) == [:clean]

    other = expect_outline(
      [first, ana_packs("second", none)],
      "first 07:06-07:16, second 07:25-07:35, ana 07:00-07:19, ana 07:19-07:38, 2 changes",
    )

    expect carried(other) == [:clean, none]
    expect other.json_at("tasks.1.team") == `[{"person":"ana"}]`
    expect not other.json_at("itineraries.0.steps.7").contains("carries")
  })
}

test "doing the tasks for one load together saves a change" {
  with_server(() => {
    _ = set_up_corridor()
    booked = expect_outline(
      [ana_packs("first", :clean), ana_packs("second", none), ana_packs("third", :clean)],
      "first 07:06-07:16, second 07:25-07:35, third 07:44-07:54, "
        + "ana 07:00-07:19, ana 07:19-07:38, ana 07:38-07:57, 3 changes",
    )

    expect booked.int_at("suggestion.changes_saved") == 1
  })
}

// Beto works in "assembly" from 08:00 to 09:00. Returns the booking's path.
fn book_beto_with(load: Load?) -> Text {
  _ = set_up_corridor()
  book_from_seven([carrying(load, task_from("08:00", ["beto"], "clear", "assembly", 60))])
}

test "someone who's called off takes what they carry out with them" {
  with_server(() => {
    called_off = revise(book_beto_with(:waste), "08:30")
    expect outline(called_off) == "clear 08:00-08:30, beto 07:46-08:35, 2 changes"
    expect carried(called_off) == [:waste]
    expect called_off.text_at("tasks.0.team.0.carries") == "waste"
  })
}

test "someone goes straight on to a new task only if it has what they came in with" {
  loads: List<Load?> = [none, :clean, :waste]
  (had, has) = (each(loads), each(loads))
  with_server(() => {
    more = carrying(has, task_for(["beto"], "more", "assembly"))
    revised = revise(book_beto_with(had), "08:30", [more])
    expect carried(revised) == if had == has { [had] } else { [had, has] }
    expect outline(revised)
      == if had == has {
        "clear 08:00-08:30, more 08:30-08:40, beto 07:46-08:45, 2 changes"
      } else {
        "clear 08:00-08:30, more 08:49-08:59, beto 07:46-08:35, beto 08:35-09:04, 4 changes"
      }
  })
}

// What the last release without `carries` saved: README.md's layout, and a booking in which Beto
// works in "assembly" from 08:00 to 09:00.
const before_carries: [(Str, [u8])] = embed "../test/before_carries/"

test "a booking that was stored before `carries` has none, and can still be revised" {
  paths = before_carries.map(((name, _)) => "data/{name}")
  with_server_on(List.filled_by(paths.size, i => (paths[i][..], before_carries[i].1)), () => {
    screen = client("screen")
    path = "/bookings/{screen.get("/bookings?date=2027-03-01").text_at("bookings.0.id")}"
    expect outline(screen.get(path)) == "clear 08:00-09:00, beto 07:46-09:05, 2 changes"
    expect not screen.get(path).contains("carries")

    revised = revise(path, "08:30", [carrying(:waste, task_for(["beto"], "more", "assembly"))])
    expect revised.text_at("tasks.1.start") == at("08:49") and carried(revised) == [none, :waste]
  })
}

test "`carries` is refused unless it's clean or waste, and there's no cart" {
  with_server(() => {
    (path, sofia) = (book_beto_with(none), client("sofia"))
    stored = stored_rows("bookings")
    wish = wish_from("08:30", [ana_packs("pack", :clean)])
    for member in [
      `"carries":"parts"`,
      `"carries":"Clean"`,
      `"carries":""`,
      `"carries":true`,
      `"carries":["clean"]`,
      `"carries":{"clean":[]}`,
      `"cart":"bin","carries":"waste"`,
      `"cart":"sled","carries":"clean"`,
    ] {
      body = wish.replace(`"carries":"clean"`, member)
      for route in ["/plans", "/bookings", "{path}/plans", "{path}/revisions"] {
        expect refusal_of(sofia.post(route, body)) == (400, "tasks[0].team[0].carries")
      }

      expect refusal_of(sofia.put(path, body)) == (400, "tasks[0].team[0].carries")
    }

    expect stored_rows("bookings") == stored
    expect carried(sofia.post("/plans", wish.replace(`"clean"`, "null"))) == [none]
  })
}

// Both requests have the same turn in "gowning" at first, and it has a place for each.
test "supervisors who book waste and clean materials at the same time get separate turns" {
  waste = each(Member { person: "beto", carries: :waste }, Member { person: "beto", cart: bin })
  with_server(() => {
    _ = set_up_corridor()
    pack = ana_packs("pack", :clean)
    wishes = [("sofia", pack), ("marco", Task { ..pack, team: [waste] })]
    starts = simulate(only: [], () => tasks.map(wishes, ((supervisor, wanted)) => {
      client(supervisor).post("/bookings", wish_from("07:00", [wanted])).text_at("tasks.0.start")
    }))

    expect starts.sorted() == [at("07:06"), at("07:10")]
  })
}

test "an airlock may stop taking carts while someone is booked to carry something through it" {
  with_server(() => {
    _ = book_beto_with(:waste)
    change_layout(plant => plant.airlocks["gowning"].cart_capacity = 0)
  })
}

data Given { id: Text, body: Text, booking: ShownBooking, tasks: List<Task>, garments: Garments }

fn Given.stored(self) -> Booking {
  starts = @booking.tasks.map(task => minute_of(task.start))
  outings = @booking.outings().map(shown => shown.outing())
  Booking { title: none, booked_by: "sofia", tasks: @tasks, plan: Plan { starts, outings } }
}

// A supervisor who acts at random, and remembers what the server has given out.
type Shift { rng: Rng, plant: Plant, given: List<Given> = [] }

fn this_minute() -> Int { minute_of(Clock.now()) }

// It begins late in the evening, half way through a minute.
fn Shift.begin(seed: u64) -> Shift {
  var rng = random.new(seed)
  plant = model.random_plant(edit rng)
  _ = set_up(json.encode(plant), strs(model.everyone()), model.every_cart())
  wait(19h + 45m + 30s)
  Shift { rng, plant }
}

fn Shift.outings(self) -> List<Outing> {
  @given.flat_map(given => given.booking.outings().map(shown => shown.outing()))
}

// Makes a booking, or replaces the one at this position. Most get within a few minutes of the time
// that a preview took, and some get the whole day.
fn Shift.book(edit self, replaced: Int?) {
  (sofia, count, from) = (client("sofia"), 1 + @rng.below(3), this_minute() - 5 + @rng.below(70))
  var wanted = model.random_tasks(edit @rng, @plant, count)
  for edit task in wanted {
    task.not_before = task.not_before.map(delay => from + delay / 4)
  }

  preview = sofia.post("/plans", wish_json(wanted, from, none))
  expect preview.status() == 200
  tight = minute_of(json.decode<ShownBooking>(preview.body).end) - 3 + @rng.below(6)
  until = if @rng.below(4) == 0 { none } else { some(max(tight, max(from, this_minute() + 1) + 1)) }
  wish = wish_json(wanted, from, until)
  reply = match replaced {
    none => sofia.post("/bookings", wish)
    some(index) => sofia.put("/bookings/{@given[index].id}", wish)
  }

  if replaced is some(index) and @given[index].booking.start <= Clock.now() {
    expect reply.text_at("error") == "already_begun"
    return
  }

  if until is not none and reply.status() == 409 {
    expect reply.text_at("error") == "no_time"
    return
  }

  expect reply.status() == if replaced is none { 201 } else { 200 }
  booking = json.decode<ShownBooking>(reply.body)
  if replaced is some(index) { _ = @given.remove(index) }
  @given.push(Given {
    id: reply.text_at("id"),
    body: reply.body,
    booking,
    tasks: wanted,
    garments: @plant.garments,
  })

  outings = booking.outings()
  expect booking.start == outings.map(outing => outing.start()).min()
  expect booking.end == outings.map(outing => outing.end()).max()
  expect booking.start >= moment_of(from) and booking.start > Clock.now()
  expect booking.end <= moment_of(until else from + 1_440)

  steps = outings.flat_map(outing => outing.steps)
  expect booking.garments == replies.stock_for(steps)
  for step in steps.filter(step => step.activity == "change") {
    expect step.put_on == @plant.garments.to_enter(step.clothing)
  }

  starts = booking.tasks.map(task => minute_of(task.start))
  model.expect_done(wanted, starts, outings.map(shown => shown.outing()))
  model.expect_no_needless_room(@plant, wanted, outings.map(shown => shown.outing()))
  model.expect_safe(@plant, @outings(), this_minute())
}

// Up to three tasks, with names that nothing else has.
fn Shift.remaining_work(edit self, from: Int) -> List<Task> {
  (count, suffix) = (@rng.below(4), @rng.below(1_000_000_000))
  model.revised_tasks(edit @rng, @plant, count, suffix, from)
}

// Revises the booking at this position. Only a tight `until` or the wrong minute gets a refusal.
fn Shift.revise(edit self, index: Int) {
  was = @given[index]
  (start, end) = (minute_of(was.booking.start), minute_of(was.booking.end))
  asked = start + @rng.below(end - start + 1)
  from = max(asked, this_minute() + 1)
  wanted = @remaining_work(from)
  until = if @rng.below(2) == 0 { none } else { some(from + 1 + @rng.below(90)) }
  reply = client("marco").post("/bookings/{was.id}/revisions", wish_json(wanted, asked, until))
  if from <= start or from >= end {
    expect reply.text_at("error") == "not_under_way"
    return
  }

  if until is not none and not wanted.is_empty() and reply.status() == 409 {
    expect reply.text_at("error") == "no_time"
    return
  }

  expect reply.status() == 200
  booking = json.decode<ShownBooking>(reply.body)
  shown_tasks = booking.tasks.map(shown => {
    task =
      (wanted + was.tasks).first_where(each => each.name == shown.name) else panic("it's made up")
    Task { ..task, minutes: minute_of(shown.end) - minute_of(shown.start) }
  })

  @given[index] = Given { ..was, body: reply.body, booking, tasks: shown_tasks }
  model.expect_revised(was.stored(), @given[index].stored(), wanted, from)
  model.expect_no_needless_room(@plant, wanted, @given[index].stored().plan.outings, from)
  model.expect_safe(@plant, @outings(), this_minute())
  for outing in booking.outings().filter(each => wanted.any(task => task.has(each.person))) {
    expect outing.end() <= moment_of(until else start + 1_440)
  }

  steps = booking.outings().flat_map(outing => outing.steps)
  expect booking.garments == replies.stock_for(steps)
  for step in steps.filter(step => step.activity == "change") {
    expect step.put_on == was.garments.to_enter(step.clothing)
  }
}

fn Shift.cancel(edit self, index: Int) {
  given = @given[index]
  is_under_way = given.booking.start <= Clock.now() < given.booking.end
  expect client("marco").delete("/bookings/{given.id}").status()
    == if is_under_way { 409 } else { 204 }
  if not is_under_way { _ = @given.remove(index) }
}

// Changes a garment and one place's limit, which is allowed exactly if everyone still fits there.
fn Shift.change_layout(edit self) {
  var plant = @plant
  plant.garments.iso8 = ["smock-{@rng.below(9)}"]
  places = plant.rooms.keys() + plant.airlocks.keys()
  (place, capacity) = (places[@rng.below(places.size)], 1 + @rng.below(3))
  if edit plant.rooms.get(place) is some(room) { room.capacity = capacity }
  if edit plant.airlocks.get(place) is some(airlock) { airlock.capacity = capacity }

  fits = model.most_in(place, @outings(), this_minute()) <= capacity
  expect client("marco").put("/plant", json.encode(plant)).status() == if fits { 200 } else { 409 }
  if fits { @plant = plant }
}

fn Shift.act(edit self) {
  chosen = if @given.is_empty() { none } else { some(@rng.below(@given.size)) }
  match @rng.below(12) {
    0 | 1 => @book(replaced: chosen)
    2 => if chosen is some(index) { @cancel(index) }
    3 | 4 => @change_layout()
    5 | 6 => wait(1m * (1 + @rng.below(40)))
    else => @book(replaced: none)
  }
}

fn Shift.expect_bookings_as_given(self) {
  for given in @given {
    expect client("screen").get("/bookings/{given.id}").body == given.body
  }
}

// `first` is the minute at which that date begins.
fn Shift.expect_day_as_given(self, date: Str, first: Int) {
  (screen, from, to) = (client("screen"), moment_of(first), moment_of(first + 1_440))
  listed = screen.get("/bookings?date={date}")
  for given in @given {
    expect listed.contains(given.id) == (given.booking.start < to and from < given.booking.end)
  }

  outings = @given
    .flat_map(given => given.booking.outings())
    .filter(outing => outing.start() < to and from < outing.end())
    .sorted_by(outing => outing.start())

  for n in 0..6 {
    shown = json.decode<Itinerary>(screen.get("/people/person-{n}/itinerary?date={date}").body)
    expect shown.steps
      == outings.filter(outing => outing.person == "person-{n}").flat_map(outing => outing.steps)
  }

  for n in 0..3 {
    shown = json.decode<List<Itinerary>>(
      screen.get("/carts/cart-{n}/itinerary?date={date}").json_at("outings")
    )
    expect shown == outings.filter(outing => outing.steps[0].cart?.name == "cart-{n}")
  }

  steps = outings.flat_map(outing => outing.steps).filter(step => from <= step.start < to)
  expect screen.get("/garments?date={date}").json_at("garments")
    == json.encode(replies.stock_for(steps))
}

test "through a random night, every reply keeps the rules and stays as it was given" (seed: u64) {
  set_time_limit(5m)
  with_server(() => {
    var shift = Shift.begin(seed)
    midnight = this_minute() + 75
    for _ in 0..16 {
      shift.act()
      shift.expect_bookings_as_given()
    }

    kill()
    start([])
    shift.expect_bookings_as_given()
    shift.expect_day_as_given("2027-03-01", midnight - 1_440)
    shift.expect_day_as_given("2027-03-02", midnight)
  })
}

test "through a random night of revisions, the same holds, and no other booking moves" (seed: u64) {
  set_time_limit(5m)
  with_server(() => {
    var shift = Shift.begin(seed)
    midnight = this_minute() + 75
    for _ in 0..10 {
      shift.act()
      if not shift.given.is_empty() { shift.revise(shift.rng.below(shift.given.size)) }
      shift.expect_bookings_as_given()
    }

    shift.expect_day_as_given("2027-03-01", midnight - 1_440)
    shift.expect_day_as_given("2027-03-02", midnight)
  })
}

// A layout that differs in one of the ways that could leave a booking not fitting, or in none.
fn Shift.other_layout(edit self) -> Plant {
  var plant = @plant
  match @rng.below(6) {
    0 => plant = model.random_plant(edit @rng)
    1 => for name in plant.rooms.keys() { plant.rooms[name].capacity = 1 }
    2 => for name in plant.airlocks.keys() { plant.airlocks[name].capacity = 1 }
    3 => for name in plant.airlocks.keys() {
      plant.airlocks[name].change_minutes = 1 + @rng.below(6)
    }
    4 => {
      // Two places swap names, even a room and an airlock, or one gets a new name.
      names = plant.rooms.keys() + plant.airlocks.keys()
      (a, b) = (names[@rng.below(names.size)], names.get(@rng.below(names.size + 1)) else "new")
      plant = json.decode<Plant>(
        json.encode(plant).replace(a, "swapped").replace(b, a).replace("swapped", b)
      )
    }
    else => {}
  }

  plant
}

// Plans, books or replaces. Only a refusal for the clock is allowed, and only if `may_misfit`.
fn Shift.book_after_clock_change(edit self, from: Int, may_misfit: Bool) {
  count = 1 + @rng.below(3)
  wish = wish_json(model.random_tasks(edit @rng, @plant, count), from, none)
  replaceable = @given.first_where(given => given.booking.start > Clock.now())
  (method, path, status) = match @rng.below(3) {
    0 => ("POST", "/plans", 200)
    1 if replaceable is some(given) => ("PUT", "/bookings/{given.id}", 200)
    else => ("POST", "/bookings", 201)
  }

  stored = stored_rows("bookings")
  reply = client("sofia").call(method, path, wish)
  if may_misfit and reply.status() != status {
    expect_clock_set_back(reply)
    expect stored_rows("bookings") == stored
  } else {
    expect reply.status() == status
  }
}

// Revises a booking at some minute that's left of it, or previews that.
fn Shift.revise_after_clock_change(edit self, may_misfit: Bool) {
  (sofia, index) = (client("sofia"), @rng.below(@given.size))
  path = "/bookings/{@given[index].id}"
  booking = json.decode<ShownBooking>(sofia.get(path).body)
  (after, end) = (max(minute_of(booking.start), this_minute()), minute_of(booking.end))
  if after + 1 >= end { return }

  from = after + 1 + @rng.below(end - after - 1)
  wish = wish_json(@remaining_work(from), from, none)
  stored = stored_rows("bookings")
  reply = sofia.post("{path}/{if @rng.below(3) == 0 { "plans" } else { "revisions" }}", wish)
  if may_misfit and reply.status() != 200 {
    expect_clock_set_back(reply)
    expect stored_rows("bookings") == stored
  } else {
    expect reply.status() == 200
  }
}

test "whatever the layout has become, a clock that's set back never gets 500" (seed: u64) {
  set_time_limit(5m)
  with_server(() => {
    var shift = Shift.begin(seed)
    for _ in 0..3 { shift.book(replaced: none) }
    end = shift.given.map(given => minute_of(given.booking.end)).max() else return
    minutes = end - this_minute()
    wait(1m * minutes)

    plant = shift.other_layout()
    is_changed = plant != shift.plant
    expect client("marco").put("/plant", json.encode(plant)).status() == 200
    shift.plant = plant
    move_clock(-1m * (1 + shift.rng.below(minutes + 30)))
    for _ in 0..6 {
      from = this_minute() + shift.rng.below(end + 10 - this_minute())
      shift.book_after_clock_change(from, may_misfit: is_changed and from < end)
    }

    for _ in 0..4 { shift.revise_after_clock_change(may_misfit: is_changed) }
  })
}

fn with_plant(scene: fn()) {
  with_server(() => {
    _ = set_up_plant()
    scene()
  })
}

// The sample plant, with a first room of this grade.
fn plant_with_annex(grade: Grade) -> Plant {
  var plant = samples.sample_plant() catch _ { panic("the sample is valid") }
  rooms = replace(edit plant.rooms, Map())
  plant.rooms["annex"] = Room { grade, capacity: 1 }
  for name, room in rooms { plant.rooms[name] = room }
  plant.airlocks["side"] = Airlock { from: "lobby", to: "annex", capacity: 1, change_minutes: 1 }
  (plant.garments.iso6, plant.garments.iso5) = (["hood"], ["goggles"])
  plant
}

// Everyone works in the one plant, so the callers differ only in their roles.
fn set_up_callers(name: Str) -> Customer {
  (sofia, screen) = (client("sofia"), client("screen"))
  for grade in Grade.all {
    _ = sofia.put("/plant", json.encode(plant_with_annex(grade)))
  }

  add_to_roster([name], [Cart { name, load: :clean }])
  wanted = [fit_with(bin), Task { ..task_for(["ana"], "pack", "packing"), after: ["fit"] }]
  wish = wish_from("08:00", wanted, until: "17:00")
  _ = sofia.post("/plans", wish)
  booked = "/bookings/{sofia.post("/bookings", wish).text_at("id")}"
  from = minute_in(sofia.put(booked, wish).text_at("tasks.0.start"))
  for route in ["plans", "revisions"] {
    _ = sofia.post("{booked}/{route}", wish_json(wanted, from, minute_at("17:00")))
  }

  for path in [
    "/bookings", "/garments", "/people/ana/itinerary", "/carts/bin/itinerary",
    "/airlocks/inner/turns",
  ] {
    _ = sofia.get("{path}?date=2027-03-01")
  }

  Customer { people: [sofia, screen], refused: [(screen, "POST PUT DELETE /*")] }
}

test "a viewer can change nothing, and a stranger can see nothing" {
  set_time_limit(5m)
  access_test.run(with_plant, set_up_callers, [:shared("/*")])
}

test "no sequence of requests breaks a rule" (seed: request_search.Seed) {
  set_time_limit(5m)
  request_search.run(with_plant, seed, set_up_callers)
}
