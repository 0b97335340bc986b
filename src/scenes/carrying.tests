// Carrying waste and clean materials by hand (rules 3, 11 and 12 of NOTES.md).
import json
import tasks
import server/scenarios { Reply, kill, start, stored_rows }
import ../cart { Load }
import ../main { with_server, with_server_on }
import ../name { Name }
import ../outing { Member }
import ../replies { ShownBooking }
import ../samples { bin, carrying, task_for, task_with_cart }
import ../task { Task }
import ./calls {
  at, book_from_seven, client, expect_outline, outline, refusal_of, revise, wish_from,
}
import ./setups { change_layout, set_up_corridor, task_from }

with scenarios

// What every step of each outing shows in its person's hands.
fn carried(reply: Reply) -> List<Load?> {
  json.decode<ShownBooking>(reply.body).outings().map(shown => shown.outing().carries)
}

test "what's carried goes where carts can't, is shown all the way, and outlasts a crash" {
  with_server(() => {
    (sofia, wanted) = (set_up_corridor(), [carrying(:clean, task_for(["ana"], "fit", "assembly"))])
    shown = expect_outline(wanted, "fit 07:14-07:24, ana 07:00-07:29, 2 changes")
    expect shown.json_at("tasks.0.team") == `[{"person":"ana","carries":"clean"}]`
    expect carried(shown) == [:clean] and not shown.contains(`"cart"`)

    with_cart = wish_from("07:00", [task_with_cart("ana", bin, "fit", "assembly")])
    expect sofia.post("/bookings", with_cart).text_at("error") == "no_route_for_cart"

    booked = sofia.post("/bookings", wish_from("07:00", wanted))
    kill()
    start([])
    expect sofia.get("/bookings/{booked.text_at("id")}").body == booked.body
    expect sofia.get("/people/ana/itinerary?date=2027-03-01").body == shown.json_at("itineraries.0")
  })
}

test "someone who carries waste shares a turn with more of it, in hand or on a cart" {
  (beto, carts) = each(
    (Member { person: "beto", carries: :waste }, "[]"),
    (Member { person: "beto", cart: bin }, `[{"name":"bin","load":"waste"}]`),
  )

  with_server(() => {
    var clear = carrying(:waste, task_for(["ana"], "clear", "packing"))
    clear.team.push(beto)
    booked = set_up_corridor().post("/bookings", wish_from("07:00", [clear]))
    expect outline(booked, 201) == "clear 07:06-07:16, ana 07:00-07:19, beto 07:00-07:19, 2 changes"
    expect carried(booked) == [:waste, beto.carries]
    expect client("screen").get("/airlocks/gowning/turns?date=2027-03-01").json_at("turns.0")
      == `{"start":"2027-03-01T07:01:00-06:00","end":"2027-03-01T07:05:00-06:00",`
        + `"toward":"packing","people":["ana","beto"],"carts":`
        + carts
        + "}"
  })
}

fn ana_packs(name: Name, load: Load?) -> Task { carrying(load, task_for(["ana"], name, "packing")) }

test "someone stays inside with what they carry, and goes outside to put it down" {
  with_server(() => {
    _ = set_up_corridor()
    first = ana_packs("first", :clean)
    same = expect_outline(
      [first, ana_packs("second", :clean)],
      "first 07:06-07:16, second 07:16-07:26, ana 07:00-07:29, 1 changes",
    )

    expect carried(same) == [:clean]

    other = expect_outline(
      [first, ana_packs("second", none)],
      "first 07:06-07:16, second 07:25-07:35, ana 07:00-07:19, ana 07:19-07:38, 2 changes",
    )

    expect carried(other) == [:clean, none]
    expect other.json_at("tasks.1.team") == `[{"person":"ana"}]`
    expect not other.json_at("itineraries.0.steps.7").contains("carries")
  })
}

test "doing the tasks for one load together saves a change" {
  with_server(() => {
    _ = set_up_corridor()
    booked = expect_outline(
      [ana_packs("first", :clean), ana_packs("second", none), ana_packs("third", :clean)],
      "first 07:06-07:16, second 07:25-07:35, third 07:44-07:54, "
        + "ana 07:00-07:19, ana 07:19-07:38, ana 07:38-07:57, 3 changes",
    )

    expect booked.int_at("suggestion.changes_saved") == 1
  })
}

// Beto works in "assembly" from 08:00 to 09:00. Returns the booking's path.
fn book_beto_with(load: Load?) -> Text {
  _ = set_up_corridor()
  book_from_seven([carrying(load, task_from("08:00", ["beto"], "clear", "assembly", 60))])
}

test "someone who's called off takes what they carry out with them" {
  with_server(() => {
    called_off = revise(book_beto_with(:waste), "08:30")
    expect outline(called_off) == "clear 08:00-08:30, beto 07:46-08:35, 2 changes"
    expect carried(called_off) == [:waste]
    expect called_off.text_at("tasks.0.team.0.carries") == "waste"
  })
}

test "someone goes straight on to a new task only if it has what they came in with" {
  loads: List<Load?> = [none, :clean, :waste]
  (had, has) = (each(loads), each(loads))
  with_server(() => {
    more = carrying(has, task_for(["beto"], "more", "assembly"))
    revised = revise(book_beto_with(had), "08:30", [more])
    expect carried(revised) == if had == has { [had] } else { [had, has] }
    expect outline(revised)
      == if had == has {
        "clear 08:00-08:30, more 08:30-08:40, beto 07:46-08:45, 2 changes"
      } else {
        "clear 08:00-08:30, more 08:49-08:59, beto 07:46-08:35, beto 08:35-09:04, 4 changes"
      }
  })
}

// What the last release without `carries` saved: README.md's layout, and a booking in which Beto
// works in "assembly" from 08:00 to 09:00.
const before_carries: [(Str, [u8])] = embed "../../test/before_carries/"

test "a booking that was stored before `carries` has none, and can still be revised" {
  paths = before_carries.map(((name, _)) => "data/{name}")
  with_server_on(List.filled_by(paths.size, i => (paths[i][..], before_carries[i].1)), () => {
    screen = client("screen")
    path = "/bookings/{screen.get("/bookings?date=2027-03-01").text_at("bookings.0.id")}"
    expect outline(screen.get(path)) == "clear 08:00-09:00, beto 07:46-09:05, 2 changes"
    expect not screen.get(path).contains("carries")

    revised = revise(path, "08:30", [carrying(:waste, task_for(["beto"], "more", "assembly"))])
    expect revised.text_at("tasks.1.start") == at("08:49") and carried(revised) == [none, :waste]
  })
}

test "`carries` is refused unless it's clean or waste, and there's no cart" {
  with_server(() => {
    (path, sofia) = (book_beto_with(none), client("sofia"))
    stored = stored_rows("bookings")
    wish = wish_from("08:30", [ana_packs("pack", :clean)])
    for member in [
      `"carries":"parts"`,
      `"carries":"Clean"`,
      `"carries":""`,
      `"carries":true`,
      `"carries":["clean"]`,
      `"carries":{"clean":[]}`,
      `"cart":"bin","carries":"waste"`,
      `"cart":"sled","carries":"clean"`,
    ] {
      body = wish.replace(`"carries":"clean"`, member)
      for route in ["/plans", "/bookings", "{path}/plans", "{path}/revisions"] {
        expect refusal_of(sofia.post(route, body)) == (400, "tasks[0].team[0].carries")
      }

      expect refusal_of(sofia.put(path, body)) == (400, "tasks[0].team[0].carries")
    }

    expect stored_rows("bookings") == stored
    expect carried(sofia.post("/plans", wish.replace(`"clean"`, "null"))) == [none]
  })
}

// Both requests have the same turn in "gowning" at first, and it has a place for each.
test "supervisors who book waste and clean materials at the same time get separate turns" {
  waste = each(Member { person: "beto", carries: :waste }, Member { person: "beto", cart: bin })
  with_server(() => {
    _ = set_up_corridor()
    pack = ana_packs("pack", :clean)
    wishes = [("sofia", pack), ("marco", Task { ..pack, team: [waste] })]
    starts = simulate(only: [], () => tasks.map(wishes, ((supervisor, wanted)) => {
      client(supervisor).post("/bookings", wish_from("07:00", [wanted])).text_at("tasks.0.start")
    }))

    expect starts.sorted() == [at("07:06"), at("07:10")]
  })
}

test "an airlock may stop taking carts while someone is booked to carry something through it" {
  with_server(() => {
    _ = book_beto_with(:waste)
    change_layout(plant => plant.airlocks["gowning"].cart_capacity = 0)
  })
}
