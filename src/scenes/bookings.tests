// Previewing, making, replacing and canceling bookings.
import tasks
import server/scenarios { Reply, kill, start, wait }
import ../main { with_server }
import ../outing { Member }
import ../samples { bin, carrying, task_for, task_with_cart, trays }
import ../task { Task }
import ./calls { at, book_from_seven, client, outline, revise, wish_from }
import ./setups { change_layout, fit_with, set_up_corridor, set_up_plant }

with scenarios

test "a booking gives each person's steps and the garments, and outlasts a crash" {
  with_server(() => {
    booked = set_up_plant().post("/bookings", wish_from("08:00", [fit_with(trays)]))
    expect booked.status() == 201 and booked.text_at("booked_by") == "sofia"
    expect booked.text_at("tasks.0.start") == at("08:19") and booked.json_at("revisions") == "[]"
    expect booked.json_at("itineraries.0.steps.3")
      == `{"start":"2027-03-01T08:12:00-06:00","end":"2027-03-01T08:18:00-06:00","place":"inner",`
        + `"activity":"change","put_on":["coverall","gloves"],"clothing":"iso7",`
        + `"cart":{"name":"trays","load":"clean"}}`

    expect booked.json_at("garments.2") == `{"airlock":"inner","garment":"coverall","count":2}`

    kill()
    start([])
    expect client("screen").get("/bookings/{booked.text_at("id")}").body == booked.body
  })
}

test "a booking that's refused names the field at fault" {
  with_server(() => {
    sofia = set_up_plant()
    good = wish_from("08:00", [fit_with(trays), task_for(["caro"], "pack", "packing")])
    for (from, to, status, field) in [
      (`"pack"`, `"fit"`, 400, "tasks[1].name"),
      (`"packing"`, `"outside"`, 400, "tasks[1].room"),
      (`"packing"`, `"gowning"`, 400, "tasks[1].room"),
      (`"fit"`, `"fit","after":["pack"]`, 400, "tasks[0].after[0]"),
      (`"beto"`, `"zoe"`, 400, "tasks[0].team[1].person"),
      (`"beto"`, `"ana"`, 400, "tasks[0].team[1].person"),
      (`"beto"`, `"beto","cart":"trays"`, 400, "tasks[0].team[1].cart"),
      (`"trays"`, `"sled"`, 400, "tasks[0].team[0].cart"),
      ("2027-03", "2027-02", 400, "from"),
      ("2027-03", "9999-03", 400, "from"),
      (`"tasks"`, `"until":"2027-03-01T08:00:59-06:00","tasks"`, 400, "until"),
      (`"tasks"`, `"until":"2027-03-02T08:01:00-06:00","tasks"`, 400, "until"),
      (`"tasks"`, `"until":"2027-03-01T08:30:00-06:00","tasks"`, 409, "tasks[0]"),
      (`"assembly"`, `"testing"`, 409, "tasks[0]"),
    ] {
      refused = sofia.post("/bookings", good.replace(from, to))
      expect (refused.status(), refused.text_at("field")) == (status, field)
    }

    expect sofia.post("/bookings", good.replace(`"fit"`, `"fit","after":[]`)).status() == 201
  })
}

test "times may have any offset, and are rounded to the whole minutes that they allow" {
  with_server(() => {
    sofia = set_up_corridor()
    wish =
      wish_from("07:00", [task_for(["ana"], "pack", "packing")]).replace("T13:00:00", "T13:00:30")
    planned = sofia.post("/plans", wish)
    expect outline(planned) == "pack 07:07-07:17, ana 07:01-07:20, 1 changes"
    expect planned.text_at("itineraries.0.steps.0.start") == "2027-03-01T07:01:00-06:00"

    in_time = wish.replace(`"tasks"`, `"until":"2027-03-01T07:20:59-06:00","tasks"`)
    expect sofia.post("/plans", in_time).body == planned.body

    refused = sofia.post("/plans", in_time.replace("07:20:59", "07:19:59"))
    expect refused.status() == 409 and refused.text_at("error") == "no_time"

    later = wish.replace(`"team"`, `"not_before":"2027-03-01T08:00:01-06:00","team"`)
    expect sofia.post("/plans", later).text_at("tasks.0.start") == at("08:01")
  })
}

test "nobody is sent anywhere in the past" {
  with_server(() => {
    early = wish_from("02:00", [task_for(["ana"], "sweep", "lobby")])
    expect set_up_plant().post("/bookings", early).text_at("start") == at("03:01")
  })
}

test "a booking is made in the order given, and suggests one that saves a change" {
  with_server(() => {
    sofia = set_up_plant()
    (fit, pack) = (task_for(["ana"], "fit", "assembly"), task_for(["ana"], "pack", "packing"))
    probe = task_for(["ana"], "probe", "testing")
    booked = sofia.post("/bookings", wish_from("08:00", [fit, pack, probe]))
    expect booked.int_at("changes") == 3
    expect booked.json_at("suggestion") == `{"order":["fit","probe","pack"],"changes_saved":1}`

    better = sofia.put("/bookings/{booked.text_at("id")}", wish_from("08:00", [fit, probe, pack]))
    expect better.int_at("changes") == 2 and not better.contains("suggestion")
  })
}

// There are 24 orders of the team of "pack".
fn hand_over(order: Size) -> List<Task> {
  var unlisted: List<Member> = [
    Member { person: "beto", carries: :waste },
    Member { person: "caro", carries: :waste },
    Member { person: "dani", carries: :clean },
    Member { person: "ana" },
  ]

  team = [order / 6, order / 2 % 3, order % 2, 0].map(at => unlisted.remove(at))
  [
    task_for(["ana"], "prep", "packing"),
    Task { name: "pack", room: "packing", minutes: 10, team },
    carrying(:clean, task_for(["dani"], "hand-over", "lobby")),
  ]
}

test "three short tasks fit in an empty plant, however a team is listed" {
  with_server(() => {
    sofia = set_up_corridor()
    change_layout(plant => plant.airlocks["gowning"].pass_minutes = 3)
    for order in 0..24 {
      booked = sofia.post("/bookings", wish_from("07:00", hand_over(order)))
      expect booked.text_at("end") <= at("08:00")
      expect outline(booked, 201).starts_with("prep 07:06-07:16, pack 07:16-07:26, ")
      expect sofia.delete("/bookings/{booked.text_at("id")}").status() == 204
    }

    path = book_from_seven([task_for(["eva"], "sweep", "lobby", 30)])
    expect revise(path, "07:10", hand_over(0)).status() == 200
  })
}

test "a preview reserves nothing, and canceling frees what a booking had" {
  with_server(() => {
    sofia = set_up_plant()
    (for_ana, for_beto) = (
      wish_from("08:00", [task_for(["ana"], "probe", "testing")]),
      wish_from("08:00", [task_for(["beto"], "probe", "testing")]),
    )
    expect sofia.post("/plans", for_beto).text_at("tasks.0.start") == at("08:14")

    booked = sofia.post("/bookings", for_ana)
    expect booked.text_at("tasks.0.start") == at("08:14")
    expect sofia.post("/plans", for_beto).text_at("tasks.0.start") == at("08:25")

    path = "/bookings/{booked.text_at("id")}"
    expect client("marco").delete(path).status() == 204
    expect sofia.get(path).status() == 404 and sofia.put(path, for_ana).status() == 404
    expect sofia.post("/plans", for_beto).text_at("tasks.0.start") == at("08:14")
  })
}

test "a booking can be replaced until it begins, and is kept if its replacement doesn't fit" {
  with_server(() => {
    sofia = set_up_plant()
    first = wish_from("08:00", [task_for(["ana"], "probe", "testing")])
    path = "/bookings/{sofia.post("/bookings", first).text_at("id")}"

    replaced = sofia.put(path, first.replace("ana", "beto"))
    expect replaced.status() == 200 and replaced.text_at("tasks.0.start") == at("08:14")
    expect sofia.put(path, wish_from("08:00", [task_for(["ana", "beto"], "probe", "testing")]))
        .status()
      == 409
    expect sofia.get(path).body == replaced.body

    wait(5h)
    expect sofia.put(path, first).text_at("error") == "already_begun"
    expect sofia.delete(path).text_at("error") == "already_begun"

    wait(1h)
    expect sofia.put(path, first).text_at("error") == "already_begun"
    expect sofia.delete(path).status() == 204
  })
}

// The room holds one person. Both requests have the same plan at first.
test "supervisors who book one room at the same time get it one after another" {
  with_server(() => {
    _ = set_up_plant()
    wishes = [
      ("sofia", task_with_cart("ana", bin, "probe", "testing")),
      ("marco", task_with_cart("beto", trays, "probe", "testing")),
      ("sofia", task_for(["caro"], "probe", "testing")),
    ]

    starts = simulate(only: [], () => tasks.map(wishes, ((supervisor, probe)) => {
      client(supervisor).post("/bookings", wish_from("08:00", [probe])).text_at("tasks.0.start")
    }))

    expect starts.sorted() == [at("08:14"), at("08:25"), at("08:36")]
  })
}

// There's no time to do the task twice, so a retry that was planned afresh would be refused.
fn book_with_key(person: Str) -> Reply {
  body = wish_from("08:00", [task_for([person], "sweep", "lobby")], until: "08:15")
  client("sofia").with_header("idempotency-key", person).post("/bookings", body)
}

test "whatever fails, a confirmed booking is kept, and a retry doesn't book twice" {
  with_server(() => {
    _ = set_up_plant()
    people = ["ana", "beto"]
    replies = simulate(() => tasks.map(people, person => book_with_key(person)))
    for i, reply in replies {
      retry = book_with_key(people[i])
      expect retry.status() == 201
      if reply.end is :status(201) { expect retry.body == reply.body }
      expect client("screen").get("/bookings/{retry.text_at("id")}").body == retry.body
    }
  })
}
