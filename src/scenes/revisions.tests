// Calling off and revising a booking that's under way.
import json
import tasks
import server/scenarios { kill, move_clock, start, wait }
import ../main { with_server }
import ../model
import ../plant { Airlock, Plant, Room }
import ../replies { ShownBooking, Stock, moment_of, wish_json }
import ../samples { bin, corridor_json, task_for, task_with_cart }
import ../task { Task, TaskMinutes }
import ./calls {
  at, book_from_seven, client, minute_at, outline, refusal_of, revise, steps_of, wish_from,
}
import ./setups {
  ana_checks, ana_labels, change_layout, drop_assembly, set_up_corridor, set_up_shift, task_from,
}

with scenarios

test "calling off a shift gets its people out, and frees them" {
  with_server(() => {
    path = set_up_shift()
    wish = wish_from("09:10", [task_for(["ana"], "pack", "packing")])
    expect client("sofia").post("/plans", wish).text_at("tasks.0.start") == at("10:41")

    called_off = revise(path, "09:00")
    expect outline(called_off) == "bond 08:00-09:00, ana 07:46-09:06, beto 07:40-09:05, 4 changes"
    expect called_off.json_at("revisions") == `[{"from":"` + at("09:00") + `","by":"marco"}]`
    expect "/bookings/{called_off.text_at("id")}" == path
      and called_off.text_at("booked_by") == "sofia"
    expect client("sofia").post("/bookings", wish).text_at("tasks.0.start") == at("09:16")
  })
}

fn overrun() -> List<Task> {
  [task_for(["ana", "beto"], "bond-2", "assembly", 20), Task { ..ana_labels(), after: ["bond"] }]
}

test "a task that overruns is carried on with no new change" {
  with_server(() => {
    expect outline(revise(set_up_shift(), "10:00", overrun()))
      == "bond 08:00-10:00, bond-2 10:00-10:20, label 10:22-10:52, "
        + "ana 07:46-10:55, beto 07:40-10:26, 4 changes"
  })
}

test "someone who falls ill gets out first, and a newcomer covers for them" {
  with_server(() => {
    wanted = [
      task_for(["ana"], "bond-2", "assembly", 60),
      task_for(["caro"], "cover", "assembly", 30),
    ]
    expect outline(revise(set_up_shift(), "09:00", wanted))
      == "bond 08:00-09:00, bond-2 09:00-10:00, cover 09:16-09:46, "
        + "ana 07:46-10:05, beto 07:40-09:05, caro 09:02-09:51, 6 changes"

    expect steps_of("caro").contains("gowning change 09:03-09:07")
    expect steps_of("beto").contains("gowning pass 09:02-09:03")
  })
}

test "people who are called off while they change finish that, and turn round" {
  with_server(() => {
    expect outline(revise(set_up_shift(), "07:50"))
      == "ana 07:46-07:55, beto 07:40-07:59, 3 changes"
    expect steps_of("ana").contains("packing walk 07:51-07:52")
    expect steps_of("beto").contains("assembly walk 07:52-07:54")

    screen = client("screen")
    stock = json.decode<List<Stock>>(screen.get("/garments?date=2027-03-01").json_at("garments"))
    expect stock.map(line => "{line.count} {line.garment}")
      == ["2 hairnet", "2 smock", "1 coverall", "1 gloves", "1 hood"]

    expect screen.get("/airlocks/inner/turns?date=2027-03-01").int_at("turns.size") == 2
  })
}

test "an overrun doesn't move the next booking, and is refused if it can't wait for it" {
  with_server(() => {
    path = set_up_shift()
    next = book_from_seven([task_from("10:00", ["caro", "dani", "eva"], "fit", "assembly", 120)])
    given = client("screen").get(next)
    expect given.text_at("tasks.0.start") == at("10:16")

    refused = revise(path, "10:00", overrun(), until: "11:00")
    expect refusal_of(refused) == (409, "tasks[0]") and refused.text_at("error") == "no_time"
    expect client("screen").get(next).body == given.body
  })
}

test "someone whose new task needs no cart takes theirs out first" {
  with_server(() => {
    _ = set_up_corridor()
    clear = task_with_cart("beto", bin, "clear", "packing")
    path = book_from_seven([Task { ..clear, minutes: 60, not_before: minute_at("08:00") }])
    expect outline(revise(path, "08:30", [task_for(["beto"], "pack", "packing")]))
      == "clear 08:00-08:30, pack 08:39-08:49, beto 07:54-08:33, beto 08:33-08:52, 2 changes"

    expect client("screen").get("/carts/bin/itinerary?date=2027-03-01").int_at("outings.size") == 1
  })
}

test "a revision that's refused says why" {
  with_server(() => {
    path = set_up_shift()
    for from in ["07:40", "10:35"] {
      refused = revise(path, from)
      expect refused.status() == 409 and refused.text_at("error") == "not_under_way"
    }

    (label, crowd) = (ana_labels(), task_for(["ana", "beto", "caro", "dani"], "fit", "assembly"))
    expect refusal_of(revise(path, "09:00", [Task { ..label, name: "bond" }]))
      == (400, "tasks[0].name")
    expect refusal_of(revise(path, "09:00", [Task { ..crowd, after: ["label"] }]))
      == (400, "tasks[0].after[0]")
    expect refusal_of(revise(path, "09:00", [label, crowd])) == (409, "tasks[1]")
    expect refusal_of(revise(path, "09:00", [label], until: "09:00")) == (400, "until")

    for route in ["plans", "revisions"] {
      expect client("screen").post("{path}/{route}", wish_from("09:00", [])).status() == 403
      expect client("sofia").post("/bookings/other/{route}", wish_from("09:00", [])).status() == 404
      expect refusal_of(client("sofia").post("{path}/{route}", "\{}")) == (400, "tasks")
    }
  })
}

test "a revision takes effect at the next whole minute at the soonest, and outlasts a crash" {
  from = each(none, some("08:10"))
  with_server(() => {
    path = set_up_shift()
    move_clock(moment_of(minute_at("08:30")) + 20s - Clock.now())
    called_off = revise(path, from)
    expect called_off.text_at("tasks.0.end") == at("08:31")
    expect called_off.text_at("revisions.0.from") == at("08:31")

    kill()
    start([])
    expect client("screen").get(path).body == called_off.body
    expect client("sofia").put(path, wish_from("07:00", [ana_labels()])).text_at("error")
      == "already_begun"
    expect client("sofia").delete(path).text_at("error") == "already_begun"
  })
}

test "a booking may be revised again, even from earlier, and replacing it clears its revisions" {
  with_server(() => {
    path = set_up_shift()
    _ = revise(path, "10:00", overrun())
    again = revise(path, "09:00", [ana_labels()])
    expect outline(again)
      == "bond 08:00-09:00, label 09:03-09:33, ana 07:46-09:36, beto 07:40-09:05, 4 changes"

    expect (again.text_at("revisions.0.from"), again.text_at("revisions.1.from"))
      == (at("10:00"), at("09:00"))

    expect client("sofia").put(path, wish_from("07:00", [ana_labels()])).json_at("revisions")
      == "[]"
  })
}

fn one_minute_tasks(prefix: Str, count: Size) -> List<Task> {
  List.filled_by(count, i => task_for(["ana"], "{prefix}-{i}", "lobby", 1))
}

// The first tasks run from 07:01 to 07:31, and the next 30 until 08:01.
test "a revision may have 30 new tasks, and 60 in all" {
  with_server(() => {
    _ = set_up_corridor()
    path = book_from_seven(one_minute_tasks("first", 30))
    expect refusal_of(revise(path, "07:10", one_minute_tasks("second", 31))) == (400, "tasks")
    expect revise(path, "07:31", one_minute_tasks("second", 30)).int_at("tasks.size") == 60
    expect refusal_of(revise(path, "08:01", one_minute_tasks("third", 1))) == (400, "tasks")
    expect revise(path, "08:00", one_minute_tasks("third", 1)).int_at("tasks.size") == 60
  })
}

// The shift's first step is at 07:40, and it takes Ana 5 minutes to get out.
test "a revised booking ends within 24 hours of its first step" {
  with_server(() => {
    (path, sofia) = (set_up_shift(), client("sofia"))
    (from, latest) = (minute_at("09:00"), minute_at("07:40") + 1_440)
    cases: List<(TaskMinutes, Int?, Int)> = [
      (latest - from - 5, none, 200),
      (latest - from - 4, none, 409),
      (10, latest, 200),
      (10, latest + 1, 400),
    ]

    for (minutes, until, status) in cases {
      wish = wish_json([task_for(["ana"], "soak", "assembly", minutes)], from, until)
      expect sofia.post("{path}/revisions", wish).status() == status
    }
  })
}

test "a revision's suggestion has only its new tasks, and can be taken" {
  with_server(() => {
    (path, inspect) = (set_up_shift(), task_for(["ana"], "inspect", "assembly"))
    revised = revise(path, "09:00", [ana_labels(), inspect])
    expect revised.json_at("suggestion") == `{"order":["inspect","label"],"changes_saved":1}`

    better = revise(path, "09:00", [inspect, ana_labels()])
    expect better.int_at("changes") == revised.int_at("changes") - 1
    expect not better.contains("suggestion")
  })
}

test "a revision's changes take the booking's garments, or the layout's for a new grade" {
  with_server(() => {
    path = set_up_shift()
    change_layout(plant => {
      plant.rooms["filling"] = Room { grade: :iso6, capacity: 1 }
      plant.airlocks["last"] = Airlock {
        from: "assembly",
        to: "filling",
        capacity: 1,
        change_minutes: 1,
      }

      (plant.garments.iso8, plant.garments.iso6) = (["apron"], ["mask"])
    })

    revised = revise(path, "09:00", [task_for(["caro"], "fill", "filling")])
    expect revised.json_at("itineraries.2.steps.1.put_on") == `["smock","hairnet"]`
    expect revised.json_at("itineraries.2.steps.5.put_on") == `["mask"]`
  })
}

test "a booking can be revised after the layout drops a room that it has finished with" {
  with_server(() => {
    _ = set_up_corridor()
    path = book_from_seven([ana_checks(5), task_from("08:00", ["beto"], "pack", "packing", 120)])
    wait(6h)
    change_layout(drop_assembly)
    expect outline(revise(path, "09:30", [Task { ..ana_labels(), after: ["check"] }]))
      == "check 08:00-08:05, pack 08:00-09:30, label 09:36-10:06, "
        + "ana 07:46-08:10, ana 09:30-10:09, beto 07:54-09:33, 4 changes"
  })
}

test "calling off while everyone is outside ends the booking with its last outing" {
  with_server(() => {
    sofia = set_up_corridor()
    path = book_from_seven([ana_checks(5), task_from("15:00", ["beto"], "pack", "packing", 10)])
    wait(6h)
    expect outline(revise(path, none)) == "check 08:00-08:05, ana 07:46-08:10, 2 changes"
    expect sofia.delete("/people/beto").status() == 204 and sofia.delete(path).status() == 204
  })
}

test "revisions that race are made one after the other" {
  with_server(() => {
    path = set_up_shift()
    wishes = [("sofia", wish_from("08:40", [])), ("marco", wish_from("08:30", overrun()))]
    replies = simulate(only: [], () => tasks.map(wishes, ((supervisor, wish)) => {
      client(supervisor).post("{path}/revisions", wish)
    }))

    by_order = replies.sorted_by(reply => reply.int_at("revisions.size"))
    expect by_order.map(reply => reply.int_at("revisions.size")) == [1, 2]
    expect client("screen").get(path).body == by_order[1].body
  })
}

// "assembly" holds three, so the overrun and the other booking can't both have it at 10:16.
test "a revision that races with a booking shares no place with it" {
  with_server(() => {
    (path, sofia) = (set_up_shift(), client("sofia"))
    fit = task_from("10:00", ["caro", "dani", "eva"], "fit", "assembly", 60)
    calls = [
      ("{path}/revisions", wish_from("10:00", overrun())),
      ("/bookings", wish_from("07:00", [fit])),
    ]
    replies = simulate(only: [], () => tasks.map(calls, ((route, body)) => sofia.post(route, body)))
    expect replies.map(reply => reply.status()) == [200, 201]

    shown = replies.flat_map(reply => json.decode<ShownBooking>(reply.body).outings())
    plant = json.decode<Plant>(corridor_json)
    model.expect_safe(plant, shown.map(each => each.outing()), minute_at("07:00"))
  })
}

test "whatever fails, a confirmed revision is kept, and a retry doesn't revise twice" {
  with_server(() => {
    (path, sofia) = (set_up_shift(), client("sofia").with_header("idempotency-key", "1"))
    reply = simulate(() => sofia.post("{path}/revisions", wish_from("10:00", overrun())))
    retry = sofia.post("{path}/revisions", wish_from("10:00", overrun()))
    expect retry.int_at("revisions.size") == 1 and client("screen").get(path).body == retry.body
    if reply.end is :status(200) { expect retry.body == reply.body }
  })
}
