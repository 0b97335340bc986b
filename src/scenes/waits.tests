// Waiting behind a way out that's blocked (rules 7 and 10 of NOTES.md).
import server/scenarios { TestClient }
import ../main { with_server }
import ../name { Name }
import ../samples { task_for }
import ../task { Task, TaskMinutes }
import ./calls {
  at, book_from_seven, expect_outline, minute_at, outline, revise, steps_of, wish_from,
}
import ./setups { ana_checks, set_up_corridor, the_four }

with scenarios

// Four people fill "packing" from 08:00 to 13:00. It's the only way out of "assembly".
fn set_up_full_packing() -> TestClient {
  sofia = set_up_corridor()
  pack = Task { ..task_for(the_four, "pack", "packing", 300), not_before: minute_at("08:00") }
  expect sofia.post("/bookings", wish_from("07:00", [pack])).text_at("tasks.0.start") == at("08:00")
  sofia
}

fn next_for_ana(room: Name, minutes: TaskMinutes, not_before: Str = "07:00") -> Task {
  Task { ..task_for(["ana"], "next", room, minutes), not_before: minute_at(not_before) }
}

test "a task starts later if its team couldn't be out within an hour of the usual time" {
  with_server(() => {
    sofia = set_up_full_packing()
    short = expect_outline([ana_checks(5)], "check 13:09-13:14, ana 12:55-13:19, 2 changes")
    expect not short.contains(`"activity":"wait"`)
    _ = expect_outline([ana_checks(240)], "check 08:00-12:00, ana 07:46-13:05, 2 changes")
    _ = expect_outline([ana_checks(239)], "check 08:01-12:00, ana 07:46-13:05, 2 changes")

    refused = sofia.post("/bookings", wish_from("07:00", [ana_checks(5)], until: "13:10"))
    expect refused.status() == 409 and refused.text_at("error") == "no_time"
    expect refused.text_at("field") == "tasks[0]"
  })
}

test "someone who goes straight on to another task isn't shut in" {
  with_server(() => {
    wanted = [ana_checks(5), next_for_ana("assembly", 280)]
    _ = set_up_full_packing()
    _ = expect_outline(wanted, "check 08:00-08:05, next 08:05-12:45, ana 07:46-13:05, 2 changes")
  })
}

test "a task starts later if there'd be no way out during a long gap after it" {
  with_server(() => {
    _ = set_up_full_packing()
    (in_packing, at_three) = (next_for_ana("packing", 10), next_for_ana("assembly", 5, "15:00"))
    _ = expect_outline(
      [ana_checks(5), in_packing],
      "check 13:09-13:14, next 13:16-13:26, ana 12:55-13:29, 2 changes",
    )
    _ = expect_outline(
      [ana_checks(5), at_three],
      "check 13:09-13:14, next 15:00-15:05, ana 12:55-13:19, ana 14:46-15:10, 4 changes",
    )
  })
}

test "someone who's called off behind a full room waits, and is out no later" {
  with_server(() => {
    sofia = set_up_full_packing()
    given = steps_of("beto")
    path = book_from_seven([ana_checks(300)])
    expect outline(revise(path, "09:00")) == "check 08:00-09:00, ana 07:46-13:05, 2 changes"
    expect steps_of("ana").contains("assembly wait 09:00-13:00") and steps_of("beto") == given
    expect sofia.get("/bookings?date=2027-03-01").int_at("bookings.size") == 2
  })
}

test "a new task behind a full room is put off, though its person has to wait either way" {
  with_server(() => {
    _ = set_up_full_packing()
    expect outline(revise(book_from_seven([ana_checks(300)]), "09:00", [
      next_for_ana("assembly", 5),
    ])) == "check 08:00-09:00, next 11:55-12:00, ana 07:46-13:05, 2 changes"
  })
}
