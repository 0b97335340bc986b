// Work that carries on through a revision (rule 16 of NOTES.md).
import server/scenarios { Reply }
import ../main { with_server }
import ../samples { task_for }
import ../task { Task, TaskMinutes }
import ./calls { at, book_from_seven, client, minute_at, outline, revise, steps_of }
import ./setups { set_up_corridor, the_four }

with scenarios

// Ana bonds in "assembly", behind the four who fill "packing". Returns the booking's path.
fn set_up_bond_and_pack() -> Text {
  _ = set_up_corridor()
  book_from_seven([
    task_for(["ana"], "bond", "assembly", 240),
    task_for(the_four, "pack", "packing", 230),
  ])
}

fn bond_and_pack(pack_minutes: TaskMinutes, is_bond_first: Bool) -> List<Task> {
  bond = task_for(["ana"], "bond-2", "assembly", 194)
  pack = task_for(the_four, "pack-2", "packing", pack_minutes)
  if is_bond_first { [bond, pack] } else { [pack, bond] }
}

test "work carries on through a short overrun, wherever it's listed" {
  (is_bond_first, until) = (each(true, false), each(none, some("12:00")))
  with_server(() => {
    wanted = bond_and_pack(199, is_bond_first)
    revised = revise(set_up_bond_and_pack(), "08:00", wanted, until)
    (bond, pack) = ("bond-2 08:00-11:14", "pack-2 08:00-11:19")
    expect outline(revised)
      .contains(if is_bond_first { "{bond}, {pack}" } else { "{pack}, {bond}" })
    expect revised.text_at("end") == at("11:24") and revised.int_at("changes") == 6
    expect steps_of("ana").contains("assembly wait 11:14-11:19")
  })
}

test "if two tasks can't both carry on, the one that's listed first does" {
  (is_bond_first, times) = each(
    (true, "bond-2 08:00-11:14, pack-2 11:17-16:01"),
    (false, "pack-2 08:00-12:44, bond-2 08:30-11:44"),
  )
  with_server(() => {
    revised = revise(set_up_bond_and_pack(), "08:00", bond_and_pack(284, is_bond_first))
    expect outline(revised).contains(times)
  })
}

// The four work in "packing" from 07:10 to 09:10. Their booking is revised with a task for Ana in
// "assembly", and then this one.
fn revise_with_newcomer(from: Str, pack: Task) -> Reply {
  _ = set_up_corridor()
  path = book_from_seven([task_for(the_four, "pack", "packing", 120)])
  expect outline(client("screen").get(path)).starts_with("pack 07:10-09:10, ")
  revise(path, from, [task_for(["ana"], "check", "assembly"), pack])
}

fn pack_more() -> Task { task_for(the_four, "pack-2", "packing", 70) }

test "a newcomer waits for work that carries on, unless `after` or `not_before` holds that back" {
  (pack, carries_on) = each(
    (pack_more(), true),
    (Task { ..pack_more(), after: ["check"] }, false),
    (Task { ..pack_more(), not_before: minute_at("08:00") }, true),
    (Task { ..pack_more(), not_before: minute_at("08:01") }, false),
  )

  times = if carries_on {
    "check 09:19-09:29, pack-2 08:00-09:10"
  } else {
    "check 08:14-08:24, pack-2 08:27-09:37"
  }

  with_server(() => {
    expect outline(revise_with_newcomer("08:00", pack)).contains(times)
  })
}

test "a team that finishes just as a revision takes effect carries on, but not a minute later" {
  (from, times, changes) = each(
    ("09:10", "check 10:29-10:39, pack-2 09:10-10:20", 6),
    ("09:11", "check 09:25-09:35, pack-2 09:38-10:48", 8),
  )

  with_server(() => {
    revised = revise_with_newcomer(from, pack_more())
    expect outline(revised).contains(times) and revised.int_at("changes") == changes
  })
}
