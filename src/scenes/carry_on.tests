// Work that carries on through a revision (rule 16 of NOTES.md).
import server/scenarios
import ../main { with_server }
import ../samples { task_for }
import ../task { Task, TaskMinutes }
import ./calls { at, book_from_seven, outline, revise, steps_of }
import ./setups { set_up_corridor, the_four }

with scenarios

// Ana bonds in "assembly", behind the four who fill "packing". Returns the booking's path.
fn set_up_bond_and_pack() -> Text {
  _ = set_up_corridor()
  book_from_seven([
    task_for(["ana"], "bond", "assembly", 240),
    task_for(the_four, "pack", "packing", 230),
  ])
}

fn bond_and_pack(pack_minutes: TaskMinutes, is_bond_first: Bool) -> List<Task> {
  bond = task_for(["ana"], "bond-2", "assembly", 194)
  pack = task_for(the_four, "pack-2", "packing", pack_minutes)
  if is_bond_first { [bond, pack] } else { [pack, bond] }
}

test "work carries on through a short overrun, wherever it's listed" {
  (is_bond_first, until) = (each(true, false), each(none, some("12:00")))
  with_server(() => {
    wanted = bond_and_pack(199, is_bond_first)
    revised = revise(set_up_bond_and_pack(), "08:00", wanted, until)
    (bond, pack) = ("bond-2 08:00-11:14", "pack-2 08:00-11:19")
    expect outline(revised)
      .contains(if is_bond_first { "{bond}, {pack}" } else { "{pack}, {bond}" })
    expect revised.text_at("end") == at("11:24") and revised.int_at("changes") == 6
    expect steps_of("ana").contains("assembly wait 11:14-11:19")
  })
}

test "if two tasks can't both carry on, the one that's listed first does" {
  (is_bond_first, times) = each(
    (true, "bond-2 08:00-11:14, pack-2 11:17-16:01"),
    (false, "pack-2 08:00-12:44, bond-2 08:30-11:44"),
  )
  with_server(() => {
    revised = revise(set_up_bond_and_pack(), "08:00", bond_and_pack(284, is_bond_first))
    expect outline(revised).contains(times)
  })
}

test "a newcomer waits for work that carries on, unless that's after their task" {
  (is_after, times) = each(
    (false, "check 09:19-09:29, pack-2 08:00-09:10"),
    (true, "check 08:14-08:24, pack-2 08:27-09:37"),
  )
  with_server(() => {
    _ = set_up_corridor()
    path = book_from_seven([task_for(the_four, "pack", "packing", 120)])
    var pack = task_for(the_four, "pack-2", "packing", 70)
    if is_after { pack.after = ["check"] }
    revised = revise(path, "08:00", [task_for(["ana"], "check", "assembly"), pack])
    expect outline(revised).contains(times)
  })
}
