// Finds ways out for those who are inside when a revision takes effect.
//
// There's always one, since anyone can follow their old outing, and wait where they'd have worked.
// That's only a last resort, because it holds places that the revision frees.
import ./floor { outside_id }
import ./ledger { Ledger }
import ./minute { Minute }
import ./outing { Outing }
import ./route_search { position_after, route_to }

// Returns each outing as far as it's kept, and then the fastest way out. `leavers` have no new
// task, so they go first, and none of them ends later than it did. The outings must be under way as
// the ledger's window starts, end within it, and fit in it. They mustn't be reserved.
pub fn find(ledger: Ledger, leavers: [Outing], stayers: [Outing]) -> List<Outing> {
  var exits = List<Exit>()
  for outing in by_end(leavers) { exits.push(Exit { was: outing, due: outing.span().end }) }
  for outing in by_end(stayers) { exits.push(Exit { was: outing, due: ledger.window.end }) }

  loop {
    var trial = Trial(ledger, exits), is_anyone_stuck = false
    for at in 0..exits.size {
      if exits[at].holds_old_way or trial.reroute(at, exits[at].due) { continue }
      (exits[at].holds_old_way, is_anyone_stuck) = (true, true)
    }

    if is_anyone_stuck { continue }
    if exits.any(exit => exit.holds_old_way) { trial.speed_up() }
    return trial.outings
  }
}

fn by_end(outings: [Outing]) -> List<Outing> { outings.sorted_by(outing => outing.span().end) }

// Someone `holds_old_way` if those who went first have left them no other by `due`.
data Exit { was: Outing, due: Minute, holds_old_way: Bool = false }

// Everyone's outing so far, all of which is reserved.
type Trial { ledger: Ledger, outings: List<Outing> }

fn Trial.new(take ledger: Ledger, exits: [Exit]) -> Trial {
  from = ledger.window.start
  outings = exits.map(exit => {
    if exit.holds_old_way { exit.was.idle_from(from) } else { exit.was.cut_at(from) }
  })

  for outing in outings { ledger.reserve(outing) }
  Trial { ledger, outings }
}

// Gives this outing the fastest way out. Returns false, and leaves it alone, if that's after `due`.
fn Trial.reroute(edit self, at: Size, due: Minute) -> Bool {
  @ledger.release(@outings[at])
  found = fastest_way(@ledger, @outings[at].cut_at(@ledger.window.start), due)
  if found is some(outing) { @outings[at] = outing }
  @ledger.reserve(@outings[at])
  found is not none
}

// Each old way that's given up can let others out sooner.
fn Trial.speed_up(edit self) {
  loop {
    ends = @ends()
    for at, end in ends { _ = @reroute(at, end) }
    if @ends() == ends { return }
  }
}

fn Trial.ends(self) -> List<Minute> { @outings.map(outing => outing.span().end) }

fn fastest_way(ledger: Ledger, take kept: Outing, due: Minute) -> Outing? {
  from = position_after(ledger, kept)
  kept.steps += try route_to(ledger, kept.member(), from, outside_id, due: from.minute)?.steps
  if kept.span().end <= due { kept } else { none }
}
