// Finds ways out for those who are inside when a revision takes effect.
//
// There's always one, since anyone can follow their old outing, and wait where they'd have worked.
// That's only a last resort, because it holds places that the revision frees, and it may now be a
// detour through a cleaner room.
import ./effort { Effort }
import ./ledger { Ledger }
import ./leeway { Leeway }
import ./minute { Minute }
import ./outing { Outing }
import ./route_search { fastest_out, position_after }

// Returns each outing as far as it's kept, and then the fastest way out that has no detour. If
// there's none in time, it's the fastest through rooms that are no cleaner than they must be.
// `leavers` have no new task, so they go first, and none of them ends later than it did. The
// outings must be under way as the ledger's window starts, end within it, and fit in it. They
// mustn't be reserved.
pub fn find(ledger: Ledger, leavers: [Outing], stayers: [Outing]) -> List<Outing> {
  var exits = List<Exit>()
  for outing in by_end(leavers) { exits.push(Exit { was: outing, due: outing.span().end }) }
  for outing in by_end(stayers) { exits.push(Exit { was: outing, due: ledger.window.end }) }

  loop {
    var trial = Trial(ledger, exits), is_anyone_stuck = false
    for at in List.filled_by(exits.size, at => at).sorted_by(at => Int(exits[at].standing)) {
      edit exit = exits[at]
      if exit.standing is :holds_old_way or trial.reroute(at, exit.due) { continue }
      is_anyone_stuck = true
      is_detour = ledger.has_detour_after_kept_steps(exit.was.idle_from(ledger.window.start))
      exit.standing = if is_detour and exit.standing is :in_turn { :first } else { :holds_old_way }
    }

    if is_anyone_stuck { continue }
    if exits.any(exit => exit.standing is :holds_old_way) { trial.speed_up(exits) }
    return trial.outings
  }
}

fn by_end(outings: [Outing]) -> List<Outing> { outings.sorted_by(outing => outing.span().end) }

// Someone `holds_old_way` if those who went before have left them no other by `due`. If that would
// be a detour, they try going `first` before they do.
type Standing = holds_old_way | first | in_turn

data Exit { was: Outing, due: Minute, standing: Standing = :in_turn }

// Everyone's outing so far, all of which is reserved.
type Trial { ledger: Ledger, outings: List<Outing> }

fn Trial.new(take ledger: Ledger, exits: [Exit]) -> Trial {
  from = ledger.window.start
  outings = exits.map(exit => {
    if exit.standing is :holds_old_way { exit.was.idle_from(from) } else { exit.was.cut_at(from) }
  })

  for outing in outings { ledger.reserve(outing) }
  Trial { ledger, outings }
}

// Gives this outing the fastest way out. Returns false, and leaves it alone, if that's after `due`.
fn Trial.reroute(edit self, at: Size, due: Minute, leeway: Leeway = :no_detour) -> Bool {
  @ledger.release(@outings[at])
  found = fastest_way(@ledger, @outings[at].cut_at(@ledger.window.start), due, leeway)
  if found is some(outing) { @outings[at] = outing }
  @ledger.reserve(@outings[at])
  found is not none
}

// Each old way that's given up can let others out sooner, or by rooms that aren't as clean.
fn Trial.speed_up(edit self, exits: [Exit]) {
  loop {
    ranks = @ranks()
    for at, (taken, end) in ranks {
      for leeway in taken.stricter() + [taken] {
        if @reroute(at, if leeway == taken { end } else { exits[at].due }, leeway) { break }
      }
    }

    if @ranks() == ranks { return }
  }
}

// For each way out, the leeway that it takes, and its end.
fn Trial.ranks(self) -> List<(Leeway, Minute)> {
  @outings.map(outing => {
    if not @ledger.has_detour_after_kept_steps(outing) {
      return (Leeway.no_detour, outing.span().end)
    }

    grades = outing.steps[outing.steps_kept(@ledger.window.start)..].map(step => step.clothing)
    cleanest = grades.max_by(grade => Int(grade)) else panic("a detour has a step")
    (Leeway.up_to(cleanest), outing.span().end)
  })
}

fn fastest_way(ledger: Ledger, take kept: Outing, due: Minute, leeway: Leeway) -> Outing? {
  var effort = Effort.unlimited()  // Getting people out never gives up.
  kept.steps += try fastest_out(
    edit effort,
    ledger,
    kept.member(),
    position_after(ledger, kept),
    leeway,
  )?.steps
  if kept.span().end <= due { kept } else { none }
}
