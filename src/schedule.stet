// Everyone's itinerary in a plan that's being made, and the ways to edit one.
//
// An itinerary is a person's outings in order of time. To change one, `withdraw` it, edit the list
// and `commit` it again. In a revision, its last outing may stop short of outside for a while.
import ./effort { Effort }
import ./ledger { Ledger }
import ./minute { Minute }
import ./name { Name }
import ./outing { Member, Outing, Step }
import ./route_search { Position, position_after, route_out }

// The ledger has the other bookings, and exactly these itineraries.
pub type Schedule { pub readonly ledger: Ledger, itineraries: Map<Text, List<Outing>> }

pub fn Schedule.new(take ledger: Ledger) -> Schedule { Schedule { ledger, itineraries: Map() } }

pub fn Schedule.itinerary(self, person: Str) -> [Outing] {
  from self

  @itineraries.get(person) else []
}

// They're grouped by person.
pub fn Schedule.outings(self) -> List<Outing> { @itineraries.values().flat_map(theirs => theirs) }

// Removes a person's itinerary, and frees what it had reserved.
pub fn Schedule.withdraw(edit self, person: Str) -> List<Outing> {
  outings = replace(edit @itineraries.get_or_insert(person, []), [])
  for outing in outings { @ledger.release(outing) }
  outings
}

// The person's itinerary must have been withdrawn.
pub fn Schedule.commit(edit self, edit effort: Effort, person: Str, take outings: List<Outing>) {
  for outing in outings {
    @ledger.reserve(outing)
    effort.count_reserving(outing.steps.size, outing.span().minutes())
  }

  @itineraries[person] = outings
}

// Gives these people the itineraries that they had before. Nobody else may have taken their places.
pub fn Schedule.restore(edit self, edit effort: Effort, before: Map<Name, List<Outing>>) {
  for person, _ in before { _ = @withdraw(person) }
  for person, outings in before { @commit(edit effort, person, outings) }
}

// A way out follows the outing's last task, or what a revision keeps if that's later.
fn Schedule.steps_before_way_out(self, outing: Outing) -> Int {
  work = outing.steps.find_last_where(step => step.activity is :work(_))
  max(work.map(at => at + 1) else 0, outing.steps_kept(@ledger.window.start))
}

pub fn Schedule.start_of_way_out(self, outing: Outing) -> Position {
  step = outing.steps[@steps_before_way_out(outing) - 1]
  Position { room: @ledger.floor.id(step.place), minute: step.span.end }
}

pub fn Schedule.leaves_by_detour(self, outing: Outing) -> Bool {
  @ledger.floor.has_detour_from_step(outing, @steps_before_way_out(outing))
}

// Cuts off a withdrawn itinerary's last way out, and returns where that leaves the person.
pub fn Schedule.drop_way_out(self, edit outings: List<Outing>) -> Position {
  edit last = outings[outings.size - 1]
  last.steps.truncate(@steps_before_way_out(last))
  position_after(@ledger, last)
}

// Gives a withdrawn itinerary a way out, if it stops short of outside. Returns false if there isn't
// one. It's a detour if there's no other, which will do until it's known to be needed.
pub fn Schedule.finish(self, edit effort: Effort, edit outings: List<Outing>) -> Bool {
  last = outings.last() else return true
  if last.is_finished() { return true }
  (member, from) = (last.member(), @drop_way_out(edit outings))
  steps = route_out(edit effort, @ledger, member, from)
    else route_out(edit effort, @ledger, member, from, leeway: :anywhere)
    else return false

  extend(edit outings, member, steps)
  true
}

// Adds steps to a withdrawn itinerary. One that follows a `leave` begins a new outing.
pub fn extend(edit outings: List<Outing>, member: Member, steps: [Step]) {
  for step in steps {
    if edit outings.last() is some(last) and last.steps.last()?.activity != :leave {
      last.steps.push(step)
    } else {
      outings.push(member.outing([step]))
    }
  }
}

// Whether the member can go straight on from their last task. To change their cart or what they
// carry, they go outside.
pub fn can_go_on(outings: [Outing], member: Member) -> Bool {
  outings.last() is some(last) and last.cart == member.cart and last.carries == member.carries
}

pub fn out_at(outings: [Outing]) -> Minute { outings[outings.size - 1].span().end }
