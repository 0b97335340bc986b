// What a person's itinerary is made of.
import ./cart { Cart, Load }
import ./minute { Minute, Span }
import ./name { Name }
import ./plant { Grade }

pub type Activity =
  | walk        // into or through a room
  | wait        // in a room
  | work(Name)  // on this task
  | change      // in an airlock, into fresh garments
  | pass        // through an airlock, with no change
  | leave       // the minute outside that ends an outing

// `place` is a room, an airlock or outside. `clothing` is the cleanest grade that the person is
// dressed for when the step ends.
pub data Step { place: Name, span: Span, activity: Activity, clothing: Grade }

pub fn Step.is_in_airlock(self) -> Bool { @activity is :change | :pass }

// One person's way from outside, in street clothes, to outside again. They push the same cart, or
// carry the same load by hand, all the way.
pub data Outing { person: Name, cart: Cart?, carries: Load? = none, steps: List<Step> }
  where not steps.is_empty()

pub fn Outing.span(self) -> Span {
  Span { start: @steps[0].span.start, end: @steps[@steps.size - 1].span.end }
}

pub fn Outing.member(self) -> Member { Member { person: @person, cart: @cart, carries: @carries } }

pub fn Outing.changes(self) -> Int { @steps.count(step => step.activity is :change) }

pub fn Outing.last_step(self) -> read Step { @steps[@steps.size - 1] }

// While it's being planned, an outing may stop short of outside.
pub fn Outing.is_finished(self) -> Bool { @last_step().activity is :leave }

// How many steps a revision from this minute keeps. Nobody can stop in an airlock, so a turn keeps
// the step after it.
pub fn Outing.steps_kept(self, from: Minute) -> Int {
  begun = @steps.count(step => step.span.start < from)
  if begun > 0 and @steps[begun - 1].is_in_airlock() { begun + 1 } else { begun }
}

// What a revision keeps of an outing that begins before it.
pub fn Outing.cut_at(self, from: Minute) -> Outing {
  var steps = copy @steps[..@steps_kept(from)]
  edit last = steps[steps.size - 1]
  if last.activity is :work(_) | :wait { last.span.end = min(last.span.end, from) }
  Outing { person: @person, cart: @cart, carries: @carries, steps }
}

// The same places at the same times, with waits in place of the work from this minute on.
pub fn Outing.idle_from(self, from: Minute) -> Outing {
  var idle = @cut_at(from)
  for step in @steps {
    if step.span.end <= idle.span().end { continue }
    span = Span { start: idle.span().end, end: step.span.end }
    activity: Activity = if step.activity is :work(_) { :wait } else { step.activity }
    idle.steps.push(Step { ..step, span, activity })
  }

  idle
}

// No step starts before the first, or ends after the last.
pub spec fn Outing.is_in_order(self) -> Bool {
  every step in @steps {
    @steps[0].span.start <= step.span.start and step.span.end <= @steps[@steps.size - 1].span.end
  }
}

pub fn Outing.has_steps_in_order(self) -> Bool {
  claim result == @is_in_order()

  (start, end) = (@steps[0].span.start, @last_step().span.end)
  @steps.all(step => start <= step.span.start and step.span.end <= end)
}

// Whether the person has a step at this minute.
pub spec fn Outing.is_out_at(self, minute: Minute) -> Bool {
  any step in @steps { step.span.start <= minute < step.span.end }
}

// Whether `found` has each outing of `all` that's out at this minute, as often as `all` does.
pub spec fn has_everyone_at(found: [Outing], all: [Outing], minute: Minute) -> Bool {
  every outing: Outing {
    if outing.is_out_at(minute) { all.count_of(outing) <= found.count_of(outing) }
  }
}

// One person in a task's team, and the cart that they bring or what they carry by hand.
pub data Member { person: Name, cart: Cart? = none, carries: Load? = none }
  where cart is none or carries is none

// What they bring through an airlock, on a cart or by hand.
pub fn Member.load(self) -> Load? { @cart?.load else @carries }

// An outing on which they have that cart or load all the way.
pub fn Member.outing(self, take steps: List<Step>) -> Outing {
  Outing { person: @person, cart: @cart, carries: @carries, steps }
}

// One use of an airlock. Those who share a turn go in together, and come out together into
// `toward`.
pub data Turn { airlock: Name, span: Span, toward: Name }

pub fn Outing.turns(self) -> List<Turn> {
  var turns = List<Turn>()
  for next in 1..@steps.size {
    step = @steps[next - 1]
    if step.is_in_airlock() {
      turns.push(Turn { airlock: step.place, span: step.span, toward: @steps[next].place })
    }
  }

  turns
}
