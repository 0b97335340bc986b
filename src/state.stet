// The stored data, and the rules that every change to it has to pass.
part state_proofs

import time
import server/saved_state { Tx }
import server/store
import ./booking { Booking, longest_booking }
import ./cart { Load }
import ./crowd_check
import ./minute { Minute, Span, date_of, day_of, rounded_down, rounded_up }
import ./name { Label, Name }
import ./outing { Member, Outing, has_everyone_at }
import ./plant { Garments, Plant }
import ./revision_check
import ./safety
import ./sums { sum_within }

pub const viewer_role = 0
pub const supervisor_role = 1

pub data Person { full_name: Label }

pub type State {
  pub plant: Plant = Plant {},
  pub people: store.Table<Name, Person> = store.Table(),
  pub carts: store.Table<Name, Load> = store.Table(),
  // by id
  pub bookings: store.Table<Text, Booking, store.InMemory, BookingIndexes> = store.Table(),

  // What bookings with no garments of their own were given. Until the layout is first replaced,
  // that's still in `plant`.
  first_garments: Garments? = none,
}

pub State is store.Tables

pub const database = saved_state.Database<State>.new()

pub data BookingIndexes { end: store.Index<Minute> }

BookingIndexes is store.Indexes<Text, Booking> {
  fn add_keys(edit self, _id: Text, booking: Booking) { @end.add(booking.span().end) }
}

// What the booking's people were told to put on, whatever the layout says by now.
pub fn State.garments_of(self, booking: Booking) -> Garments {
  booking.garments else @default_garments()
}

// A revision keeps its booking's garments. But the layout may have gained a grade since, and a
// change needs something to put on.
pub fn State.garments_to_revise(self, was: Booking) -> Garments {
  @garments_of(was).completed_by(@plant.garments)
}

fn State.default_garments(self) -> Garments { @first_garments else @plant.garments }

pub fn State.set_plant(edit self, take plant: Plant) {
  @first_garments = @default_garments()
  @plant = plant
}

// Every stored outing, with no use of the index, apart from those of the booking `except`.
spec fn State.all_outings(self, except: Str?) -> [Outing] {
  @ids(except).flat_map(id => @outings_of(id))
}

spec fn State.ids(self, except: Str?) -> [Text] {
  @bookings.entries().map(entry => entry.0).filter(id => id != except)
}

spec fn State.outings_of(self, id: Str) -> [Outing] {
  if @bookings.row(id) is some(booking) { booking.plan.outings } else { [] }
}

spec fn State.is_well_timed(self) -> Bool {
  every id: Text {
    if @bookings.row(id) is some(booking) { booking.is_well_timed() }
  }
}

// Whether all the stored bookings together keep rules 1 to 4 at this minute, in this layout.
spec fn State.is_safe_at(self, plant: Plant, minute: Minute) -> Bool {
  safety.is_safe_at(plant, @all_outings(none), minute)
}

// Rules 1 to 4 hold from this minute on, and rule 5 holds for every stored booking.
spec fn State.is_safe_from(self, first: Minute) -> Bool {
  @is_well_timed()
    and (every minute: Minute {
      if minute >= first { @is_safe_at(@plant, minute) }
    })
    and every id: Text {
      if @bookings.row(id) is some(booking) { safety.is_staffed(booking) }
    }
}

// A change that's made now keeps the State safe. That's said from each later minute too, so that it
// carries over from one change to the next even if the clock is set back between them.
spec fn stays_safe(before: State, after: State, now: Moment) -> Bool {
  every first: Minute {
    if first >= rounded_down(now) and before.is_safe_from(first) { after.is_safe_from(first) }
  }
}

// The ids of the bookings that overlap the window, and perhaps of some that come after it.
fn State.ids_around(self, window: Span) -> List<Text> {
  claim every id: Text {
    if @bookings.row(id) is some(booking)
        and booking.is_well_timed()
        and booking.span().overlaps(window) {
      result.has(id)
    }
  }

  @bookings.all_by(it => it.end).after(window.start).before(window.end + longest_booking).keys()
}

// Calls `visit` with the id and the row of each booking that overlaps the window.
pub fn State.visit_bookings(self, window: Span, visit: fn(Str, Booking)) {
  for id in @ids_around(window) {
    _ = @bookings.read(id, booking => if booking.span().overlaps(window) { visit(id, booking) })
  }
}

// The outings that overlap the window, apart from those of the booking whose id is `except`.
pub fn State.outings_during(self, window: Span, except: Str? = none) -> List<Outing> {
  // Nobody else who's booked for a minute of the window is left out.
  claim if @is_well_timed() {
    every minute in window.start..window.end {
      has_everyone_at(result, @all_outings(except), minute)
    }
  }

  ids = @ids_around(window).filter(id => id != except)
  var found = List<Outing>()
  for done, id in ids {
    invariant every outing: Outing, minute: Minute {
      if window.has(minute) and outing.is_out_at(minute) and @is_well_timed() {
        found.count_of(outing) == @copies_in(ids[..done], outing)
      }
    }

    found += @bookings.read(id, booking => booking.outings_during(window))
      else panic("the index has only stored bookings")
  }

  prove every outing: Outing, minute: Minute {
    if window.has(minute) and outing.is_out_at(minute) and @is_well_timed() {
      @all_outings(except).count_of(outing) <= found.count_of(outing)
    }
  } by {
    covers_every_copy(self, outing, ids, except)
  }

  found
}

// Whether this booking is safe beside the others from `first` on, in place of any that has this id.
// What's over by then needn't fit today's layout.
pub fn State.accepts(self, id: Str, booking: Booking, first: Minute) -> Bool {
  claim if result { booking.is_well_timed() and safety.is_staffed(booking) }

  claim if result and @is_well_timed() {
    every minute in first..booking.span().end {
      safety.is_safe_at(@plant, booking.plan.outings + @all_outings(id), minute)
    }
  }

  claim if result {
    every outing in booking.plan.outings {
      if outing.span().end > first { safety.has_safe_route(@plant, outing) }
    }
  }

  is_in_order = booking.span().minutes() <= longest_booking
    and booking.plan.outings.all(outing => outing.has_steps_in_order())
    and booking.members().all(member => @has_on_roster(member))
    and safety.has_whole_teams(booking)

  if not is_in_order { return false }
  span = booking.span_from(first) else return true
  outings = booking.outings_during(span) + @outings_during(span, id)
  if safety.find_hazard(@plant, outings, span) is not none { return false }

  spec everyone = booking.plan.outings + @all_outings(id)
  prove every minute in span.start..span.end {
    if @is_well_timed() { safety.is_safe_at(@plant, everyone, minute) }
  } by {
    safety.checking_everyone_is_enough(@plant, outings, everyone, minute)
  }

  true
}

// Whether this booking may come after what has this id now. Either it's all new, or it's a
// revision.
fn State.may_follow(self, id: Str, booking: Booking, now: Moment) -> Bool {
  claim if result and @bookings.row(id) is some(was) {
    if booking.revisions.is_empty() {
      was.stage(now) is :upcoming
    } else {
      was.stage(now) is not :ended and revision_check.is_fair(was, booking, now)
    }
  }

  stored = @bookings.get(id)
  if booking.revisions.is_empty() {
    return stored?.stage(now) is none | some(:upcoming)
      and booking.span().start >= rounded_up(now)
      and booking.garments == @plant.garments
  }

  stored is some(was)
    and revision_check.is_revision(was, booking, now)
    and booking.garments == @garments_to_revise(was)
}

// Whether the bookings during the window, apart from `except`, fit the layout among themselves.
pub fn State.fits_layout_during(self, window: Span, except: Str) -> Bool {
  safety.find_hazard(@plant, @outings_during(window, except), window) is none
}

// Returns false, and saves nothing, unless the booking `may_follow` and the State `accepts` it.
pub fn State.save_booking(edit self, id: Str, booking: Booking, now: Moment) -> Bool {
  claim stays_safe(old self, self, now)
  claim if result { (old self).may_follow(id, booking, now) } else { identical(self, old self) }

  if not @may_follow(id, booking, now) { return false }
  if not @accepts(id, booking, booking.planned_from()) { return false }
  spec before = self
  @bookings.put(id, booking)
  prove if before.is_well_timed() { @is_well_timed() }
  prove every minute: Minute {
    if before.is_well_timed() and before.is_safe_at(@plant, minute) { @is_safe_at(@plant, minute) }
  } by {
    if minute < booking.planned_from() and not booking.revisions.is_empty() {
      kept_minute_is_safe(before, id, booking.plan.outings, minute)
    }

    one_change_is_safe(before, self, id, minute)
  }

  true
}

pub fn State.remove_booking(edit self, id: Str) {
  claim every now: Moment { stays_safe(old self, self, now) }

  spec before = self
  @bookings.remove(id)
  prove every minute: Minute {
    if before.is_safe_at(@plant, minute) { @is_safe_at(@plant, minute) }
  } by {
    one_change_is_safe(before, self, id, minute)
  }
}

fn State.has_on_roster(self, member: Member) -> Bool {
  if member.cart is some(cart) and @carts.get(cart.name) != cart.load { return false }
  @people.has(member.person)
}

// Returns the first day on which the bookings that are still to come aren't safe in this layout.
pub fn State.first_unsafe_day(self, plant: Plant, now: Moment) -> time.Date? {
  claim if result is none and @is_well_timed() {
    every minute: Minute {
      if minute >= rounded_down(now) { @is_safe_at(plant, minute) }
    }
  }

  var start = rounded_down(now)
  while @has_booking_after(start) {
    invariant if @is_well_timed() {
      every minute in rounded_down(now)..start { @is_safe_at(plant, minute) }
    }

    window = Span { start, end: day_of(date_of(start)).end }
    outings = @outings_during(window)
    if safety.find_hazard(plant, outings, window) is not none { return date_of(start) }
    prove every minute in window.start..window.end {
      if @is_well_timed() { @is_safe_at(plant, minute) }
    } by {
      safety.checking_everyone_is_enough(plant, outings, @all_outings(none), minute)
    }

    start = window.end
  }

  prove every minute: Minute {
    if minute >= start and @is_well_timed() { @is_safe_at(plant, minute) }
  } by {
    empty_plant_is_safe(self, plant, minute)
  }

  none
}

fn State.has_booking_after(self, minute: Minute) -> Bool {
  claim if not result {
    every id: Text {
      if @bookings.row(id) is some(booking) and booking.is_well_timed() {
        booking.span().end <= minute
      }
    }
  }

  @bookings.all_by(it => it.end).after(minute).first() is not none
}

// Whether a booking that hasn't ended has a member who passes this test.
fn State.still_needs(self, now: Moment, is_wanted: fn(Member) -> Bool) -> Bool {
  for row in @bookings.all_by(it => it.end).after(rounded_down(now)) {
    if row.value().members().any(is_wanted) { return true }
  }

  false
}

pub State is saved_state.Stored {
  fn rules(before: State, after: State, edit tx: Tx) {
    // A new table won't compile until it's listed here.
    State { plant, people, carts, bookings, first_garments: _ } = after

    are_safe = bookings.all_changes(before.bookings, (id, _, saved) => {
      booking = saved else return true
      after.accepts(id, booking, booking.planned_from())
    })

    tx.guard_rule("a booking is saved only if it's safe beside the others", are_safe)

    // People who are inside have to go on being counted, and what has happened isn't rewritten.
    is_in_time = bookings.all_changes(before.bookings, (_, was, saved) => match was?.stage(tx.now) {
      none | some(:upcoming) => true
      some(:under_way) => saved is some(revised) and not revised.revisions.is_empty()
      some(:ended) => saved is none
    })

    kept_in_time = tx.keeps_rule(
      "a booking that has begun can only be revised, or deleted once it has ended",
      is_in_time,
    )
    proved require kept_in_time

    follows_on = bookings.all_changes(before.bookings, (id, _, saved) => {
      before.may_follow(id, saved else return true, tx.now)
    })

    kept_following_on =
      tx.keeps_rule("a booking is all new, or keeps what came before its revision", follows_on)
    proved require kept_following_on

    is_alone = bookings.all_changes(before.bookings, (id, _, _) => {
      plant == before.plant and bookings.all_changes(before.bookings, (other, _, _) => other == id)
    })

    kept_alone =
      tx.keeps_rule("a booking doesn't change with another, or with the layout", is_alone)
    proved require kept_alone

    garments_stay = after.default_garments() == before.default_garments()
    kept_garments = tx.keeps_rule("a booking keeps the garments that it was given", garments_stay)
    proved require kept_garments

    by_supervisor = bookings.all_changes(before.bookings, (_, _, _) => tx.role >= supervisor_role)
    tx.guard_rule("only a supervisor makes, changes or cancels a booking", by_supervisor)

    layout_is_safe = plant == before.plant or after.first_unsafe_day(plant, tx.now) is none
    tx.guard_rule("a new layout is safe for the bookings that haven't ended", layout_is_safe)

    // A request may break these two, and gets 409 with the message.
    people_stay = people.all_changes(before.people, (name, _, saved) => {
      saved is not none or not after.still_needs(tx.now, member => member.person == name)
    })

    tx.guard_rule("a booked person stays", people_stay, message: "That person is booked.")

    carts_stay = carts.all_changes(before.carts, (name, was, _) => {
      was is none or not after.still_needs(tx.now, member => member.cart?.name == name)
    })

    tx.guard_rule("a booked cart stays as it is", carts_stay, message: "That cart is booked.")

    // No route can make the stored bookings unsafe, even without the guards above.
    if not tx.skips_proof {
      proved require stays_safe(before, after, tx.now)
    }
  }
}
