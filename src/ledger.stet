// What's already reserved at each minute of a window: places in rooms, turns in airlocks, and
// people and carts.
import ./cart { Load }
import ./floor { Floor, Link, outside_id }
import ./minute { Minute, Span }
import ./outing { Member, Outing }

// A turn that someone has taken. It's recorded at each of its minutes. `loaded` counts the people
// who bring its `load`, on a cart or by hand.
data TakenTurn { span: Span, toward: Size, people: i32, carts: i32, loaded: i32, load: Load? }

// Each row has an item for each minute of the window.
pub type Ledger {
  pub readonly floor: Floor,
  pub readonly window: Span,
  free_places: List<List<i32>>,   // by room
  turns: List<List<TakenTurn?>>,  // by airlock
  busy_people: Map<Text, List<Bool>> = Map(),
  busy_carts: Map<Text, List<Bool>> = Map(),
}

pub fn Ledger.new(take floor: Floor, window: Span) -> Ledger {
  size = window.minutes()
  free_places = floor.rooms.map(room => List.filled(size, i32(room.capacity else 0)))
  turns = floor.airlocks.map(_ => List<TakenTurn?>.filled(size, none))
  Ledger { floor, window, free_places, turns }
}

// Starts the window at this minute, which has to be within it.
pub fn Ledger.open_at(edit self, start: Minute) {
  skipped = start - @window.start
  @window.start = start
  for edit row in @free_places { row.remove_range(0, skipped) }
  for edit row in @turns { row.remove_range(0, skipped) }
  for _, edit row in @busy_people { row.remove_range(0, skipped) }
  for _, edit row in @busy_carts { row.remove_range(0, skipped) }
}

// Ends the window at this minute, which has to be within it.
pub fn Ledger.close_at(edit self, end: Minute) {
  @window.end = end
  size = @window.minutes()
  for edit row in @free_places { row.truncate(size) }
  for edit row in @turns { row.truncate(size) }
  for _, edit row in @busy_people { row.truncate(size) }
  for _, edit row in @busy_carts { row.truncate(size) }
}

// Whether the layout has each room and airlock that the outing uses during the window.
pub fn Ledger.can_reserve(self, outing: Outing) -> Bool {
  has_rooms = outing.steps.all(step => {
    step.is_in_airlock() or not step.span.overlaps(@window) or @floor.has_room(step.place)
  })

  has_rooms and outing.turns().all(turn => {
    not turn.span.overlaps(@window)
      or (@floor.has_airlock(turn.airlock) and @floor.has_room(turn.toward))
  })
}

// Whether the outing has a detour, apart from in what a revision keeps as the window starts.
pub fn Ledger.has_detour_after_kept_steps(self, outing: Outing) -> Bool {
  @floor.has_detour_from_step(outing, outing.steps_kept(@window.start))
}

// The outing must pass `can_reserve`. This doesn't test that there's space for it. Whatever is
// outside the window is left out.
pub fn Ledger.reserve(edit self, outing: Outing) { @record(outing, 1) }

// Undoes `reserve`.
pub fn Ledger.release(edit self, outing: Outing) { @record(outing, -1) }

fn Ledger.record(edit self, outing: Outing, people: i32) {
  for step in outing.steps {
    if step.is_in_airlock() or not step.span.overlaps(@window) { continue }
    room = @floor.id(step.place)
    if room == outside_id { continue }
    (first, end) = @positions(step.span)
    for i in first..end { @free_places[room][i] -= people }
  }

  load = outing.member().load()
  for turn in outing.turns() {
    if not turn.span.overlaps(@window) { continue }
    (airlock, toward) = (@floor.id(turn.airlock), @floor.id(turn.toward))
    (first, end) = @positions(turn.span)
    var taken = @turns[airlock][first]
      else TakenTurn { span: turn.span, toward, people: 0, carts: 0, loaded: 0, load: none }
    taken.people += people
    if outing.cart is not none { taken.carts += people }
    if load is not none {
      taken.loaded += people
      taken.load = if taken.loaded > 0 { load } else { none }
    }

    for i in first..end {
      @turns[airlock][i] = if taken.people > 0 { taken } else { none }
    }
  }

  (first, end) = @positions(outing.span())
  size = @window.minutes()
  edit person = @busy_people.get_or_insert_by(outing.person, () => List.filled(size, false))
  for i in first..end { person[i] = people > 0 }
  if outing.cart is some(cart) {
    edit row = @busy_carts.get_or_insert_by(cart.name, () => List.filled(size, false))
    for i in first..end { row[i] = people > 0 }
  }
}

// The range of a row's positions that the span covers.
fn Ledger.positions(self, span: Span) -> (Int, Int) {
  (max(span.start, @window.start) - @window.start, min(span.end, @window.end) - @window.start)
}

// Whether the person or their cart is already booked, for each minute of the window.
pub fn Ledger.busy_minutes(self, member: Member) -> List<Bool> {
  var is_busy = @busy_people.get(member.person) else List.filled(@window.minutes(), false)
  if member.cart is some(cart) and @busy_carts.get(cart.name) is some(row) {
    for i, is_taken in row { is_busy[i] = is_busy[i] or is_taken }
  }

  is_busy
}

pub fn Ledger.has_places(self, room: Size, minute: Minute, people: Int) -> Bool {
  room == outside_id or @free_places[room][minute - @window.start] >= people
}

// Whether one more person, with this load, can go through the link from this minute on. That takes
// an empty airlock, or a turn that they can share.
pub fn Ledger.can_cross(self, link: Link, start: Minute, load: Load?, with_cart: Bool) -> Bool {
  id = link.airlock else return true
  (_, airlock) = @floor.airlocks[id]
  first = start - @window.start
  taken = @turns[id][first]
    else return @turns[id][first..first + link.turn_minutes].all(turn => turn is none)
      and (not with_cart or link.takes_carts)

  is_same_turn = taken.span.start == start
    and taken.span.minutes() == link.turn_minutes
    and taken.toward == link.to

  fits_cart = not with_cart or taken.carts < airlock.cart_capacity
  fits_load = load is none or taken.load is none or taken.load == load
  is_same_turn and taken.people < airlock.capacity and fits_cart and fits_load
}
