import ./minute { Minute, Span, minutes_per_day, rounded_down }
import ./name { Label }
import ./outing { Member, Outing }
import ./planner { Plan }
import ./plant { Garments }
import ./reorder { Suggestion }
import ./task { Task }

// No booking lasts longer, which limits how far to look for those that overlap a given time.
pub const longest_booking = minutes_per_day

pub data Booking {
  title: Label?,
  booked_by: Text,
  tasks: List<Task>,
  plan: Plan,
  suggestion: Suggestion? = none,

  // The layout's garments when this was saved. Read them with `State.garments_of`, since bookings
  // that the first release saved have none.
  garments: Garments? = none,

  revisions: List<Revision> = [],  // oldest first
}

// A supervisor replaced whatever the booking had from this minute on.
pub data Revision { from: Minute, by: Text }

// From the first person's first step to the last one's last.
pub fn Booking.span(self) -> Span {
  claim every outing in @plan.outings {
    result.start <= outing.steps[0].span.start
      and outing.steps[outing.steps.size - 1].span.end <= result.end
  }

  Span {
    start: @plan.outings.map(outing => outing.span().start).min() else panic("it has a task"),
    end: @plan.outings.map(outing => outing.span().end).max() else panic("it has a task"),
  }
}

// Its minutes from this one on, or none if it has ended by then.
pub fn Booking.span_from(self, first: Minute) -> Span? {
  if first < @span().end { Span { start: first, end: @span().end } } else { none }
}

// The first minute of its newest plan.
pub fn Booking.planned_from(self) -> Minute { @revisions.last()?.from else @span().start }

// What finding a booking by its end relies on.
pub spec fn Booking.is_well_timed(self) -> Bool {
  @span() returns _
    and @span().end - @span().start <= longest_booking
    and every outing in @plan.outings { outing.is_in_order() }
}

pub fn Booking.outings_during(self, window: Span) -> List<Outing> {
  claim every outing: Outing, minute: Minute {
    if window.has(minute) and outing.is_out_at(minute) and @is_well_timed() {
      result.count_of(outing) == @plan.outings.count_of(outing)
    }
  }

  claim every outing in @plan.outings {
    if outing.steps[0].span.start < window.end and window.start < outing.last_step().span.end {
      result.has(outing)
    }
  }

  var found = List<Outing>()
  for next in @plan.outings {
    if next.span().overlaps(window) { found.push(next) }
  }

  found
}

pub fn Booking.members(self) -> List<Member> { @plan.outings.map(outing => outing.member()) }

pub type Stage = upcoming | under_way | ended

pub fn Booking.stage(self, now: Moment) -> Stage {
  // The routes and the rule that keeps a booking as it is both go by this function.
  claim every outing in @plan.outings {
    every step in outing.steps {
      if outing.is_in_order() and result is :upcoming { rounded_down(now) < step.span.start }
    }
  }

  claim every outing in @plan.outings {
    every step in outing.steps {
      if outing.is_in_order() and result is :ended { step.span.end <= rounded_down(now) }
    }
  }

  (span, minute) = (@span(), rounded_down(now))
  if minute < span.start { :upcoming } else if minute < span.end { :under_way } else { :ended }
}
