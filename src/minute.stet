// Everything is planned in whole minutes.

// Minutes since 1970 in UTC.
pub type Minute = Int

pub const minutes_per_day = 1_440
const micros_per_minute = 60_000_000

pub fn rounded_down(moment: Moment) -> Minute { moment.micros().floor_div(micros_per_minute) }
pub fn rounded_up(moment: Moment) -> Minute { moment.micros().ceil_div(micros_per_minute) }

expect rounded_down(Moment.from_ms(119_999)) == 1 and rounded_up(Moment.from_ms(60_001)) == 2
expect rounded_up(Moment.from_ms(60_000)) == 1

// The minutes from `start` up to, and not including, `end`.
pub data Span { start: Minute, end: Minute } where start < end

pub fn Span.minutes(self) -> Int { @end - @start }
pub fn Span.has(self, minute: Minute) -> Bool { @start <= minute < @end }
pub fn Span.overlaps(self, other: Span) -> Bool { @start < other.end and other.start < @end }

expect Span { start: 0, end: 2 }.overlaps(Span { start: 1, end: 3 })
expect not Span { start: 0, end: 2 }.overlaps(Span { start: 2, end: 3 })
