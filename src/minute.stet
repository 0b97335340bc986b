// Everything is planned in whole minutes.

// Minutes since 1970 in UTC.
pub type Minute = Int

// The minutes from `start` up to, and not including, `end`.
pub data Span { start: Minute, end: Minute } where start < end

pub fn Span.minutes(self) -> Int { @end - @start }
pub fn Span.has(self, minute: Minute) -> Bool { @start <= minute < @end }
pub fn Span.overlaps(self, other: Span) -> Bool { @start < other.end and other.start < @end }

expect Span { start: 0, end: 2 }.overlaps(Span { start: 1, end: 3 })
expect not Span { start: 0, end: 2 }.overlaps(Span { start: 2, end: 3 })
