// Everything is planned in whole minutes.
import time

// Minutes since 1970 in UTC.
pub type Minute = Int

pub const minutes_per_day = 1_440
const micros_per_minute = 60_000_000

pub fn rounded_down(moment: Moment) -> Minute {
  // The claims about the store say "now" by this function.
  claim result * 60_000_000 <= moment.micros() < (result + 1) * 60_000_000

  moment.micros().floor_div(micros_per_minute)
}

pub fn rounded_up(moment: Moment) -> Minute { moment.micros().ceil_div(micros_per_minute) }

expect rounded_down(Moment.from_ms(119_999)) == 1 and rounded_up(Moment.from_ms(60_001)) == 2
expect rounded_up(Moment.from_ms(60_000)) == 1

// The minutes from `start` up to, and not including, `end`.
pub data Span { start: Minute, end: Minute } where start < end

pub fn Span.minutes(self) -> Int { @end - @start }
pub fn Span.has(self, minute: Minute) -> Bool { @start <= minute < @end }
pub fn Span.overlaps(self, other: Span) -> Bool { @start < other.end and other.start < @end }

expect Span { start: 0, end: 2 }.overlaps(Span { start: 1, end: 3 })
expect not Span { start: 0, end: 2 }.overlaps(Span { start: 2, end: 3 })

// Costa Rica is six hours behind UTC all year.
const plant_offset = -360

// A minute as the plant's clocks show it, such as 2027-03-01T08:30:00-06:00.
pub data LocalTime { minute: Minute }

pub LocalTime is Shown, FromText {
  fn text(self) -> Text {
    time.Timestamp.of(Moment.from_seconds(@minute * 60)).format_with_offset(plant_offset)
  }

  fn read(text: Str) -> LocalTime? { LocalTime { minute: rounded_down(try time.parse(text)) } }
}

expect "{LocalTime { minute: 90 }}" == "1969-12-31T19:30:00-06:00"

// The plant's day, from midnight to midnight.
pub fn day_of(date: time.Date) -> Span {
  start = date.day_number() * minutes_per_day - plant_offset
  Span { start, end: start + minutes_per_day }
}

pub fn date_of(minute: Minute) -> time.Date {
  time.date(Moment.from_seconds((minute + plant_offset) * 60))
}

test "the plant's day begins at 06:00 UTC" {
  expect "{date_of(359)}" == "1969-12-31" and "{date_of(360)}" == "1970-01-01"
  expect day_of(date_of(each(360, 1_799))) == Span { start: 360, end: 1_800 }
}
