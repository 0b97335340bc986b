import ./minute { Minute, Span }

// A count for each key, such as a room's name, at each minute of a window.
pub type Tally { pub readonly window: Span, rows: Map<Text, List<Int>> }
  claim every _, row in @rows { row.size == @window.end - @window.start }

pub fn Tally.new(window: Span) -> Tally {
  claim result.window == window
  claim every key: Text, minute: Minute { result.at(key, minute) == 0 }

  Tally { window, rows: Map() }
}

pub spec fn Tally.at(self, key: Str, minute: Minute) -> Int {
  if @window.has(minute) and @rows.get(key) is some(row) { row[minute - @window.start] } else { 0 }
}

// Adds 1 to the key's count at each minute of the span that's in the window.
pub fn Tally.add(edit self, key: Str, span: Span) {
  claim @window == old @window
  claim every other: Text, minute: Minute {
    if @window.has(minute) {
      @at(other, minute)
        == (old self).at(other, minute) + if other == key and span.has(minute) { 1 } else { 0 }
    }
  }

  if not span.overlaps(@window) { return }
  (first, size) = (@window.start, @window.minutes())
  edit row = @rows.get_or_insert_by(key, () => List.filled(size, 0))
  increment(edit row, max(span.start - first, 0), min(span.end - first, size))
}

fn increment(edit counts: List<Int>, from: Int, to: Int) {
  claim counts.size == old counts.size
  claim every i in 0..counts.size {
    counts[i] == (old counts)[i] + if from <= i < to { 1 } else { 0 }
  }

  for i in from..to { counts[i] += 1 }
}

pub fn Tally.stays_within(self, key: Str, limit: Size) -> Bool {
  claim if result {
    every minute: Minute { @at(key, minute) <= limit }
  }

  row = @rows.get(key) else return true
  row.all(count => count <= limit)
}

pub fn Tally.never_repeats(self) -> Bool {
  claim if result {
    every key: Text, minute: Minute { @at(key, minute) <= 1 }
  }

  @rows.all((_, row) => row.all(count => count <= 1))
}

// Returns whether there's no minute at which both tallies count something under this key.
pub fn Tally.never_meets(self, other: Tally, key: Str) -> Bool {
  require @window == other.window
  claim if result {
    every minute: Minute { @at(key, minute) == 0 or other.at(key, minute) == 0 }
  }

  ours = @rows.get(key) else return true
  theirs = other.rows.get(key) else return true
  every i in 0..ours.size { ours[i] == 0 or theirs[i] == 0 }
}
