import ./plant { Grade, cleaner_of }

// How clean a room a trip may enter. A detour is a way through a cleaner room than the trip needs,
// which rule 14 of NOTES.md nearly always forbids.
pub type Leeway = no_detour | up_to(Grade) | anywhere

// The cleanest grade that a trip may enter, if it needs this one.
pub fn Leeway.cleanest(self, needed: Grade) -> Grade {
  match self {
    :no_detour => needed
    :up_to(grade) => cleaner_of(needed, grade)
    :anywhere => :iso5
  }
}

// Each leeway that allows less than this one, beginning with the strictest.
pub fn Leeway.stricter(self) -> List<Leeway> {
  limit = @cleanest(needed: :unclassified)
  Grade.all.filter(grade => limit.is_cleaner_than(grade)).map(grade => {
    if grade is :unclassified { Leeway.no_detour } else { Leeway.up_to(grade) }
  })
}

expect Leeway.up_to(:iso7).cleanest(needed: :iso8) == :iso7
expect Leeway.up_to(:iso8).cleanest(needed: :iso7) == :iso7
expect Leeway.up_to(:iso7).stricter() == [:no_detour, :up_to(:iso8)]
expect Leeway.no_detour.stricter().is_empty()
