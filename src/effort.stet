// Limits the work that planning may take. It's counted and not timed, so that a request gets the
// same answer however busy the server is, and the same as its preview.

// A unit is about one look at a room or a link for one minute of one person's route.
pub type Effort { units_left: Int }

pub data TooHard {}

// README.md gives these limits. Together they have to leave time to plan a request twice.
pub fn Effort.for_plan() -> Effort { Effort { units_left: 8_000_000_000 } }
pub fn Effort.for_suggestion() -> Effort { Effort { units_left: 1_500_000_000 } }

pub fn Effort.of(units: Int) -> Effort { Effort { units_left: units } }

// This never stops the work, so a caller that mustn't give up just doesn't `check`.
pub fn Effort.spend(edit self, units: Int) { @units_left -= units }

pub fn Effort.check(self) {
  if @units_left < 0 { fail TooHard {} }
}
