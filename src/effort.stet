// Limits the work that planning may take. It's counted and not timed, so that a request gets the
// same answer however busy the server is, and the same as its preview.

// A unit is about one look at a room or a link for one minute of one person's route.
pub type Effort { limit: Int, pub readonly spent: Int = 0 }

pub data TooHard {}

// README.md gives these limits. Together they have to leave time to plan a request twice.
pub fn Effort.for_plan() -> Effort { Effort.of(8_000_000_000) }

// For looking for something better than a plan that's already been found.
pub fn Effort.for_improving() -> Effort { Effort.of(1_500_000_000) }

pub fn Effort.of(limit: Int) -> Effort { Effort { limit } }

// This never stops the work, so a caller that mustn't give up just doesn't `check`.
pub fn Effort.spend(edit self, units: Int) { @spent += units }

pub fn Effort.check(self) {
  if @spent > @limit { fail TooHard {} }
}
