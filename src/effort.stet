// Limits the work that planning may take. It's counted and not timed, so that a request gets the
// same answer however busy the server is, and the same as its preview.
//
// A unit is about one look at a room or a link for one minute of one person's route. The weights
// below say roughly how long other work takes beside that. Changing one changes which requests are
// too hard.

// Reserving an outing looks up each step's place by name, and marks each minute in the ledger.
// These cover releasing it too.
const units_per_reserved_step = 200
const units_per_reserved_minute = 4

// A search first sets up its tables, and picks the links that it may take from all of the layout's.
const units_per_search = 2_000
const units_per_link_of_layout = 30

// For each minute, a search adds a row of costs, fills in and reads each room's, and tries each
// link.
const units_per_row = 20
const units_per_room = 2
const units_per_link = 1

// It asks the ledger about a link that would help, for each minute that the link takes.
const units_per_question = 12
const units_per_minute_asked = 2

pub type Effort { limit: Int?, pub readonly spent: Int = 0 }

pub data TooHard {}

// README.md gives these limits. Together they have to leave time to plan a request twice.
pub fn Effort.for_plan() -> Effort { Effort.of(8_000_000_000) }

// For looking for something better than a plan that's already been found.
pub fn Effort.for_improving() -> Effort { Effort.of(1_500_000_000) }

pub fn Effort.of(limit: Int) -> Effort { Effort { limit } }
pub fn Effort.unlimited() -> Effort { Effort { limit: none } }

// Counting never stops the work. Only this does.
pub fn Effort.check(self) {
  if @limit is some(limit) and @spent > limit { fail TooHard {} }
}

pub fn Effort.count_reserving(edit self, steps: Int, minutes: Int) {
  @spent += units_per_reserved_step * steps + units_per_reserved_minute * minutes
}

pub fn Effort.count_new_search(edit self, links_of_layout: Int) {
  @spent += units_per_search + units_per_link_of_layout * links_of_layout
}

pub fn Effort.count_row(edit self, rooms: Int, links: Int) {
  @spent += units_per_row + units_per_room * rooms + units_per_link * links
}

pub fn Effort.count_question(edit self, minutes: Int) {
  @spent += units_per_question + units_per_minute_asked * minutes
}

// Counts work that was done under a limit of its own.
pub fn Effort.include(edit self, other: Effort) { @spent += other.spent }
