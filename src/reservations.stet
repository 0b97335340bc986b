// Gives the planner the stored bookings that a new booking or a revision has to fit around.
import ./floor { Floor }
import ./ledger { Ledger }
import ./minute { Span }
import ./refusals { clock_set_back }
import ./state { State }

// What the stored bookings have reserved, apart from the one whose id is `except`.
pub fn ledger_for(state: State, window: Span, except: Str?) -> Ledger {
  var ledger = Ledger(Floor(state.plant), window)
  for outing in state.outings_during(window, except) {
    if not ledger.can_reserve(outing) { fail clock_set_back() }
    ledger.reserve(outing)
  }

  ledger
}
