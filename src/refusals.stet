// What a supervisor is told when a booking or a revision is well formed, but can't be planned.
import error
import ./effort { TooHard }
import ./planner { Unplannable }

// Turns the planner's failures into what a supervisor is told.
pub fn or_refuse<T>(planning: fn() -> T fails Unplannable | TooHard) -> T {
  planning() catch e {
    match e {
      Unplannable(failure) => fail refusal(failure)
      TooHard(_) => fail error.conflict(
        "this is too hard to plan at once, so split the work into smaller requests",
        code: "too_hard_to_plan",
      )
    }
  }
}

fn refusal(failure: Unplannable) -> error.Error {
  message: error.Sentence = match failure.reason {
    :team_too_large => "has more people than its room may hold"
    :no_route_for_cart => "is in a room that a cart can't get into and out of"
    :no_time => "doesn't fit in the time allowed, around what's already booked"
  }

  error.with_field(error.conflict(message, code: "{failure.reason}"), "tasks[{failure.task}]")
}

// A layout has to fit every booking that hasn't ended. So if one is in the way and doesn't fit, it
// had ended when the layout was saved, and the clock has gone back since.
pub fn clock_set_back() -> error.Error {
  error.conflict(
    "the server's clock seems to have been set back, so try a later `from`",
    code: "clock_set_back",
  )
}
