// What a change does to a party's plan. The server saves this in the party's history, and a form
// shows it before the change is made.
import ./planner { Departure, Plan, Problem }

// `before` and `after` are none while there's no seaplane.
pub data Effect { before: Departure?, after: Departure?, new_problems: List<Problem> }

// The change gives the plan a problem that it didn't have, or brings a deadline forward.
pub spec fn hurts(before: Plan?, after: Plan) -> Bool {
  (any problem in after.problems { not (before is some(was) and was.problems.has(problem)) })
    or (before?.departure is some(was)
      and after.departure is some(moved)
      and (moved.last_dive < was.last_dive or moved.checkout < was.checkout))
}

// `before` is none for a party that's being added.
pub fn between(before: Plan?, after: Plan) -> Effect {
  claim result.is_warning() == hurts(before, after)
  claim result.before == before?.departure and result.after == after.departure

  // Nobody's last dive or checkout comes forward, and no plan breaks, without a warning.
  claim if before?.departure is some(was) and after.departure is some(moved) {
    if moved.last_dive < was.last_dive or moved.checkout < was.checkout { result.is_warning() }
  }

  claim if before?.problems.is_empty() != false and not after.problems.is_empty() {
    result.is_warning()
  }

  // Nor is anyone warned of nothing.
  claim if before == after { not result.is_warning() }

  new_problems = after.problems.filter(problem => before?.problems.has(problem) != true)
  Effect { before: before?.departure, after: after.departure, new_problems }
}

pub fn Effect.is_warning(self) -> Bool {
  if not @new_problems.is_empty() { return true }
  (some(was), some(moved)) = (@before, @after) else return false
  moved.last_dive < was.last_dive or moved.checkout < was.checkout
}

pub fn Effect.is_nothing(self) -> Bool {
  @new_problems.is_empty() and have_same_deadlines(@before, @after)
}

pub fn have_same_deadlines(one: Departure?, other: Departure?) -> Bool {
  one?.last_dive == other?.last_dive and one?.checkout == other?.checkout
}
