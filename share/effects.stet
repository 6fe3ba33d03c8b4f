// What a change does to a party's plan. The server saves this in the party's history, and a form
// shows it before the change is made.
import ./party { Trip }
import ./planner { Departure, Plan, Problem }
import ./schedule { Schedule }
import ./timetable

pub data Effect {
  // These are none while there's no seaplane.
  before: Departure?,
  after: Departure?,
  new_problems: List<Problem>,
  setbacks: List<Setback> = [],
}

// How things get worse for a party whose plan was already broken, or that has already left.
pub type Setback = grounded_longer(until: Moment) | no_other_seaplane | left_inside_wait

// The change gives the plan a problem that it didn't have, brings a deadline forward, or makes a
// broken plan harder to mend.
pub spec fn hurts(before: Plan?, after: Plan) -> Bool {
  (any problem in after.problems { not (before is some(was) and was.problems.has(problem)) })
    or (before?.departure is some(was)
      and after.departure is some(moved)
      and (moved.last_dive < was.last_dive or moved.checkout < was.checkout))
    or (after.problems.has(:dived_too_late)
      and before?.wait.ends() is some(old_end)
      and after.wait.ends() is some(end)
      and end > old_end)
    or (not after.problems.is_empty()
      and before?.suggestion is not none
      and after.suggestion is none)
}

// `before` is none for a party that's being added.
pub fn between(before: Plan?, after: Plan) -> Effect {
  // The rules.
  claim result.is_warning() == hurts(before, after)
  claim result.before == before?.departure and result.after == after.departure

  // Second opinions on `hurts`. No plan breaks without a warning, and nobody is warned of nothing.
  claim if before?.problems.is_empty() != false and not after.problems.is_empty() {
    result.is_warning()
  }

  claim if before == after { not result.is_warning() }

  new_problems = after.problems.filter(problem => before?.problems.has(problem) != true)
  setbacks = before.map(was => setbacks_between(was, after)) else []
  Effect { before: before?.departure, after: after.departure, new_problems, setbacks }
}

fn setbacks_between(before: Plan, after: Plan) -> List<Setback> {
  lasting = after.problems.filter(problem => before.problems.has(problem))
  var setbacks = List<Setback>()
  if before.wait.ends() is some(was) and after.wait.ends() is some(clear) {
    if lasting.has(:dived_too_late) and clear > was { setbacks.push(:grounded_longer(clear)) }
  }

  if not lasting.is_empty() and before.suggestion is not none and after.suggestion is none {
    setbacks.push(:no_other_seaplane)
  }

  setbacks
}

// The change logs a dive that ended later than any other of the party's, and that has it flying
// inside its wait.
pub spec fn adds_late_dive(schedule: Schedule, before: Trip, after: Trip) -> Bool {
  any ended in after.dive_ends {
    (every other in before.dive_ends { other < ended })
      and planner.flies_too_soon_after(schedule, after, ended)
  }
}

pub fn has_new_late_dive(schedule: Schedule, before: Trip, after: Trip) -> Bool {
  // For the prover.
  claim if timetable.has_unique_ids(schedule.listings) {
    result == adds_late_dive(schedule, before, after)
  }

  latest = after.dive_ends.max() else return false
  before.dive_ends.all(other => other < latest) and planner.is_late_dive(schedule, after, latest)
}

// A late dive leaves the plan as it was if the party is on a boat that's out and ends later. That
// boat may yet be canceled, so the dive is a warning all the same.
pub fn on_island(before: Plan?, after: Plan, has_late_dive: Bool) -> Effect {
  // For the prover.
  claim result.is_warning()
    == (hurts(before, after) or has_late_dive and after.wait.ends() is not none)

  var effect = between(before, after)
  if has_late_dive and not effect.is_warning() and after.wait.ends() is some(clear) {
    effect.setbacks.push(:grounded_longer(clear))
  }

  effect
}

// Nothing moves the deadlines of a party that has left, and only a late dive warns about it.
pub fn after_leaving(left_with: Departure?, has_late_dive: Bool) -> Effect {
  // For the prover.
  claim result.is_warning() == has_late_dive and result.outlasts_leaving() == has_late_dive

  setbacks: List<Setback> = if has_late_dive { [:left_inside_wait] } else { [] }
  Effect { before: left_with, after: left_with, new_problems: [], setbacks }
}

// Any other warning ends when its party leaves.
pub fn Effect.outlasts_leaving(self) -> Bool { @setbacks.has(:left_inside_wait) }

pub fn Effect.is_warning(self) -> Bool {
  if not @new_problems.is_empty() or not @setbacks.is_empty() { return true }
  (some(was), some(moved)) = (@before, @after) else return false
  moved.last_dive < was.last_dive or moved.checkout < was.checkout
}

pub fn Effect.is_nothing(self) -> Bool {
  @new_problems.is_empty() and @setbacks.is_empty() and have_same_deadlines(@before, @after)
}

pub fn have_same_deadlines(one: Departure?, other: Departure?) -> Bool {
  one?.last_dive == other?.last_dive and one?.checkout == other?.checkout
}

// ## Second opinions on `hurts`

// However broken its plan already was, a party's way home doesn't get worse without a warning.
pub proof fn a_setback_is_a_warning(
  old_schedule: Schedule,
  old_trip: Trip,
  schedule: Schedule,
  trip: Trip,
  now: Moment,
) {
  spec before = planner.plan(old_schedule, old_trip, now)
  spec after = planner.plan(schedule, trip, now)
  spec is_warned = between(before, after).is_warning()

  // It can't fly as planned, and has to wait longer than it did.
  claim if planner.wait_of(old_schedule, old_trip, now).ends() is some(was)
      and planner.wait_of(schedule, trip, now).ends() is some(clear) {
    if clear > was and after.problems.has(:dived_too_late) { is_warned }
  }

  // It needs another seaplane, and the last that would have worked no longer does.
  claim if before.suggestion is not none and after.suggestion is none {
    after.problems.is_empty() or is_warned
  }
}

// However many problems a party already has, no change makes one of its boats too late without a
// warning.
pub proof fn a_late_booking_is_a_warning(
  old_schedule: Schedule,
  old_trip: Trip,
  schedule: Schedule,
  trip: Trip,
  now: Moment,
  boat_ends: Moment,
) {
  spec before = planner.plan(old_schedule, old_trip, now)
  spec after = planner.plan(schedule, trip, now)

  claim if planner.allows_dive(old_schedule, before, boat_ends) {
    planner.allows_dive(schedule, after, boat_ends) or between(before, after).is_warning()
  }
}
