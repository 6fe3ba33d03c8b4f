// The questions that the front desk is asked before a party goes. Each gives the end of its wait.
import ./party { Stage, Trip }
import ./planner
import ./schedule { Schedule }

// Check out asks if the party has dived too late, and Mark as left while a wait is running. If
// either is due, it was asked, and the end that it gave isn't inside any dive's wait.
pub spec fn was_asked(
  schedule: Schedule,
  trip: Trip,
  stage: Stage,
  now: Moment,
  asked: Moment?,
) -> Bool {
  is_grounded = planner.plan(schedule, trip, now).problems.has(:dived_too_late)
  every ended: Moment {
    if planner.counts_as_dive(trip, ended, now)
        and (trip.stage is :staying and stage is :checked_out and is_grounded
          or trip.stage is not :left
            and stage is :left
            and now < ended + 1h * schedule.dive_wait.hours) {
      asked is some(it) and it >= ended + 1h * schedule.dive_wait.hours
    }
  }
}

// The end of the wait, if the front desk has to be asked before it moves the party to that stage.
pub fn due(schedule: Schedule, trip: Trip, stage: Stage, now: Moment) -> Moment? {
  claim every asked: Moment? {
    was_asked(schedule, trip, stage, now, asked)
      == if result is some(clear) { asked is some(it) and it >= clear } else { true }
  }

  wait = planner.wait_of(schedule, trip, now)
  clear = try wait.ends()
  is_due = match (trip.stage, stage) {
    (:staying, :checked_out) => planner.plan(schedule, trip, now).problems.has(:dived_too_late)
    (:staying | :checked_out, :left) => wait.is_running(now)
    else => false
  }

  if is_due { clear } else { none }
}
