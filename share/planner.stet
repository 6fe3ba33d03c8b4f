// Works backward from a party's flight to its seaplane, its checkout and its last dive. The page
// plans with this too, so that a countdown goes on through an outage and a form can show what a
// change would do.
import ./outing { Outing }
import ./party { Flight, Trip }
import ./resort_time
import ./schedule { Schedule }
import ./timetable { Seaplane, is_in_timetable }

// Seaplanes are looked for from this many days before the flight, which covers every weekday.
pub const days_to_search = 7

// The app can't know who boarded. So the front desk has this long after a takeoff to mark a party
// that has checked out as left.
const time_to_see_off = 60m

pub type Verdict = works | gone | lands_too_late | too_soon_after_dive

pub type Problem =
  | no_connection   // Nothing that has yet to take off leaves the full connection time.
  | seats_lost      // The confirmed seaplane no longer flies.
  | misses_flight   // The confirmed seaplane no longer leaves the full connection time.
  | dived_too_late  // The party would take off before its wait is over.
  | left_behind     // The confirmed seaplane has gone, and the party may still be here.
  | checkout_overdue
  | booked_too_late  // A boat that has yet to leave would end after the last dive.

// The seaplane that a party's deadlines count back from.
pub data Departure { seaplane: Seaplane, is_confirmed: Bool, last_dive: Moment, checkout: Moment }

// What a party may board: the seaplane that it counts down to, its flight, or the seaplane that it
// has seats on, whether or not that connects.
pub type Ride = departure | flight | seats(name: Text)

// Why a party has dived too late. That ride takes off before its wait ends.
pub data Grounding { ride: Ride, takeoff: Moment, wait_ends: Moment }

// `seats` is the confirmed seaplane as the timetable has it now, or none if that no longer flies.
pub data Plan {
  suggestion: Seaplane? = none,
  seats: Seaplane? = none,
  departure: Departure? = none,
  wait: Wait = Wait {},
  grounding: Grounding? = none,
  problems: List<Problem> = [],
}

pub fn Plan.seats_inside_wait(self) -> Seaplane? {
  if @seats is some(it) and @wait.covers(it.takeoff) { @seats } else { none }
}

// ## The brief's rules
// Only claims use these. They're written apart from the code, so that one slip can't change both.

pub spec fn leaves_full_buffer(schedule: Schedule, trip: Trip, seaplane: Seaplane) -> Bool {
  (trip.flight.departs() - seaplane.landing).seconds() >= schedule.transfer.connection_minutes * 60
}

// A dive that ended then is in the log, or the party is on the island and on a boat that's out and
// is planned to end then.
pub spec fn counts_as_dive(trip: Trip, ended: Moment, now: Moment) -> Bool {
  trip.dive_ends.has(ended)
    or trip.stage is not :left and any it in trip.boats { it.leaves <= now and it.ends == ended }
}

pub spec fn has_waited(schedule: Schedule, dive_ended: Moment, seaplane: Seaplane) -> Bool {
  (seaplane.takeoff - dive_ended).seconds() >= schedule.dive_wait.hours * 3600
}

pub spec fn has_waited_for_flight(schedule: Schedule, dive_ended: Moment, trip: Trip) -> Bool {
  (trip.flight.departs() - dive_ended).seconds() >= schedule.dive_wait.hours * 3600
}

spec fn is_past_every_wait(
  schedule: Schedule,
  trip: Trip,
  seaplane: Seaplane,
  now: Moment,
) -> Bool {
  every ended: Moment {
    if counts_as_dive(trip, ended, now) { has_waited(schedule, ended, seaplane) }
  }
}

pub spec fn is_safe(schedule: Schedule, trip: Trip, seaplane: Seaplane, now: Moment) -> Bool {
  leaves_full_buffer(schedule, trip, seaplane) and is_past_every_wait(schedule, trip, seaplane, now)
}

pub spec fn is_workable(schedule: Schedule, trip: Trip, seaplane: Seaplane, now: Moment) -> Bool {
  is_in_timetable(schedule.listings, seaplane)
    and seaplane.takeoff > now
    and is_safe(schedule, trip, seaplane, now)
}

// The plan has a seaplane, and a dive that ends then has had its full wait at that one's takeoff.
pub spec fn allows_dive(schedule: Schedule, plan: Plan, ends: Moment) -> Bool {
  plan.departure is some(it) and has_waited(schedule, ends, it.seaplane)
}

// It flies no more than a week before the day of the flight.
spec fn is_near_flight(trip: Trip, seaplane: Seaplane) -> Bool {
  trip.flight.day.day_number() - seaplane.day.day_number() <= 7
}

// The timetable still has the party's confirmed seaplane, and this is it, at whatever time.
spec fn has_seats_on(schedule: Schedule, trip: Trip, seaplane: Seaplane) -> Bool {
  is_in_timetable(schedule.listings, seaplane)
    and trip.confirmed is some(it)
    and it.service_id == seaplane.service_id
    and it.day == seaplane.day
}

// The wait after this dive runs past the party's flight, or past its confirmed seaplane's takeoff.
pub spec fn flies_too_soon_after(schedule: Schedule, trip: Trip, ended: Moment) -> Bool {
  not has_waited_for_flight(schedule, ended, trip) or any it: Seaplane {
    has_seats_on(schedule, trip, it) and not has_waited(schedule, ended, it)
  }
}

// The party could still make its flight by this seaplane, were it not for its dives.
spec fn is_in_reach(schedule: Schedule, trip: Trip, seaplane: Seaplane, now: Moment) -> Bool {
  is_in_timetable(schedule.listings, seaplane)
    and is_near_flight(trip, seaplane)
    and seaplane.takeoff > now
    and leaves_full_buffer(schedule, trip, seaplane)
}

// ## The wait after diving

// `began` is when the dive ended, or none for a party that hasn't dived, and so has no wait.
pub data Wait { began: Moment? = none, length: Duration = 0s }

pub fn Wait.after(schedule: Schedule, dive_ended: Moment?) -> Wait {
  Wait { began: dive_ended, length: schedule.wait() }
}

// A seaplane or a flight that takes off then is inside the wait.
pub fn Wait.covers(self, takeoff: Moment) -> Bool {
  @began is some(began) and takeoff - began < @length
}

pub fn Wait.ends(self) -> Moment? { @began.map(began => began + @length) }

pub fn Wait.is_running(self, now: Moment) -> Bool { @ends() is some(end) and now < end }

pub fn wait_of(schedule: Schedule, trip: Trip, now: Moment) -> Wait {
  claim (result.ends() is not none) == any ended: Moment { counts_as_dive(trip, ended, now) }
  claim every it: Seaplane {
    if result.ends() is some(clear) and is_in_timetable(schedule.listings, it) {
      (it.takeoff >= clear) == is_past_every_wait(schedule, trip, it, now)
    }
  }

  claim every it: Seaplane {
    result.covers(it.takeoff) == not is_past_every_wait(schedule, trip, it, now)
  }

  Wait.after(schedule, latest_dive(trip, now))
}

// When the wait begins. The app can't know when a boat's divers surfaced, so until the boat is
// logged, this goes by its planned end.
fn latest_dive(trip: Trip, now: Moment) -> Moment? {
  // For the prover, both.
  claim if result is some(latest) { counts_as_dive(trip, latest, now) }
  claim every ended: Moment {
    if counts_as_dive(trip, ended, now) { result is some(latest) and ended <= latest }
  }

  (trip.dive_ends + trip.boats_out(now).map(it => it.ends)).max()
}

// ## One seaplane

pub fn judge(schedule: Schedule, trip: Trip, seaplane: Seaplane, now: Moment) -> Verdict {
  claim (result is :works) == (seaplane.takeoff > now and is_safe(schedule, trip, seaplane, now))

  if seaplane.takeoff <= now { return :gone }
  if not connects(schedule, trip, seaplane) { return :lands_too_late }
  if wait_of(schedule, trip, now).covers(seaplane.takeoff) { :too_soon_after_dive } else { :works }
}

fn connects(schedule: Schedule, trip: Trip, seaplane: Seaplane) -> Bool {
  trip.flight.departs() - seaplane.landing >= schedule.connection()
}

// The latest that a dive may end, for a party that takes this seaplane.
pub fn last_dive_for(schedule: Schedule, seaplane: Seaplane) -> Moment {
  claim if is_in_timetable(schedule.listings, seaplane) {
    every ended: Moment { (ended <= result) == has_waited(schedule, ended, seaplane) }
  }

  seaplane.takeoff - schedule.wait()
}

// ## The plan

// Every seaplane that's considered for a trip, in the order of takeoff.
pub fn candidates(schedule: Schedule, trip: Trip) -> List<Seaplane> {
  // For the prover, both.
  claim every it in result {
    is_in_timetable(schedule.listings, it) and is_near_flight(trip, it)
  }

  claim every it: Seaplane {
    if is_in_timetable(schedule.listings, it)
        and is_near_flight(trip, it)
        and leaves_full_buffer(schedule, trip, it) {
      result.has(it)
    }
  }

  last = trip.flight.day
  timetable.flying(schedule.listings, resort_time.plus_days(last, -days_to_search), last)
}

pub fn plan(schedule: Schedule, trip: Trip, now: Moment) -> Plan {
  // The rules. The suggestion works.
  claim if result.suggestion is some(it) { is_workable(schedule, trip, it, now) }

  // Nothing in the timetable that works is later, and there's a suggestion if the week has any.
  claim every other: Seaplane {
    if is_workable(schedule, trip, other, now) {
      match result.suggestion {
        some(it) => other.takeoff <= it.takeoff
        none => not is_near_flight(trip, other)
      }
    }
  }

  // A dive that ends by the time shown is safe, and any later one isn't.
  claim if result.departure is some(it) {
    every ended: Moment {
      (ended <= it.last_dive) == has_waited(schedule, ended, it.seaplane)
    }
  }

  claim if result.departure is some(it) {
    it.seaplane.takeoff.micros() - it.checkout.micros()
      == schedule.transfer.checkout_minutes * 60_000_000
  }

  // The wait, the grounding and the seats that the screens go by are the party's own.
  claim result.wait == wait_of(schedule, trip, now)
  claim result.problems.has(:dived_too_late) == (result.grounding is not none)
  claim every it: Seaplane {
    if timetable.has_unique_ids(schedule.listings) {
      (result.seats_inside_wait() == it)
        == (has_seats_on(schedule, trip, it) and not is_past_every_wait(schedule, trip, it, now))
    }
  }

  // Second opinions on `problems_are_real`, which is the rule for the problems. Nobody misses a
  // flight or flies too soon after a dive without a problem being shown.
  claim if result.problems.is_empty() {
    result.departure is some(it)
      and is_in_timetable(schedule.listings, it.seaplane)
      and is_safe(schedule, trip, it.seaplane, now)
  }

  // Nor is anyone on the island booked on a boat that would have them fly too soon.
  claim if result.problems.is_empty() and trip.stage is not :left {
    every boat in trip.boats { allows_dive(schedule, result, boat.ends) }
  }

  // However they get to Malé, nobody flies home inside the wait without being told of it.
  claim every ended: Moment {
    if counts_as_dive(trip, ended, now) {
      has_waited_for_flight(schedule, ended, trip) or result.problems.has(:dived_too_late)
    }
  }

  choose(schedule, trip, candidates(schedule, trip), now)
}

fn choose(schedule: Schedule, trip: Trip, seaplanes: [Seaplane], now: Moment) -> Plan {
  // For the prover. The suggestion is one of these, and nothing later works.
  claim if result.suggestion is some(it) { seaplanes.has(it) }
  claim every other in seaplanes {
    if other.takeoff > now and is_safe(schedule, trip, other, now) {
      result.suggestion is some(it) and other.takeoff <= it.takeoff
    }
  }

  latest = seaplanes
    .filter(it => it.takeoff > now and connects(schedule, trip, it))
    .max_by(it => it.takeoff)

  // An earlier seaplane leaves even less of the wait, so only the latest needs to be tried.
  wait = wait_of(schedule, trip, now)
  suggestion = if latest is some(it) and not wait.covers(it.takeoff) { latest } else { none }

  seats = held_seaplane(schedule, trip)
  departure = if seats is some(it) and connects(schedule, trip, it) {
    some(departure_by(schedule, it, is_confirmed: true))
  } else {
    latest.map(it => departure_by(schedule, it, is_confirmed: false))
  }

  grounding = grounding_in(wait, trip.flight, seats, departure)
  problems = problems_of(trip, seats, departure, grounding is not none, now)
  Plan { suggestion, seats, departure, wait, grounding, problems }
}

fn held_seaplane(schedule: Schedule, trip: Trip) -> Seaplane? {
  confirmed = try trip.confirmed
  timetable.find(schedule.listings, confirmed.service_id, confirmed.day)
}

fn departure_by(schedule: Schedule, seaplane: Seaplane, is_confirmed: Bool) -> Departure {
  Departure {
    seaplane,
    is_confirmed,
    last_dive: last_dive_for(schedule, seaplane),
    checkout: seaplane.takeoff - schedule.checkout_lead(),
  }
}

fn grounding_in(wait: Wait, flight: Flight, seats: Seaplane?, departure: Departure?) -> Grounding? {
  wait_ends = try wait.ends()

  // A party with no seaplane may still get to its flight by boat.
  (ride, takeoff): (Ride, Moment) = match departure {
    some(it) => (:departure, it.seaplane.takeoff)
    none => (:flight, flight.departs())
  }

  if wait.covers(takeoff) { return Grounding { ride, takeoff, wait_ends } }
  held = try seats
  if not wait.covers(held.takeoff) { return none }
  Grounding { ride: :seats(held.name), takeoff: held.takeoff, wait_ends }
}

// The gravest comes first.
fn problems_of(
  trip: Trip,
  seats: Seaplane?,
  departure: Departure?,
  is_grounded: Bool,
  now: Moment,
) -> List<Problem> {
  var problems = List<Problem>()
  if is_grounded { problems.push(:dived_too_late) }
  if departure is none { problems.push(:no_connection) }
  if trip.confirmed is not none and departure?.is_confirmed != true {
    problems.push(if seats is none { :seats_lost } else { :misses_flight })
  }

  // Nobody is hurried toward a seaplane that they mustn't board.
  if not is_grounded and trip.stage is :staying and departure is some(it) {
    if it.seaplane.takeoff <= now {
      problems.push(:left_behind)
    } else if it.checkout < now {
      problems.push(:checkout_overdue)
    }
  }

  if not is_grounded and trip.stage is :checked_out and seats is some(held) {
    if now - held.takeoff >= time_to_see_off { problems.push(:left_behind) }
  }

  if not late_boats(trip, departure?.last_dive, now).is_empty() { problems.push(:booked_too_late) }
  problems
}

// The boats that have yet to leave and end after that last-dive time, or all that have yet to leave
// if there's no such time.
pub fn late_boats(trip: Trip, last_dive: Moment?, now: Moment) -> List<Outing> {
  if trip.stage is :left { return [] }
  trip.boats.filter(
    it => not it.is_out(now) and not (last_dive is some(limit) and it.ends <= limit)
  )
}

// ## After a late dive

// This goes by just the flight and the party's seats, and not by what's suggested.
pub fn is_late_dive(schedule: Schedule, trip: Trip, ended: Moment) -> Bool {
  // For the prover.
  claim if timetable.has_unique_ids(schedule.listings) {
    result == flies_too_soon_after(schedule, trip, ended)
  }

  seats = held_seaplane(schedule, trip)
  grounding_in(Wait.after(schedule, ended), trip.flight, seats, none) is not none
}

// The first seaplane that a party may take, and the earliest flight that it connects with.
pub data WayOut { seaplane: Seaplane, earliest_flight: Moment }

spec fn may_take(schedule: Schedule, trip: Trip, seaplane: Seaplane, now: Moment) -> Bool {
  is_in_timetable(schedule.listings, seaplane)
    and seaplane.takeoff > now
    and is_past_every_wait(schedule, trip, seaplane, now)
}

// For a party that has dived too late for its own flight.
pub fn first_after_wait(schedule: Schedule, trip: Trip, now: Moment) -> WayOut? {
  claim if result is some(way) { may_take(schedule, trip, way.seaplane, now) }

  // Any flight from the time that's named leaves the full buffer, and no earlier one does.
  claim if result is some(way) {
    every flight: Flight {
      (flight.departs() >= way.earliest_flight)
        == leaves_full_buffer(schedule, Trip { ..trip, flight }, way.seaplane)
    }
  }

  // None that they may take is earlier, and one is named if there's any in the next week.
  claim every other: Seaplane {
    if may_take(schedule, trip, other, now) and wait_of(schedule, trip, now).ends() is some(clear) {
      match result {
        some(way) => way.seaplane.takeoff <= other.takeoff
        none => other.takeoff - max(clear, now) > 7 * 24h
      }
    }
  }

  wait = wait_of(schedule, trip, now)
  first = resort_time.day_of(max(try wait.ends(), now))
  week = timetable.flying(schedule.listings, first, resort_time.plus_days(first, days_to_search))
  seaplane = try week.first_where(it => it.takeoff > now and not wait.covers(it.takeoff))
  WayOut { seaplane, earliest_flight: seaplane.landing + schedule.connection() }
}

// ## What a plan means
// No two services share an id in a schedule that comes from the server.

// Which seaplane the deadlines count back from.
pub proof fn deadlines_follow(schedule: Schedule, trip: Trip, now: Moment, seaplane: Seaplane) {
  require timetable.has_unique_ids(schedule.listings)

  spec departure = plan(schedule, trip, now).departure

  // It's the confirmed one for as long as that flies and connects.
  claim (departure is some(it) and it.is_confirmed and it.seaplane == seaplane)
    == (has_seats_on(schedule, trip, seaplane) and leaves_full_buffer(schedule, trip, seaplane))

  // Otherwise it's the latest in reach, and there's none only if none is.
  claim if departure is some(it) and not it.is_confirmed {
    is_in_reach(schedule, trip, it.seaplane, now)
  }

  claim if is_in_reach(schedule, trip, seaplane, now) {
    departure is some(it) and (it.is_confirmed or seaplane.takeoff <= it.seaplane.takeoff)
  }

  // So a party that has no seats counts down to the seaplane that it's offered.
  claim if plan(schedule, trip, now).suggestion == seaplane {
    departure is some(it) and (it.is_confirmed or it.seaplane == seaplane)
  }
}

// A plan has each problem when it's true, and at no other time.
pub proof fn problems_are_real(schedule: Schedule, trip: Trip, now: Moment) {
  require timetable.has_unique_ids(schedule.listings)

  spec found = plan(schedule, trip, now)
  spec is_awaited = trip.stage is :staying and not found.problems.has(:dived_too_late)

  claim found.problems.has(:no_connection) == (found.departure is none)
  claim found.problems.has(:seats_lost)
    == (trip.confirmed is not none and not any it: Seaplane { has_seats_on(schedule, trip, it) })

  claim found.problems.has(:misses_flight) == any it: Seaplane {
    has_seats_on(schedule, trip, it) and not leaves_full_buffer(schedule, trip, it)
  }

  claim found.problems.has(:dived_too_late) == any ended: Moment {
    counts_as_dive(trip, ended, now)
      and (flies_too_soon_after(schedule, trip, ended)
        or found.departure is some(it) and not has_waited(schedule, ended, it.seaplane))
  }

  spec is_unaccounted_for = trip.stage is :checked_out
    and not found.problems.has(:dived_too_late)
    and any it: Seaplane { has_seats_on(schedule, trip, it) and now - it.takeoff >= 60m }
  claim found.problems.has(:left_behind)
    == (is_unaccounted_for
      or is_awaited and found.departure is some(it) and it.seaplane.takeoff <= now)

  claim found.problems.has(:checkout_overdue)
    == (is_awaited and found.departure is some(it) and it.checkout < now < it.seaplane.takeoff)

  claim found.problems.has(:booked_too_late)
    == (trip.stage is not :left and any boat in trip.boats {
      now < boat.leaves and not allows_dive(schedule, found, boat.ends)
    })
}

// No boat or dive moves a deadline, and until a boat leaves, it doesn't change the suggestion or
// the wait.
pub proof fn a_booking_moves_nothing(schedule: Schedule, trip: Trip, now: Moment) {
  spec found = plan(schedule, trip, now)
  spec ashore = plan(schedule, Trip { ..trip, boats: [] }, now)

  claim found.departure == ashore.departure
  claim found.departure == plan(schedule, Trip { ..trip, dive_ends: [], boats: [] }, now).departure
  claim if trip.stage is :left or every boat in trip.boats { now < boat.leaves } {
    found.suggestion == ashore.suggestion and found.wait == ashore.wait
  }
}

// No party stays on the board with no problem an hour after its confirmed seaplane took off.
pub proof fn nobody_is_forgotten(schedule: Schedule, trip: Trip, now: Moment) {
  require trip.stage is not :left and trip.confirmed is not none

  claim if plan(schedule, trip, now).problems.is_empty() {
    any it: Seaplane { has_seats_on(schedule, trip, it) and now - it.takeoff < 1h }
  }
}

// Nobody is alarmed for nothing. If a party's own seaplane works, or any does while it has no
// seats, and its boats end in time for that seaplane, it has no problem until that seaplane's
// checkout has passed.
pub proof fn a_sound_plan_has_no_problem(
  schedule: Schedule,
  trip: Trip,
  now: Moment,
  seaplane: Seaplane,
) {
  require timetable.has_unique_ids(schedule.listings)
  require is_workable(schedule, trip, seaplane, now)
  require has_seats_on(schedule, trip, seaplane)
    or trip.confirmed is none and is_near_flight(trip, seaplane)
  require trip.stage is not :staying
    or (seaplane.takeoff - now).seconds() >= schedule.transfer.checkout_minutes * 60
  require every boat in trip.boats { has_waited(schedule, boat.ends, seaplane) }

  claim plan(schedule, trip, now).problems.is_empty()
}
