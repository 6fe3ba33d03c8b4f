// The dive boats, and who may be put on one. The server refuses a booking by this, and the form
// shows the same words beforehand.
import time { Date }
import ./outing { Outing }
import ./party { DiveSite, Trip }
import ./planner
import ./resort_time { ClockTime, full }
import ./schedule { Schedule }

pub type Aboard = List<Text>
  where not it.is_empty(), "Choose who is on the boat.",
    Set.of(it).size == it.size, "Choose each party once."

// `end_time` is when its last dive should end.
pub data Booking {
  day: Date,
  leaving_time: ClockTime,
  end_time: ClockTime,
  site: DiveSite = "",
  party_ids: Aboard,
} where leaving_time < end_time, "Its last dive has to end after it leaves, on the same day."

// `revision` goes up with each change.
pub data Boat { key id: Text, revision: Int, booking: Booking }

pub fn Booking.leaves(self) -> Moment { resort_time.at(@day, @leaving_time) }
pub fn Booking.ends(self) -> Moment { resort_time.at(@day, @end_time) }

pub fn Booking.outing(self, boat_id: Str) -> Outing {
  // It leaves and ends at the times that were entered, by the resort's clock.
  claim resort_time.day_of(result.leaves) == @day and resort_time.day_of(result.ends) == @day
  claim resort_time.clock_of(result.leaves) == @leaving_time
  claim resort_time.clock_of(result.ends) == @end_time
  claim result.leaves == @leaves() and result.ends == @ends()

  Outing { boat_id, leaves: @leaves(), ends: @ends(), site: @site }
}

// The parties that an edit is checked for: those that it adds, or all if it makes the end later.
pub fn Booking.parties_to_check(self, was: Booking) -> List<Text> {
  claim every id: Text {
    result.has(id) == (@party_ids.has(id) and (not was.party_ids.has(id) or was.ends() < @ends()))
  }

  if @ends() > was.ends() { @party_ids } else { @party_ids.filter(id => not was.party_ids.has(id)) }
}

// The party is staying, and has a last-dive time that's no earlier than this end.
pub spec fn may_join(schedule: Schedule, trip: Trip, ends: Moment, now: Moment) -> Bool {
  trip.stage is :staying and planner.allows_dive(schedule, planner.plan(schedule, trip, now), ends)
}

// Why the party can't be put on a boat that ends then, in words that follow its name.
pub fn obstacle(schedule: Schedule, trip: Trip, ends: Moment, now: Moment) -> Text? {
  claim (result is none) == may_join(schedule, trip, ends, now)

  if trip.stage is :left { return "has left" }
  if trip.stage is :checked_out { return "has checked out" }
  departure = planner.plan(schedule, trip, now).departure
    else return "has no seaplane, and so no last-dive time"
  if ends <= departure.last_dive { return none }
  "has to end their last dive by {full(departure.last_dive)}"
}
