import time
import ./outing { Outing }
import ./resort_time { clock, full, march, march_at }
import ./timetable { Weekday, daily, listed }

// It keeps the margins that a new resort has: 3 hours to connect, 1 to check out and 24 to wait.
pub fn three_a_day() -> Schedule {
  services = [
    daily("C", "16:00", "16:45"), daily("A", "07:00", "07:45"), daily("B", "11:30", "12:15"),
  ]
  Schedule { listings: services.map(service => listed(service)) }
}

pub fn flying_home(day: Int, time: Str) -> Trip {
  Trip { flight: Flight { number: "EK653", day: march(day), time: clock(time) } }
}

pub fn confirmed_on(name: Str, day: Int, trip: Trip) -> Trip {
  Trip { ..trip, confirmed: timetable.find(three_a_day().listings, name, march(day)) }
}

fn monday() -> Moment { march_at(1, "14:00") }

fn suggested(trip: Trip, schedule: Schedule = three_a_day(), now: Moment = monday()) -> Text {
  plan(schedule, trip, now).suggestion.map(it => full(it.takeoff)) else "none"
}

fn deadlines(found: Plan) -> List<Text> {
  departure = found.departure else return []
  [departure.last_dive, departure.checkout, departure.seaplane.takeoff].map(full)
}

test "the buffer runs from the landing, and a minute short is too short" {
  expect suggested(flying_home(4, "19:45")) == "Thu 4 Mar 16:00"
  expect suggested(flying_home(4, "19:44")) == "Thu 4 Mar 11:30"
}

test "the last dive and the checkout count back from the takeoff" {
  found = plan(three_a_day(), flying_home(4, "18:00"), monday())
  expect deadlines(found) == ["Wed 3 Mar 11:30", "Thu 4 Mar 10:30", "Thu 4 Mar 11:30"]
  expect found.problems.is_empty()
}

test "an early flight, or a day of cancellations, needs a seaplane on an earlier day" {
  expect suggested(flying_home(4, "01:30")) == "Wed 3 Mar 16:00"
  stormy = Schedule { listings: [listed(daily("A", "07:00", "07:45"), [march(3), march(4)])] }
  expect suggested(flying_home(4, "18:00"), schedule: stormy) == "Tue 2 Mar 07:00"
}

test "seaplanes are looked for up to a week before the flight" {
  once = timetable.Service { ..daily("A", "07:00", "07:45"), last_day: march(2) }
  schedule = Schedule { listings: [listed(once)] }
  expect suggested(flying_home(9, "23:59"), schedule: schedule) == "Tue 2 Mar 07:00"
  expect suggested(flying_home(10, "00:00"), schedule: schedule) == "none"
}

test "a seaplane that has taken off isn't suggested" {
  expect suggested(flying_home(4, "18:00"), now: march_at(4, "11:29")) == "Thu 4 Mar 11:30"
  expect suggested(flying_home(4, "18:00"), now: march_at(4, "11:30")) == "none"
}

test "with no timetable there's no plan, even at the ends of the calendar" {
  day = time.Date.parse(each("0000-01-01", "2027-03-04", "9999-12-31")) else panic("a date")
  trip = Trip { flight: Flight { number: "EK653", day, time: clock("23:59") } }
  expect plan(Schedule {}, trip, monday()).problems == [:no_connection]
  expect (plan(three_a_day(), trip, monday()).suggestion is none) == (day.year == 0)
}

test "the wait runs from the latest dive, in whatever order they were logged, to the takeoff" {
  (early, just_in_time) = (march_at(2, "09:00"), march_at(3, "11:30"))
  var trip = Trip { ..flying_home(4, "18:00"), dive_ends: [just_in_time, early] }
  expect suggested(trip) == "Thu 4 Mar 11:30"

  trip.dive_ends.insert(each(0, 1, 2), just_in_time + 1m)
  expect suggested(trip) == "none"
  expect plan(three_a_day(), trip, monday()).problems == [:dived_too_late]
  expect wait_of(three_a_day(), trip, monday()).ends() == march_at(4, "11:31")
  expect first_after_wait(three_a_day(), trip, monday())?.seaplane.takeoff == march_at(4, "16:00")
}

test "moving the flight to the time that's named mends a late dive, and a minute less doesn't" {
  late = Trip { ..flying_home(4, "18:00"), dive_ends: [march_at(3, "16:01")] }
  expect first_after_wait(three_a_day(), late, monday())?.earliest_flight == march_at(5, "10:45")
  expect suggested(Trip { ..late, flight: flying_home(5, "10:45").flight }) == "Fri 5 Mar 07:00"
  expect suggested(Trip { ..late, flight: flying_home(5, "10:44").flight }) == "none"
}

test "deadlines follow the confirmed seaplane, though a later one is suggested" {
  var trip = confirmed_on("A", 4, flying_home(4, "22:00"))
  found = plan(three_a_day(), trip, monday())
  expect deadlines(found) == ["Wed 3 Mar 07:00", "Thu 4 Mar 06:00", "Thu 4 Mar 07:00"]

  trip.dive_ends.push(march_at(3, "10:00"))
  expect plan(three_a_day(), trip, monday()).problems == [:dived_too_late]
  expect suggested(trip) == "Thu 4 Mar 16:00"
}

test "a confirmed seaplane that's retimed takes its party with it" {
  var schedule = three_a_day()
  schedule.listings[2].service = daily("B", "09:00", "09:45")
  found = plan(schedule, confirmed_on("B", 4, flying_home(4, "22:00")), monday())
  expect deadlines(found) == ["Wed 3 Mar 09:00", "Thu 4 Mar 08:00", "Thu 4 Mar 09:00"]
}

test "a confirmed seaplane that's canceled or too late gives way to the latest that connects" {
  var schedule = three_a_day()
  too_late = plan(schedule, confirmed_on("C", 4, flying_home(4, "18:00")), monday())
  expect too_late.problems == [:misses_flight] and deadlines(too_late)[2] == "Thu 4 Mar 11:30"

  schedule.listings[2].canceled_on.push(march(4))
  canceled = plan(schedule, confirmed_on("B", 4, flying_home(4, "18:00")), monday())
  expect canceled.problems == [:seats_lost] and deadlines(canceled)[2] == "Thu 4 Mar 07:00"
}

test "a party that hasn't checked out is overdue, and then left behind" {
  trip = confirmed_on("B", 4, flying_home(4, "18:00"))
  expect plan(three_a_day(), trip, march_at(4, "10:30")).problems.is_empty()
  expect plan(three_a_day(), trip, march_at(4, "10:31")).problems == [:checkout_overdue]
  expect plan(three_a_day(), trip, march_at(4, "11:30")).problems == [:left_behind]

  grounded = Trip { ..trip, dive_ends: [march_at(3, "12:00")] }
  expect plan(three_a_day(), grounded, march_at(4, "10:31")).problems == [:dived_too_late]

  checked_out = Trip { ..trip, stage: :checked_out }
  expect plan(three_a_day(), checked_out, march_at(4, each("10:31", "11:30"))).problems.is_empty()
}

test "a party that has checked out has an hour from its seaplane's takeoff to be marked as left" {
  trip = Trip { ..confirmed_on("B", 4, flying_home(4, "18:00")), stage: :checked_out }
  an_hour_on = march_at(4, "12:30")
  expect plan(three_a_day(), trip, an_hour_on - 1m).problems.is_empty()
  expect plan(three_a_day(), trip, an_hour_on).problems == [:left_behind]
  expect plan(three_a_day(), Trip { ..trip, stage: :left }, an_hour_on).problems.is_empty()

  grounded = Trip { ..trip, dive_ends: [march_at(3, "12:00")] }
  expect plan(three_a_day(), grounded, an_hour_on).problems == [:dived_too_late]

  rushed = Trip { ..trip, flight: flying_home(4, "15:00").flight }
  expect plan(three_a_day(), rushed, an_hour_on).problems
    == [:no_connection, :misses_flight, :left_behind]

  var delayed = three_a_day()
  delayed.listings[2].service = daily("B", "11:31", "12:15")
  expect plan(delayed, trip, an_hour_on).problems.is_empty()
}

// ## Boats

fn on_tuesdays_boat(trip: Trip, ends: Str = "11:30") -> Trip {
  outing = Outing { boat_id: ends, leaves: march_at(2, "09:00"), ends: march_at(2, ends) }
  Trip { ..trip, boats: trip.boats + [outing] }
}

test "a boat counts as a dive from the minute that it leaves, and ends as it was planned" {
  trip = on_tuesdays_boat(flying_home(3, "18:00"), ends: "11:31")
  expect suggested(trip, now: march_at(2, "08:59")) == "Wed 3 Mar 11:30"
  expect wait_of(three_a_day(), trip, march_at(2, "08:59")).ends() is none

  now = march_at(2, each("09:00", "11:31", "23:00"))
  expect suggested(trip, now: now) == "none"
  expect plan(three_a_day(), trip, now).problems == [:dived_too_late]
  expect wait_of(three_a_day(), trip, now).ends() == march_at(3, "11:31")
  expect first_after_wait(three_a_day(), trip, now)?.seaplane.takeoff == march_at(3, "16:00")
}

test "the wait runs from the latest of the logged dives and the boats that are out" {
  var trip = on_tuesdays_boat(on_tuesdays_boat(flying_home(4, "18:00")), ends: "10:00")
  (logged, clear) = each(("11:29", "11:30"), ("11:31", "11:31"))
  trip.dive_ends.push(march_at(2, logged))
  expect wait_of(three_a_day(), trip, march_at(2, "12:00")).ends() == march_at(3, clear)
}

test "a boat counts for a party that has checked out, and for nothing once it has left" {
  (ashore, stage) = (confirmed_on("A", 3, flying_home(3, "18:00")), each(party.Stage.all))
  now = march_at(2, "09:00")
  found = plan(three_a_day(), Trip { ..on_tuesdays_boat(ashore), stage }, now)
  if stage is :left {
    expect found == plan(three_a_day(), Trip { ..ashore, stage }, now)
  } else {
    expect found.problems == [:dived_too_late]
  }
}

test "a party is booked too late until its boat leaves, if that ends after its last dive" {
  (trip, schedule) = (flying_home(3, "18:00"), three_a_day())
  now = each(monday(), march_at(2, "08:59"))
  expect plan(schedule, on_tuesdays_boat(trip), now) == plan(schedule, trip, now)

  late = on_tuesdays_boat(on_tuesdays_boat(trip), ends: "11:31")
  expect plan(schedule, late, now)
    == Plan { ..plan(schedule, trip, now), problems: [:booked_too_late] }
  expect plan(schedule, Trip { ..late, stage: :checked_out }, now).problems == [:booked_too_late]
  expect plan(schedule, Trip { ..late, stage: :left }, now).problems.is_empty()
}

test "a party with no seaplane is booked too late on any boat, however far off its flight is" {
  trip = on_tuesdays_boat(flying_home(30, "18:00"))
  expect plan(Schedule {}, trip, monday()).problems == [:no_connection, :booked_too_late]
  expect plan(Schedule {}, trip, march_at(2, "09:00")).problems == [:no_connection]
}

test "a late booking hides no other problem, and no other hides it" {
  trip = on_tuesdays_boat(confirmed_on("C", 1, flying_home(1, "22:00")))
  now = march_at(1, "15:30")
  expect plan(three_a_day(), trip, now).problems == [:checkout_overdue, :booked_too_late]
  grounded = Trip { ..trip, dive_ends: [march_at(1, "12:00")] }
  expect plan(three_a_day(), grounded, now).problems == [:dived_too_late, :booked_too_late]
}

// ## Against a slow model, which counts whole hours from the start of March

type Hour = Int where 0 <= it <= 20
type DayOfMarch = Int where 8 <= it <= 12
type HourOfMarch = Int where 150 <= it <= 310
data Line { takeoff: Hour, is_slow: Bool, skips: Weekday, canceled: DayOfMarch }

fn Line.landing(self) -> Int {
  @takeoff + if @is_slow { 3 } else { 1 }
}

fn on_the_hour(hour: Int) -> Text { "{hour.zero_pad(2)}:00" }
fn moment_of(hour: Int) -> Moment { march_at(1, "00:00") + 1h * hour }

fn listing_of(line: Line) -> timetable.Listing {
  var service = daily("A", on_the_hour(line.takeoff), on_the_hour(line.landing()))
  service.weekdays = Weekday.all.filter(weekday => weekday != line.skips)
  listed(service, [march(line.canceled)])
}

test "the suggestion is what trying every day of every service finds" (
  lines: List<Line>,
  flight_day: DayOfMarch,
  flight_hour: Hour,
  dives: List<HourOfMarch>,
  boat_leavings: List<HourOfMarch>,
  now: HourOfMarch,
) {
  var best: Int? = none
  for day in (flight_day - 7)..=flight_day {
    for line in lines {
      if day == line.canceled or Int(line.skips) == (day - 1) % 7 { continue }
      takeoff = (day - 1) * 24 + line.takeoff
      in_time = day * 24 + line.landing() + 3 <= flight_day * 24 + flight_hour
      is_past_boats = boat_leavings.all(leaves => leaves > now or leaves + 2 + 24 <= takeoff)
      if in_time and takeoff > now and is_past_boats and dives.all(ended => ended + 24 <= takeoff) {
        best = max(best else 0, takeoff)
      }
    }
  }

  var trip = flying_home(flight_day, on_the_hour(flight_hour))
  trip.dive_ends = dives.map(hour => moment_of(hour))
  trip.boats = boat_leavings.map(hour => Outing {
    boat_id: "{hour}",
    leaves: moment_of(hour),
    ends: moment_of(hour + 2),
  })

  found = plan(Schedule { listings: lines.map(listing_of) }, trip, moment_of(now))
  expect found.suggestion?.takeoff == best.map(moment_of)
}
