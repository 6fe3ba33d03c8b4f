// The seaplanes from the resort to Malé. A *service* is a line of the timetable, such as the 09:30
// on weekdays, and a *seaplane* is that service on one day.
import time { Date }
import ./resort_time { ClockTime }

pub table Weekday | number: Int | title: Str {
  monday          | 1           | "Mon"
  tuesday         | 2           | "Tue"
  wednesday       | 3           | "Wed"
  thursday        | 4           | "Thu"
  friday          | 5           | "Fri"
  saturday        | 6           | "Sat"
  sunday          | 7           | "Sun"
}

pub type ServiceName = Text
  where not it.is_blank() and it.char_count() <= 30, "Enter a name of up to 30 characters."

pub type Weekdays = List<Weekday> where 1 <= it.size <= 7, "Choose at least one day."

// Seaplanes fly by daylight, so none lands on the day after it took off.
pub data Service {
  name: ServiceName,
  takeoff: ClockTime,
  landing: ClockTime,
  weekdays: Weekdays,
  first_day: Date? = none,
  last_day: Date? = none,
}
  where takeoff < landing, "It has to land after it takes off, on the same day.",
    is_in_order(first_day, last_day), "Its last day can't be before its first."

// A service as the timetable lists it. `revision` goes up with each change.
pub data Listing { key id: Text, revision: Int, service: Service, canceled_on: List<Date> = [] }

pub data Seaplane { service_id: Text, name: Text, day: Date, takeoff: Moment, landing: Moment }

// ## What the timetable means
// Only claims use these. They're written apart from the code, so that one slip can't change both.

// The service flies this seaplane, at just these times, and it isn't canceled.
pub spec fn is_flown_by(service: Service, canceled_on: [Date], seaplane: Seaplane) -> Bool {
  day = seaplane.day
  seaplane.name == service.name
    and seaplane.takeoff == resort_time.at(day, service.takeoff)
    and seaplane.landing == resort_time.at(day, service.landing)
    and (any weekday in service.weekdays { Int(weekday) + 1 == day.weekday() })
    and (if service.first_day is some(first) { first.day_number() <= day.day_number() })
    and (if service.last_day is some(last) { day.day_number() <= last.day_number() })
    and not canceled_on.has(day)
}

pub spec fn is_in_timetable(listings: [Listing], seaplane: Seaplane) -> Bool {
  any listing in listings {
    listing.id == seaplane.service_id
      and is_flown_by(listing.service, listing.canceled_on, seaplane)
  }
}

pub spec fn has_unique_ids(listings: [Listing]) -> Bool {
  every i, one in listings {
    every j, other in listings { i == j or one.id != other.id }
  }
}

// ## Finding seaplanes

pub fn is_in_order(first: Date?, last: Date?) -> Bool {
  if first is some(earlier) and last is some(later) { earlier <= later } else { true }
}

pub fn Service.is_scheduled_on(self, day: Date) -> Bool {
  @weekdays.any(weekday => weekday.number == day.weekday())
    and is_in_order(@first_day, day)
    and is_in_order(day, @last_day)
}

pub fn Listing.seaplane_on(self, day: Date) -> Seaplane {
  Seaplane {
    service_id: @id,
    name: @service.name,
    day,
    takeoff: resort_time.at(day, @service.takeoff),
    landing: resort_time.at(day, @service.landing),
  }
}

pub fn Listing.flies_on(self, day: Date) -> Bool {
  claim result == is_flown_by(@service, @canceled_on, @seaplane_on(day))

  // Second opinion on `is_flown_by`.
  claim if @canceled_on.has(day) { not result }

  @service.is_scheduled_on(day) and not @canceled_on.has(day)
}

// The seaplanes that fly from `first` through `last`, in the order that they take off.
pub fn flying(listings: [Listing], first: Date, last: Date) -> List<Seaplane> {
  claim every it: Seaplane {
    result.has(it)
      == (is_in_timetable(listings, it)
        and first.day_number() <= it.day.day_number() <= last.day_number())
  }

  claim every i in 1..result.size { result[i - 1].takeoff <= result[i].takeoff }

  var seaplanes = List<Seaplane>()
  for days_done, day in first.through(last) {
    invariant every it: Seaplane {
      seaplanes.has(it)
        == (is_in_timetable(listings, it)
          and 0 <= it.day.day_number() - first.day_number() < days_done)
    }

    add_flying_on(edit seaplanes, listings, day)
  }

  seaplanes.sorted_by(seaplane => seaplane.takeoff)
}

fn add_flying_on(edit seaplanes: List<Seaplane>, listings: [Listing], day: Date) {
  // For the prover.
  claim every it: Seaplane {
    seaplanes.has(it)
      == ((old seaplanes).has(it) or is_in_timetable(listings, it) and it.day == day)
  }

  for listing in listings {
    if listing.flies_on(day) { seaplanes.push(listing.seaplane_on(day)) }
  }
}

// The seaplane as the timetable has it now, which may be at another time, or none if it no longer
// flies.
pub fn find(listings: [Listing], service_id: Str, day: Date) -> Seaplane? {
  claim if result is some(it) {
    it.service_id == service_id and it.day == day and is_in_timetable(listings, it)
  }

  claim every it: Seaplane {
    if it.service_id == service_id and it.day == day and is_in_timetable(listings, it) {
      result == it or not has_unique_ids(listings)
    }
  }

  listing = try listings.first_where(it => it.id == service_id)
  if listing.flies_on(day) { listing.seaplane_on(day) } else { none }
}
