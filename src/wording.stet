// What the history says of a change. Each of these follows a person's name, and is none only if
// nothing has changed.
import ../share/party { Flight, Trip }
import ../share/resort_time { day_text, full, span }
import ../share/schedule { Schedule }
import ../share/timetable { Listing }
import ./state { State }

pub fn trip_change(before: Trip?, after: Trip, old_db: State, db: State) -> Text? {
  // For the prover.
  claim (result is none) == (before == after)

  was = before else return "added the party, on {flight_text(after.flight)}"
  if was.flight != after.flight {
    return "changed the flight from {flight_text(was.flight)} to {flight_text(after.flight)}"
  }

  if was.confirmed != after.confirmed {
    seaplane = after.confirmed else return "released their seats"
    return "confirmed {seaplane.name}, {full(seaplane.takeoff)}"
  }

  if was.boats != after.boats { return boat_change(was, after, old_db, db) }
  if was.dive_ends != after.dive_ends { return dive_change(was.dive_ends, after.dive_ends) }
  if was.stage == after.stage { return none }
  match after.stage {
    :staying => "undid the checkout"
    :checked_out => if was.stage is :left { "brought them back" } else { "checked them out" }
    :left => "marked them as left"
  }
}

fn flight_text(flight: Flight) -> Text { "{flight.number}, {full(flight.departs())}" }

fn dive_change(before: [Moment], after: [Moment]) -> Text {
  if one_more_in(after, before) is some(ended) { return "logged a dive that ended {full(ended)}" }
  if one_more_in(before, after) is some(ended) {
    return "removed the dive that ended {full(ended)}"
  }

  "changed the dive log"
}

fn boat_change(before: Trip, after: Trip, old_db: State, db: State) -> Text {
  match (one_more_in(before.boats, after.boats), one_more_in(after.boats, before.boats)) {
    (some(was), some(changed)) =>
      "changed {was.description()}, which is now {changed.description()}"
    (some(was), none) if db.boats.has(was.boat_id) => "took them off {was.description()}"
    (some(was), none) => match one_more_in(after.dive_ends, before.dive_ends) {
      some(ended) => "logged {was.description()}, with a dive that ended {full(ended)}"
      none if logs_any_dive(old_db, db) => "logged {was.description()}, without them"
      none => "canceled {was.description()}"
    }
    (none, some(added)) => "booked them on {added.description()}"
    (none, none) => "changed their boats"
  }
}

fn logs_any_dive(before: State, after: State) -> Bool {
  not after.dives.all_changes(before.dives, (_, _, _) => false)
}

fn one_more_in<T: Equal + Copy + Owned>(more: [T], fewer: [T]) -> T? {
  more.first_where(item => more.count(it => it == item) > fewer.count(it => it == item))
}

pub fn schedule_change(before: Schedule, after: Schedule) -> Text? {
  // For the prover.
  claim (result is none) == (before == after)

  if before.dive_wait != after.dive_wait {
    return "set the wait after diving to {span(after.wait())}"
  }

  if before.transfer != after.transfer {
    return "set {span(after.connection())} to connect and {span(after.checkout_lead())} to check out"
  }

  if before.listings == after.listings {
    none
  } else {
    timetable_change(before.listings, after.listings)
  }
}

fn timetable_change(before: [Listing], after: [Listing]) -> Text {
  match (one_more_in(before, after), one_more_in(after, before)) {
    (some(was), some(changed)) => listing_change(was, changed)
    (some(was), none) => "took {was.service.name} off the timetable"
    (none, some(added)) => "added {added.service.name} to the timetable"
    (none, none) => "changed the timetable"
  }
}

fn listing_change(was: Listing, changed: Listing) -> Text {
  name = changed.service.name
  if one_more_in(changed.canceled_on, was.canceled_on) is some(day) {
    return "canceled {name} on {day_text(day)}"
  }

  if one_more_in(was.canceled_on, changed.canceled_on) is some(day) {
    return "restored {name} on {day_text(day)}"
  }

  "changed {name} in the timetable"
}
