// Works out what a change adds to each party's history. This compares the State before the change
// with the State after it, so no mutation can forget to warn anyone.
import server/saved_state { Tx }
import ../share/effects
import ../share/party { Flight, Trip }
import ../share/planner { Plan }
import ../share/resort_time { day_text, full, span }
import ../share/schedule { Schedule }
import ../share/timetable { Listing }
import ./state { Entry, History, State }

// The change logs a late dive, or hurts the plan of a party that was on the island or is now.
pub spec fn hurts_party(before: State, after: State, id: Text, now: Moment) -> Bool {
  if before.is_on_island(id) or after.is_on_island(id) {
    logs_late_dive(before, after, id)
      or plan_of(after, id, now) is some(plan) and effects.hurts(known_plan(before, id, now), plan)
  } else {
    after.takes_dives(id, now) and logs_late_dive(before, after, id)
  }
}

spec fn logs_late_dive(before: State, after: State, id: Text) -> Bool {
  before.parties.row(id) is some(was)
    and after.parties.row(id) is some(party)
    and effects.adds_late_dive(after.schedule(), before.trip(id, was), after.trip(id, party))
}

// The plan that the teams last saw.
spec fn known_plan(db: State, id: Text, now: Moment) -> Plan? {
  if db.has_left(id) { plan_at_leaving(db.history, id) } else { plan_of(db, id, now) }
}

// A plan as the screens show it, whose clock goes by the minute.
spec fn plan_of(db: State, id: Text, now: Moment) -> Plan? {
  party = try db.parties.row(id)
  planner.plan(db.schedule(), db.trip(id, party), now.round_down(1m))
}

spec fn warns(entries: [(Text, Entry)], id: Text) -> Bool {
  any (party_id, entry) in entries { party_id == id and entry.effect.is_warning() }
}

// Returns each new entry with its party's id.
pub fn new_entries(before: State, after: State, tx: Tx) -> List<(Text, Entry)> {
  claim every id: Text { warns(result, id) == hurts_party(before, after, id, tx.now) }

  // Wherever a party is, no dive has it flying inside its wait without a warning, unless the log
  // already had one as late.
  claim every id: Text {
    if after.takes_dives(id, tx.now) and logs_late_dive(before, after, id) { warns(result, id) }
  }

  // No party comes onto the board with a broken plan, and no warning.
  claim every id: Text {
    if after.is_on_island(id) and not before.is_on_island(id) {
      plan_of(after, id, tx.now)?.problems.is_empty() == true or warns(result, id)
    }
  }

  claim every (id, entry) in result {
    if before.has_left(id) and after.has_left(id) and entry.effect.is_warning() {
      entry.effect.outlasts_leaving()
    }
  }

  claim every (_, entry) in result { entry.by == tx.user_id and entry.at == tx.now }

  (old_schedule, schedule) = (before.schedule(), after.schedule())
  for_everyone = schedule_change(old_schedule, schedule)
  now = tx.now.round_down(1m)  // as the page's clock is
  var entries = List<(Text, Entry)>()

  // A party stays on its boats even after its flight, so a change to one is still in its history.
  away = after.ids_in_transit(tx.now) + before.ids_on_boats()
  ids = Set.of(before.ids_on_island() + after.ids_on_island() + away)
  for id in ids {
    invariant every other: Text {
      warns(entries, other) == (not _rest.has(other) and hurts_party(before, after, other, tx.now))
    }

    invariant every other: Text {
      if not _rest.has(other) and after.is_on_island(other) and not before.is_on_island(other) {
        plan_of(after, other, tx.now)?.problems.is_empty() == true or warns(entries, other)
      }
    }

    trip = trip_of(after, id) else continue
    old_trip = trip_of(before, id)
    own = trip_change(old_trip, trip, before, after)
    what = own else for_everyone else continue
    old_plan = old_trip.map(it => match it.stage {
      :left => plan_at_leaving(before.history, id)
      else => planner.plan(old_schedule, it, now)
    })

    has_late_dive = old_trip is some(was)
      and (was.stage is not :left or trip.takes_dives(tx.now))
      and effects.has_new_late_dive(schedule, was, trip)
    was_on_island = old_trip?.stage is some(:staying | :checked_out)
    effect = if was_on_island or trip.stage is not :left {
      effects.on_island(old_plan, planner.plan(schedule, trip, now), has_late_dive)
    } else {
      effects.after_leaving(old_plan?.departure, has_late_dive)
    }

    if own is not none or not effect.is_nothing() {
      entries.push((id, Entry { at: tx.now, by: tx.user_id, what, effect }))
    }
  }

  entries
}

pub spec fn has_new_warning(before: History, after: History, id: Text) -> Bool {
  any key: (Text, Text) {
    key.0 == id and before.row(key) is none and after.row(key)?.effect.is_warning() == true
  }
}

spec fn only_adds(before: History, after: History, entries: [(Text, Entry)]) -> Bool {
  every key: (Text, Text) {
    after.row(key) == before.row(key)
      or before.row(key) is none and after.row(key) is some(entry) and entries.has((key.0, entry))
  }
}

pub fn add_entries(edit history: History, entries: [(Text, Entry)], edit tx: Tx) {
  claim every id: Text {
    has_new_warning(old history, history, id) == warns(entries, id)
  }

  claim only_adds(old history, history, entries)
  claim tx.user_id == old tx.user_id and tx.role == old tx.role and tx.now == old tx.now

  for done, (party_id, entry) in entries {
    invariant only_adds(old history, history, entries[..done])
    invariant every id: Text {
      if warns(entries[..done], id) { has_new_warning(old history, history, id) }
    }

    history.insert((party_id, tx.new_id()), entry)
  }
}

// A party that has left has no countdowns, so the teams know only the deadlines that it left with,
// which each later entry carries on. Leaving ended its warnings, so any problem that it comes back
// with is news.
fn plan_at_leaving(history: History, id: Str) -> Plan {
  last = history.all().under(id).reversed().limit(1).values()
  Plan { departure: last.first()?.effect.after }
}

fn trip_of(db: State, id: Str) -> Trip? { db.parties.get(id).map(party => db.trip(id, party)) }

// ## In words
// Each of these follows a person's name, and is none only if nothing has changed.

fn trip_change(before: Trip?, after: Trip, old_db: State, db: State) -> Text? {
  claim (result is none) == (before == after)

  was = before else return "added the party, on {flight_text(after.flight)}"
  if was.flight != after.flight {
    return "changed the flight from {flight_text(was.flight)} to {flight_text(after.flight)}"
  }

  if was.confirmed != after.confirmed {
    seaplane = after.confirmed else return "released their seats"
    return "confirmed {seaplane.name}, {full(seaplane.takeoff)}"
  }

  if was.boats != after.boats { return boat_change(was, after, old_db, db) }
  if was.dive_ends != after.dive_ends { return dive_change(was.dive_ends, after.dive_ends) }
  if was.stage == after.stage { return none }
  match after.stage {
    :staying => "undid the checkout"
    :checked_out => if was.stage is :left { "brought them back" } else { "checked them out" }
    :left => "marked them as left"
  }
}

fn flight_text(flight: Flight) -> Text { "{flight.number}, {full(flight.departs())}" }

fn dive_change(before: [Moment], after: [Moment]) -> Text {
  if one_more_in(after, before) is some(ended) { return "logged a dive that ended {full(ended)}" }
  if one_more_in(before, after) is some(ended) {
    return "removed the dive that ended {full(ended)}"
  }

  "changed the dive log"
}

fn boat_change(before: Trip, after: Trip, old_db: State, db: State) -> Text {
  match (one_more_in(before.boats, after.boats), one_more_in(after.boats, before.boats)) {
    (some(was), some(changed)) =>
      "changed {was.description()}, which is now {changed.description()}"
    (some(was), none) if db.boats.has(was.boat_id) => "took them off {was.description()}"
    (some(was), none) => match one_more_in(after.dive_ends, before.dive_ends) {
      some(ended) => "logged {was.description()}, with a dive that ended {full(ended)}"
      none if logs_any_dive(old_db, db) => "logged {was.description()}, without them"
      none => "canceled {was.description()}"
    }
    (none, some(added)) => "booked them on {added.description()}"
    (none, none) => "changed their boats"
  }
}

fn logs_any_dive(before: State, after: State) -> Bool {
  not after.dives.all_changes(before.dives, (_, _, _) => false)
}

fn one_more_in<T: Equal + Copy + Owned>(more: [T], fewer: [T]) -> T? {
  more.first_where(item => more.count(it => it == item) > fewer.count(it => it == item))
}

fn schedule_change(before: Schedule, after: Schedule) -> Text? {
  claim (result is none) == (before == after)

  if before.dive_wait != after.dive_wait {
    return "set the wait after diving to {span(after.wait())}"
  }

  if before.transfer != after.transfer {
    return "set {span(after.connection())} to connect and {span(after.checkout_lead())} to check out"
  }

  if before.listings == after.listings {
    none
  } else {
    timetable_change(before.listings, after.listings)
  }
}

fn timetable_change(before: [Listing], after: [Listing]) -> Text {
  match (one_more_in(before, after), one_more_in(after, before)) {
    (some(was), some(changed)) => listing_change(was, changed)
    (some(was), none) => "took {was.service.name} off the timetable"
    (none, some(added)) => "added {added.service.name} to the timetable"
    (none, none) => "changed the timetable"
  }
}

fn listing_change(was: Listing, changed: Listing) -> Text {
  name = changed.service.name
  if one_more_in(changed.canceled_on, was.canceled_on) is some(day) {
    return "canceled {name} on {day_text(day)}"
  }

  if one_more_in(was.canceled_on, changed.canceled_on) is some(day) {
    return "restored {name} on {day_text(day)}"
  }

  "changed {name} in the timetable"
}
