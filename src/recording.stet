// Works out what a change adds to each party's history. This compares the State before the change
// with the State after it, so no mutation can forget to warn anyone.
import server/saved_state { Tx }
import ../share/effects { Effect }
import ../share/party { Trip }
import ../share/planner { Plan }
import ../share/schedule { Schedule }
import ./state { Entry, History, State }
import ./wording

// The change logs a late dive, or hurts the plan of a party that was on the island or is now.
pub spec fn hurts_party(before: State, after: State, id: Text, now: Moment) -> Bool {
  if before.is_on_island(id) or after.is_on_island(id) {
    logs_late_dive(before, after, id)
      or plan_of(after, id, now) is some(plan) and effects.hurts(known_plan(before, id, now), plan)
  } else {
    after.takes_dives(id, now) and logs_late_dive(before, after, id)
  }
}

spec fn logs_late_dive(before: State, after: State, id: Text) -> Bool {
  before.parties.row(id) is some(was)
    and after.parties.row(id) is some(party)
    and effects.adds_late_dive(after.schedule(), before.trip(id, was), after.trip(id, party))
}

// The plan that the teams last saw.
spec fn known_plan(db: State, id: Text, now: Moment) -> Plan? {
  if db.has_left(id) { plan_at_leaving(db.history, id) } else { plan_of(db, id, now) }
}

// A plan as the screens show it, whose clock goes by the minute.
spec fn plan_of(db: State, id: Text, now: Moment) -> Plan? {
  party = try db.parties.row(id)
  planner.plan(db.schedule(), db.trip(id, party), now.round_down(1m))
}

spec fn warns(entries: [(Text, Entry)], id: Text) -> Bool {
  any (party_id, entry) in entries { party_id == id and entry.effect.is_warning() }
}

// Returns each new entry with its party's id.
pub fn new_entries(before: State, after: State, tx: Tx) -> List<(Text, Entry)> {
  // For the prover, these three. The rules are on `State.add_to_change` and in rules.stet.
  claim every id: Text { warns(result, id) == hurts_party(before, after, id, tx.now) }

  claim every (id, entry) in result {
    if before.has_left(id) and after.has_left(id) and entry.effect.is_warning() {
      entry.effect.outlasts_leaving()
    }
  }

  claim every (_, entry) in result { entry.by == tx.user_id and entry.at == tx.now }

  // Second opinions on `hurts_party`. Wherever a party is, no dive has it flying inside its wait
  // without a warning, unless the log already had one as late.
  claim every id: Text {
    if after.takes_dives(id, tx.now) and logs_late_dive(before, after, id) { warns(result, id) }
  }

  // No party comes onto the board with a broken plan, and no warning.
  claim every id: Text {
    if after.is_on_island(id) and not before.is_on_island(id) {
      plan_of(after, id, tx.now)?.problems.is_empty() == true or warns(result, id)
    }
  }

  (old_schedule, schedule) = (before.schedule(), after.schedule())
  for_everyone = wording.schedule_change(old_schedule, schedule)
  var entries = List<(Text, Entry)>()

  // A party stays on its boats even after its flight, so a change to one is still in its history.
  away = after.ids_in_transit(tx.now) + before.ids_on_boats()
  ids = Set.of(before.ids_on_island() + after.ids_on_island() + away)
  for id in ids {
    invariant every other: Text {
      warns(entries, other) == (not _rest.has(other) and hurts_party(before, after, other, tx.now))
    }

    invariant every other: Text {
      if not _rest.has(other) and after.is_on_island(other) and not before.is_on_island(other) {
        plan_of(after, other, tx.now)?.problems.is_empty() == true or warns(entries, other)
      }
    }

    trip = trip_of(after, id) else continue
    old_trip = trip_of(before, id)
    own = wording.trip_change(old_trip, trip, before, after)
    what = own else for_everyone else continue
    effect = effect_of(old_schedule, old_trip, schedule, trip, before.history, id, tx.now)
    if own is not none or not effect.is_nothing() {
      entries.push((id, Entry { at: tx.now, by: tx.user_id, what, effect }))
    }
  }

  entries
}

// `old_trip` is none for a party that's being added.
fn effect_of(
  old_schedule: Schedule,
  old_trip: Trip?,
  schedule: Schedule,
  trip: Trip,
  history: History,
  id: Str,
  now: Moment,
) -> Effect {
  minute = now.round_down(1m)  // as the page's clock is
  has_late_dive = old_trip is some(was) and effects.has_new_late_dive(schedule, was, trip)
  match (old_trip?.stage, trip.stage) {
    // It isn't on the island before or after.
    (none | some(:left), :left) => effects.after_leaving(
      plan_at_leaving(history, id).departure,
      has_late_dive and trip.takes_dives(now),
    )
    // It's brought back.
    (some(:left), _) => effects.on_island(
      plan_at_leaving(history, id),
      planner.plan(schedule, trip, minute),
      has_late_dive,
    )
    else => effects.on_island(
      old_trip.map(was => planner.plan(old_schedule, was, minute)),
      planner.plan(schedule, trip, minute),
      has_late_dive,
    )
  }
}

pub spec fn has_new_warning(before: History, after: History, id: Text) -> Bool {
  any key: (Text, Text) {
    key.0 == id and before.row(key) is none and after.row(key)?.effect.is_warning() == true
  }
}

spec fn only_adds(before: History, after: History, entries: [(Text, Entry)]) -> Bool {
  every key: (Text, Text) {
    after.row(key) == before.row(key)
      or before.row(key) is none and after.row(key) is some(entry) and entries.has((key.0, entry))
  }
}

pub fn add_entries(edit history: History, entries: [(Text, Entry)], edit tx: Tx) {
  // For the prover, all three.
  claim every id: Text {
    has_new_warning(old history, history, id) == warns(entries, id)
  }

  claim only_adds(old history, history, entries)
  claim tx.user_id == old tx.user_id and tx.role == old tx.role and tx.now == old tx.now

  for done, (party_id, entry) in entries {
    invariant only_adds(old history, history, entries[..done])
    invariant every id: Text {
      if warns(entries[..done], id) { has_new_warning(old history, history, id) }
    }

    history.insert((party_id, tx.new_id()), entry)
  }
}

// A party that has left has no countdowns, so the teams know only the deadlines that it left with,
// which each later entry carries on. Leaving ended its warnings, so any problem that it comes back
// with is news.
fn plan_at_leaving(history: History, id: Str) -> Plan {
  last = history.all().under(id).reversed().limit(1).values()
  Plan { departure: last.first()?.effect.after }
}

fn trip_of(db: State, id: Str) -> Trip? { db.parties.get(id).map(party => db.trip(id, party)) }
