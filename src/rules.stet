// The rules that every change has to pass. Each says whether a change from `before` to `after`
// keeps it, and `State.rules` lists them.
import server/saved_state { Tx }
import ../share/planner
import ../share/roles { Role }
import ../share/timetable { Seaplane }
import ./state { Party, State }

// ## Who may change what

pub fn only_managers_name_others(before: State, after: State, tx: Tx) -> Bool {
  is_own_name = after.names.all_changes(before.names, (member_id, _, _) => member_id == tx.user_id)
  is_own_name or tx.role >= Role.manager.rank
}

pub fn only_desk_changes_flights(before: State, after: State, tx: Tx) -> Bool {
  is_desk = tx.role == Role.front_desk.rank
  after.parties.all_changes(before.parties, (_, _, _) => is_desk)
    and after.services.all_changes(before.services, (_, _, _) => is_desk)
    and (is_desk or after.transfer == before.transfer)
}

pub fn only_dive_center_changes_dives(before: State, after: State, tx: Tx) -> Bool {
  is_dive_center = tx.role == Role.dive_center.rank
  after.dives.all_changes(before.dives, (_, _, _) => is_dive_center)
    and after.boats.all_changes(before.boats, (_, _, _) => is_dive_center)
    and (is_dive_center or after.dive_wait == before.dive_wait)
}

// ## Old screens

pub fn revisions_rise(before: State, after: State) -> Bool {
  after.parties.all_changes(
    before.parties,
    (_, was, now) => is_raised(was?.revision, now?.revision),
  )
    and after.services.all_changes(
      before.services,
      (_, was, now) => is_raised(was?.revision, now?.revision),
    )
    and after.boats.all_changes(
      before.boats,
      (_, was, now) => is_raised(was?.revision, now?.revision),
    )
    and after.account_revisions.all_changes(
      before.account_revisions,
      (_, was, now) => now is not none and is_raised(was, now),
    )
    and (after.transfer == before.transfer or after.transfer.revision > before.transfer.revision)
    and (after.dive_wait == before.dive_wait
      or after.dive_wait.revision > before.dive_wait.revision)
}

// A revision is none before its row is added, and after it's removed.
fn is_raised(before: Int?, after: Int?) -> Bool {
  if before is some(earlier) and after is some(later) { later > earlier } else { true }
}

// ## Seaplanes

pub fn confirmed_seaplanes_work(before: State, after: State, tx: Tx) -> Bool {
  after.parties.all_changes(before.parties, (id, old_row, new_row) => {
    party = new_row else return true
    seaplane = party.confirmed else return true
    old_row?.confirmed == seaplane or may_be_confirmed(after, id, party, seaplane, tx.now)
  })
}

// This reads the rows for itself, so that a slip in the planner or in `State.trip` can't fool the
// rule as well as the mutation.
fn may_be_confirmed(db: State, id: Str, party: Party, seaplane: Seaplane, now: Moment) -> Bool {
  // Second opinion on `is_workable`.
  claim result == planner.is_workable(db.schedule(), db.trip(id, party), seaplane, now)

  row = db.services.get(seaplane.service_id) else return false
  (listing, log) = (row.listing(seaplane.service_id), db.dives.get(id) else [])
  listing.flies_on(seaplane.day)
    and listing.seaplane_on(seaplane.day) == seaplane
    and now < seaplane.takeoff
    and seaplane.landing + 1m * db.transfer.connection_minutes <= party.flight.departs()
    and log.all(dive => dive.ended + 1h * db.dive_wait.hours <= seaplane.takeoff)
    and (party.stage is :left or is_past_boats(db, id, seaplane, now))
}

// The seaplane takes off at least the full wait after each of the party's boats that's out.
fn is_past_boats(db: State, id: Str, seaplane: Seaplane, now: Moment) -> Bool {
  // For the prover.
  claim result == every it in db.outings_of(id) {
    now < it.leaves or seaplane.takeoff - it.ends >= 1h * db.dive_wait.hours
  }

  prove every boat_id: Text {
    if db.boats.row(boat_id) is some(row) and row.booking.party_ids.has(id) {
      db.outings_of(id).has(row.booking.outing(boat_id))
    }
  }

  db.boats.all().to_list().all(((boat_id, row)) => {
    outing = row.booking.outing(boat_id)
    not row.booking.party_ids.has(id)
      or now < outing.leaves
      or seaplane.takeoff - outing.ends >= 1h * db.dive_wait.hours
  })
}

// ## Boats

pub fn boats_end_in_time(before: State, after: State, tx: Tx) -> Bool {
  after.boats.all_changes(before.boats, (_, old_row, new_row) => {
    booking = new_row?.booking else return true
    booking.party_ids.all(id => {
      old_row?.booking is some(was) and was.party_ids.has(id) and booking.ends() <= was.ends()
        or may_be_booked(after, id, booking.ends(), tx.now)
    })
  })
}

// This counts forward from the boat to the takeoff, apart from the mutations' own check.
fn may_be_booked(db: State, id: Str, ends: Moment, now: Moment) -> Bool {
  // Second opinion on `may_join`.
  claim result == db.may_join(id, ends, now)

  party = db.parties.get(id) else return false
  departure = planner.plan(db.schedule(), party.bare_trip(), now).departure else return false
  party.stage is :staying and departure.seaplane.takeoff - ends >= 1h * db.dive_wait.hours
}

// ## Parties

pub fn divers_are_never_deleted(before: State, after: State) -> Bool {
  after.parties.all_changes(before.parties, (id, _, new_row) => {
    new_row is not none or not after.dives.has(id) and not after.is_on_a_boat(id)
  })
}

pub fn leavers_only_come_back(before: State, after: State) -> Bool {
  after.parties.all_changes(before.parties, (_, old_row, new_row) => {
    was = old_row else return true
    was.stage is not :left
      or new_row is some(party)
        and party == Party { ..was, revision: party.revision, stage: party.stage }
  })
}

pub fn dives_are_final_once_flown(before: State, after: State, tx: Tx) -> Bool {
  after.dives.all_changes(before.dives, (id, _, _) => {
    after.parties.get(id) is some(party)
      and (party.stage is not :left or tx.now < party.flight.departs())
  })
}

// ## The history

// An entry is never edited or removed, or made in someone else's name or for another time.
pub fn history_only_grows(before: State, after: State, tx: Tx) -> Bool {
  after.history.all_changes(before.history, (_, old_row, new_row) => {
    old_row is none and new_row?.by == tx.user_id and new_row?.at == tx.now
  })
}

pub fn teams_acknowledge_for_themselves(before: State, after: State, tx: Tx) -> Bool {
  after.acknowledged.all_changes(before.acknowledged, ((_, rank), old_row, new_row) => {
    old_row is none and rank == tx.role and new_row == tx.user_id
  })
}
