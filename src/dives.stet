// The dive log. A dive is never edited: one that's wrong is removed, and logged again.
import calls
import time { Date }
import server/backend { Now, Tx, User }
import ../share/party { DiveSite }
import ../share/resort_time { ClockTime }
import ../share/roles { Role }
import ./access
import ./account
import ./state { Dive, State }

pub type PartyIds = List<Text> where not it.is_empty(), "Choose who dived."

pub data LoggedDive { key id: Text, party_id: Text, ended: Moment, site: Text, logged_by: Text }

// A dive this old is outside any wait, so its date is most likely a slip that hides a recent one.
const oldest_dive = 7 * 24h

const recent_count = 20

export query of_party(_user: User, db: State, party_id: Text) -> List<LoggedDive> {
  newest_first(logged(db, party_id))
}

// The latest dives of the parties that are on the island, or on the way to their flights.
export query recent(_user: User, db: State, now: Now) -> List<LoggedDive> {
  party_ids = db.ids_on_island() + db.ids_in_transit(now)
  var dives = newest_first(party_ids.flat_map(id => logged(db, id)))
  dives.truncate(recent_count)
  dives
}

fn logged(db: State, party_id: Str) -> List<LoggedDive> {
  db.dives_of(party_id).map(dive => LoggedDive {
    id: dive.id,
    party_id,
    ended: dive.ended,
    site: dive.site,
    logged_by: account.name_of(db, dive.logged_by),
  })
}

fn newest_first(dives: [LoggedDive]) -> List<LoggedDive> { dives.sorted_by(it => -it.ended.ms()) }

// Logs one dive for each party that was on the boat. It isn't refused for being too close to a
// takeoff, since leaving it out would hide the danger.
export mutation log(
  user: User,
  edit db: State,
  edit tx: Tx,
  party_ids: PartyIds,
  day: Date,
  time: ClockTime,
  site: DiveSite,
) {
  // Nothing about a party's plan can have a dive refused.
  claim succeeds
    == (old tx.role == Role.dive_center.rank
      and old tx.now - 168h <= resort_time.at(day, time) <= old tx.now
      and every id in party_ids { (old db).takes_dives(id, old tx.now) })

  claim if succeeds {
    every id in party_ids {
      any dive in db.dives_of(id) { dive.ended == resort_time.at(day, time) }
    }
  }

  // No dive that a colleague has logged is lost.
  claim every id: Text {
    every dive in (old db).dives_of(id) { db.dives_of(id).has(dive) }
  }

  // A dive that's logged by hand leaves the boats alone.
  claim identical(db.boats, old db.boats)

  access.permit(tx, :log_dives)
  ended = resort_time.at(day, time)
  check_is_recent(ended, tx.now)
  for party_id in Set.of(party_ids) {
    access.permit_dives_of(user, db, tx, party_id)
    var dives = db.dives_of(party_id)
    dives.push(Dive { id: tx.new_id(), ended, site, logged_by: tx.user_id })
    db.dives.put(party_id, dives)
  }
}

fn check_is_recent(ended: Moment, now: Moment) {
  if ended > now {
    fail calls.invalid(
      "Log a dive once it has ended. It's now {resort_time.full(now)} here.",
      field: "time",
    )
  }

  if ended < now - oldest_dive {
    fail calls.invalid("That's over a week ago. Check the date.", field: "day")
  }
}

// This names one dive, so an old screen can't remove one that a colleague has logged since.
export mutation remove(user: User, edit db: State, edit tx: Tx, party_id: Text, dive_id: Text) {
  claim succeeds
    == (old tx.role == Role.dive_center.rank and (old db).takes_dives(party_id, old tx.now))

  claim if succeeds {
    db.dives_of(party_id) == (old db).dives_of(party_id).filter(it => it.id != dive_id)
  }

  access.permit_dives_of(user, db, tx, party_id)
  kept = db.dives_of(party_id).filter(dive => dive.id != dive_id)
  if kept.is_empty() { db.dives.remove(party_id) } else { db.dives.put(party_id, kept) }
}
