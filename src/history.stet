// Each party's history. The entries that are warnings wait for each team to acknowledge them.
import calls
import server/backend { Tx, User }
import ../share/effects { Effect }
import ../share/roles { Role }
import ./access
import ./account
import ./state { Entry, State }

pub data EntryKey { party_id: Text, id: Text }

// `by` is none while the team has yet to acknowledge the warning.
pub data Acknowledgment { team: Role, by: Text? }

// `acknowledgments` is empty unless it's a warning.
pub data Change {
  key entry: EntryKey,
  at: Moment,
  by: Text,
  what: Text,
  effect: Effect,
  acknowledgments: List<Acknowledgment>,
}

// The newest comes first.
export query of_party(_user: User, db: State, party_id: Text) -> List<Change> {
  changes_to(db, party_id).reversed()
}

// It didn't end when its party left.
spec fn is_in_force(db: State, party_id: Text, entry: Entry) -> Bool {
  db.is_on_island(party_id) or db.has_left(party_id) and entry.effect.outlasts_leaving()
}

// It's a warning that's in force, and this team has yet to acknowledge it.
spec fn waits_for(db: State, entry: EntryKey, team: Role) -> Bool {
  db.history.row((entry.party_id, entry.id)) is some(saved)
    and saved.effect.is_warning()
    and is_in_force(db, entry.party_id, saved)
    and db.acknowledged.row((entry.id, team.rank)) is none
}

pub spec fn is_news_to(user: User, db: State, entry: EntryKey) -> Bool {
  user.role != Role.dive_center.rank and waits_for(db, entry, :front_desk)
    or user.role != Role.front_desk.rank and waits_for(db, entry, :dive_center)
}

// The warnings that wait for the user's team, or for either team if they're on neither. Each
// party's are in the order that they were made.
export query warnings(user: User, db: State) -> List<Change> {
  claim succeeds and every entry: EntryKey {
    (any change in result { change.entry == entry }) == is_news_to(user, db, entry)
  }

  on_island = db.ids_on_island().flat_map(id => changes_to(db, id))
  prove every key: EntryKey {
    if db.is_on_island(key.party_id) and db.history.row((key.party_id, key.id)) is some(entry) {
      changes_to(db, key.party_id).has(change_of(db, key, entry))
        and on_island.has(change_of(db, key, entry))
    }
  }

  changes = on_island + about_leavers(db)
  prove every key: EntryKey {
    if db.history.row((key.party_id, key.id)) is some(entry)
        and is_in_force(db, key.party_id, entry) {
      changes.has(change_of(db, key, entry))
    }
  }

  prove every change in changes {
    db.history.row((change.entry.party_id, change.entry.id)) is some(entry)
      and is_in_force(db, change.entry.party_id, entry)
      and change == change_of(db, change.entry, entry)
  }

  waiting_for(user, changes)
}

// The parties that have left, and that some of those warnings are about.
pub fn ids_of_warned_leavers(user: User, db: State) -> List<Text> {
  // For the prover.
  claim every id: Text {
    result.has(id)
      == (db.has_left(id)
        and any entry: EntryKey { entry.party_id == id and is_news_to(user, db, entry) })
  }

  waiting = waiting_for(user, about_leavers(db))
  prove every key: EntryKey {
    if db.has_left(key.party_id) and is_news_to(user, db, key) {
      db.history.row((key.party_id, key.id)) is some(entry)
        and waiting.has(change_of(db, key, entry))
    }
  }

  prove every change in waiting {
    db.has_left(change.entry.party_id) and is_news_to(user, db, change.entry)
  }

  waiting.map(change => change.entry.party_id)
}

fn waiting_for(user: User, changes: [Change]) -> List<Change> {
  teams = access.teams_followed_by(user)
  changes.filter(change => change.acknowledgments.any(it => it.by is none and teams.has(it.team)))
}

fn about_leavers(db: State) -> List<Change> {
  // For the prover.
  claim every change: Change {
    result.has(change)
      == (db.has_left(change.entry.party_id)
        and db.history.row((change.entry.party_id, change.entry.id)) is some(entry)
        and entry.effect.outlasts_leaving()
        and change == change_of(db, change.entry, entry))
  }

  db.history
    .all_by(it => it.lasting)
    .to_list()
    .filter(((key, _)) => db.parties.get(key.0)?.stage is some(:left))
    .map(((key, entry)) => change_of(db, EntryKey { party_id: key.0, id: key.1 }, entry))
}

fn changes_to(db: State, party_id: Str) -> List<Change> {
  // For the prover.
  claim every change: Change {
    result.has(change)
      == (change.entry.party_id == party_id
        and db.history.row((party_id, change.entry.id)) is some(entry)
        and change == change_of(db, change.entry, entry))
  }

  db.history.all()
    .under(party_id)
    .to_list()
    .map(((key, entry)) => { change_of(db, EntryKey { party_id, id: key.1 }, entry) })
}

fn change_of(db: State, key: EntryKey, entry: Entry) -> Change {
  // For the prover, both.
  claim result.entry == key and result.effect == entry.effect
  claim every team: Role {
    result.acknowledgments.any(it => it.by is none and it.team == team)
      == (team is :front_desk | :dive_center
        and entry.effect.is_warning()
        and db.acknowledged.row((key.id, team.rank)) is none)
  }

  Change {
    entry: key,
    at: entry.at,
    by: account.name_of(db, entry.by),
    what: entry.what,
    effect: entry.effect,
    acknowledgments: if entry.effect.is_warning() { acknowledgments_of(db, key.id) } else { [] },
  }
}

fn acknowledgments_of(db: State, entry_id: Str) -> List<Acknowledgment> {
  access.teams.map(team => {
    by = db.acknowledged.get((entry_id, team.rank)).map(id => account.name_of(db, id))
    Acknowledgment { team, by }
  })
}

// This names each warning, so an old screen can't acknowledge one that it never showed.
export mutation acknowledge(edit db: State, edit tx: Tx, entries: List<EntryKey>) {
  claim every key: (Text, Int) {
    db.acknowledged.row(key) == (old db).acknowledged.row(key)
      or any entry in entries { entry.id == key.0 }
  }

  access.check_is_on_a_team(tx)
  for EntryKey { party_id, id } in entries {
    if not db.history.has((party_id, id)) { fail calls.not_found("There's no such warning.") }
    if not db.acknowledged.has((id, tx.role)) { db.acknowledged.insert((id, tx.role), tx.user_id) }
  }
}
