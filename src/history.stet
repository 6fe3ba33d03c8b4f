// Each party's history. The entries that are warnings wait for each team to acknowledge them.
import calls
import server/backend { Tx, User }
import ../share/effects { Effect }
import ../share/roles { Role }
import ./access
import ./account
import ./state { State }

pub data EntryKey { party_id: Text, id: Text }

// `by` is none while the team has yet to acknowledge the warning.
pub data Acknowledgment { team: Role, by: Text? }

// `acknowledgments` is empty unless it's a warning.
pub data Change {
  key entry: EntryKey,
  at: Moment,
  by: Text,
  what: Text,
  effect: Effect,
  acknowledgments: List<Acknowledgment>,
}

// The newest comes first.
export query of_party(_user: User, db: State, party_id: Text) -> List<Change> {
  changes_to(db, party_id).reversed()
}

// The warnings that wait for the user's team, or for either team if they're on neither. Each
// party's are in the order that they were made.
export query warnings(user: User, db: State) -> List<Change> {
  teams = access.teams_followed_by(user)
  db.ids_on_island()
    .flat_map(id => changes_to(db, id))
    .filter(change => change.acknowledgments.any(it => it.by is none and teams.has(it.team)))
}

fn changes_to(db: State, party_id: Str) -> List<Change> {
  db.history.all().under(party_id).map(row => {
    (id, entry) = (row.key().1, row.value())
    Change {
      entry: EntryKey { party_id, id },
      at: entry.at,
      by: account.name_of(db, entry.by),
      what: entry.what,
      effect: entry.effect,
      acknowledgments: if entry.effect.is_warning() { acknowledgments_of(db, id) } else { [] },
    }
  })
}

fn acknowledgments_of(db: State, entry_id: Str) -> List<Acknowledgment> {
  access.teams.map(team => {
    by = db.acknowledged.get((entry_id, team.rank)).map(id => account.name_of(db, id))
    Acknowledgment { team, by }
  })
}

// This names each warning, so an old screen can't acknowledge one that it never showed.
export mutation acknowledge(edit db: State, edit tx: Tx, entries: List<EntryKey>) {
  access.check_is_on_a_team(tx)
  for EntryKey { party_id, id } in entries {
    if not db.history.has((party_id, id)) { fail calls.not_found("There's no such warning.") }
    if not db.acknowledged.has((id, tx.role)) { db.acknowledged.insert((id, tx.role), tx.user_id) }
  }
}
