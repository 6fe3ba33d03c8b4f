// Who may see and do what. Queries and mutations ask these functions, and don't test the user
// themselves.
import calls
import server/backend { Tx, User }
import server/private_rows
import ../share/party { Guests }
import ../share/roles { Role }
import ./state { BoatRow, Party, ServiceRow, State }

// Each action belongs to one role.
pub table Action   | role: Role   | refusal: Str {
  change_parties   | :front_desk  | "Only the front desk can change a party or its flight."
  change_timetable | :front_desk  | "Only the front desk can change the timetable and its margins."
  log_dives        | :dive_center | "Only the dive center can change the dive log."
  change_boats     | :dive_center | "Only the dive center can book, change, cancel or log a boat."
  set_dive_wait    | :dive_center | "Only the dive center can set the wait after diving."
}

// The page offers just these.
pub fn allowed(user: User) -> List<Action> {
  Action.all.filter(action => action.role.rank == user.role)
}

pub fn permit(tx: Tx, action: Action) {
  if tx.role != action.role.rank { fail calls.forbidden(action.refusal) }
}

// Both of these are warned of a change.
pub const teams: List<Role> = [:front_desk, :dive_center]

// Someone who is on neither team sees what waits for either.
pub fn teams_followed_by(user: User) -> List<Role> {
  claim every team: Role {
    result.has(team)
      == (team is :front_desk and user.role != Role.dive_center.rank
        or team is :dive_center and user.role != Role.front_desk.rank)
  }

  own = teams.filter(team => team.rank == user.role)
  if own.is_empty() { teams } else { own }
}

pub fn is_on_a_team(rank: Int) -> Bool { teams.any(team => team.rank == rank) }

pub fn check_is_on_a_team(tx: Tx) {
  if not is_on_a_team(tx.role) {
    fail calls.forbidden("Only the front desk and the dive center can acknowledge a warning.")
  }
}

// Everyone who can sign in works at the resort, and may see who a party is. A query that lets
// visitors in has no User to pass.
pub fn guests(_user: User, party: Party) -> Guests {
  reader = private_rows.read_as(party.guests.owner)
  party.guests.read(reader) else panic("the reader is its owner's")
}

pub fn party(db: State, id: Str) -> Party {
  db.parties.get(id) else fail calls.not_found("There's no such party. It may have been deleted.")
}

// Returns the party if the caller may change it.
pub fn party_on_island(db: State, tx: Tx, id: Str) -> Party {
  permit(tx, :change_parties)
  found = party(db, id)
  if found.stage is :left {
    fail calls.invalid("That party has been marked as left. The front desk can bring it back.")
  }

  found
}

// The refusal names the party, since it may be one of a whole boat.
pub fn permit_dives_of(user: User, db: State, tx: Tx, id: Str) {
  permit(tx, :log_dives)
  found = party(db, id)
  if not db.trip(id, found).takes_dives(tx.now) {
    name = guests(user, found).name
    fail calls.invalid(
      "{name} has left, and their flight has departed, so their dive log can't be changed."
    )
  }
}

pub fn service_to_change(db: State, tx: Tx, id: Str) -> ServiceRow {
  permit(tx, :change_timetable)
  db.services.get(id) else fail calls.not_found("That seaplane has been taken off the timetable.")
}

pub fn boat_to_change(db: State, tx: Tx, id: Str) -> BoatRow {
  permit(tx, :change_boats)
  db.boats.get(id) else fail calls.not_found("That boat has already been logged or canceled.")
}
