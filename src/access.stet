// Who may see and do what. Queries and mutations ask these functions, and don't test the user
// themselves.
import server/backend { User }
import server/private_rows
import ../share/party { Guests }
import ./state { Party }

// Everyone who can sign in works at the resort, and may see who a party is. A query that lets
// visitors in has no User to pass.
pub fn guests(_user: User, party: Party) -> Guests {
  reader = private_rows.read_as(party.guests.owner)
  party.guests.read(reader) else panic("the reader is its owner's")
}
