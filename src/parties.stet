// The parties who are leaving.
import server/backend { User }
import ../share/party { Guests }
import ./access
import ./state { State }

export query on_island(user: User, db: State) -> List<Guests> {
  db.parties.all().map(row => access.guests(user, row.value()))
}
