// The three reasons for the board or the Diving screen to still show a party that has left. One
// party may have several. They're apart since the board needs only the last, and the first is run
// every few seconds.
import server/backend { Now, User }
import ./history { EntryKey }
import ./parties { ListedParty }
import ./state { State }

// Their flights have yet to depart, so their dives can still be logged.
export query in_transit(user: User, db: State, now: Now) -> List<ListedParty> {
  claim succeeds and every id: Text {
    (any it in result { it.id == id }) == (db.has_left(id) and db.takes_dives(id, now))
  }

  parties.all_listed(user, db, db.ids_in_transit(now))
}

// They're still on a boat, which has to name them.
export query on_boats(user: User, db: State) -> List<ListedParty> {
  claim succeeds and every id: Text {
    (any it in result { it.id == id }) == (db.has_left(id) and db.ids_on_boats().has(id))
  }

  ids = db.ids_on_boats().filter(id => db.parties.get(id)?.stage is some(:left))
  parties.all_listed(user, db, ids)
}

// A warning that the user is shown is about them.
export query warned_about(user: User, db: State) -> List<ListedParty> {
  claim succeeds and every id: Text {
    (any it in result { it.id == id })
      == (db.has_left(id)
        and any entry: EntryKey { entry.party_id == id and history.is_news_to(user, db, entry) })
  }

  claim succeeds and every it in result {
    db.parties.row(it.id) is some(party) and it.trip == db.trip(it.id, party)
  }

  parties.all_listed(user, db, history.ids_of_warned_leavers(user, db))
}
