// The parties who are leaving, and their flights.
import calls { Edit, Seen }
import server/backend { Now, Tx, User }
import server/private_rows { Private }
import ../share/party { Flight, Guests, Trip, recently_left_count }
import ../share/resort_time
import ./access
import ./old_screens
import ./state { Party, State }

pub data ListedParty { key id: Text, revision: Int, guests: Guests, trip: Trip }

// What the front desk's form holds. The revision is only compared, and never saved from here.
pub data Details { revision: Int = 1, guests: Guests, flight: Flight }

// Another party on a flight that's being moved, as the form saw it.
pub data Passenger { key id: Text, revision: Int }

// Guests' details belong to the resort as a whole, and not to one account.
const owner = "resort"

pub fn listed(user: User, db: State, id: Str, party: Party) -> ListedParty {
  // For the prover.
  claim result.id == id and result.revision == party.revision and result.trip == db.trip(id, party)

  guests = access.guests(user, party)
  ListedParty { id, revision: party.revision, guests, trip: db.trip(id, party) }
}

// A party whose id is given twice is listed once.
pub fn all_listed(user: User, db: State, ids: [Text]) -> List<ListedParty> {
  // For the prover, all three.
  claim succeeds == every id in ids { db.parties.row(id) is not none }
  claim if succeeds {
    every id: Text {
      (any it in result { it.id == id }) == ids.has(id)
    }
  }

  claim if succeeds {
    every it in result {
      db.parties.row(it.id) is some(party) and it.trip == db.trip(it.id, party)
    }
  }

  var found = List<ListedParty>()
  for id in Set.of(ids) { found.push(listed(user, db, id, access.party(db, id))) }
  found
}

// Returns the party for the front desk to change, unless it has changed since they saw it.
pub fn as_it_was_seen(user: User, db: State, tx: Tx, seen: Seen<ListedParty>) -> Party {
  party = access.party_on_island(db, tx, seen.value.id)
  seen.check_unchanged(listed(user, db, seen.value.id, party))
  party
}

// The page counts down by this, since a device's own clock may be wrong.
export query time_now(_user: User, now: Now) -> Moment { now }

// They're in the order of their flights.
export query on_island(user: User, db: State) -> List<ListedParty> {
  claim succeeds and every id: Text {
    (any it in result { it.id == id }) == db.is_on_island(id)
  }

  claim succeeds and every it in result {
    db.parties.row(it.id) is some(party) and it.trip == db.trip(it.id, party)
  }

  rows = db.parties.all_by(it => it.on_island).to_list()
  rows.map(((id, party)) => listed(user, db, id, party))
}

export query recently_left(user: User, db: State) -> List<ListedParty> {
  latest = db.parties.all_by(it => it.left).reversed().limit(recently_left_count)
  latest.map(row => listed(user, db, row.key(), row.value()))
}

export query one(user: User, db: State, id: Text) -> ListedParty {
  claim if db.parties.row(id) is some(party) { succeeds and result.trip == db.trip(id, party) }

  listed(user, db, id, access.party(db, id))
}

export mutation add(edit db: State, edit tx: Tx, details: Details) -> Text {
  claim if succeeds {
    db.parties.row(result) is some(added)
      and added.flight == details.flight
      and added.confirmed is none
      and added.stage is :staying
  }

  access.permit(tx, :change_parties)
  check_is_ahead(details.flight, tx.now)
  id = tx.new_id()
  db.parties.insert(id, Party { guests: Private(owner, details.guests), flight: details.flight })
  id
}

// A flight is saved even if no seaplane works for it, since the airline doesn't ask.
export mutation update(
  user: User,
  edit db: State,
  edit tx: Tx,
  id: Text,
  change: Edit<Details>,
) -> Details {
  // It saves the flight that was typed, and leaves their seats and their checkout alone.
  claim if succeeds {
    (old db).parties.row(id) is some(was)
      and db.parties.row(id) is some(now)
      and now.confirmed == was.confirmed
      and now.stage == was.stage
      and any Edit<Details>.over returned typed { now.flight == typed.flight }
  }

  // No other party changes.
  claim every other: Text {
    other == id or db.parties.row(other) == (old db).parties.row(other)
  }

  party = access.party_on_island(db, tx, id)
  saved = Details {
    revision: party.revision,
    guests: access.guests(user, party),
    flight: party.flight,
  }

  Details { guests, flight, .. } = change.over(saved)
  if flight.departs() != party.flight.departs() { check_is_ahead(flight, tx.now) }

  revision = party.revision + 1
  db.parties.put(id, Party { ..party, revision, guests: Private(owner, guests), flight })
  Details { revision, guests, flight }
}

// Saves as `update` does, and gives the other parties on the flight its new date and time. The
// server finds them for itself, and moves nobody unless they're just the ones that the form named.
export mutation update_with_others(
  user: User,
  edit db: State,
  edit tx: Tx,
  id: Text,
  named: Seen<List<Passenger>>,
  change: Edit<Details>,
) -> Details {
  // The rule for the party itself. Its flight is saved as typed, and its seats and checkout stay.
  claim if succeeds {
    (old db).parties.row(id) is some(before)
      and db.parties.row(id) is some(now)
      and now.confirmed == before.confirmed
      and now.stage == before.stage
      and now.flight == result.flight
      and any Edit<Details>.over returned typed { now.flight == typed.flight }
  }

  // The rule for who moves. Each of the others on the flight gets the new date and time, and
  // nothing else changes.
  claim if succeeds and (old db).parties.row(id) is some(edited) {
    every other: Text {
      if other != id {
        if (old db).parties.row(other) is some(party)
            and has_to_move(party, edited.flight, result.flight) {
          db.parties.row(other) is some(moved) and is_retimed(party, moved, result.flight)
        } else {
          db.parties.row(other) == (old db).parties.row(other)
        }
      }
    }
  }

  // Second opinion that `has_to_move` takes in no more than it should. A party that has left, or
  // whose flight departs at another moment, is never moved, even by a call that then fails.
  claim every other: Text {
    if other != id
        and (old db).parties.row(other) is some(party)
        and db.parties.row(other) != party {
      party.stage is not :left
        and (old db).parties.row(id) is some(edited)
        and party.flight.departs() == edited.flight.departs()
        and party.flight.has_number_of(edited.flight)
    }
  }

  // Second opinion that it leaves nobody out. Unless it's a rebooking, nobody is left counting
  // down to the old time.
  claim if succeeds and (old db).parties.row(id) is some(edited) {
    every other: Text {
      if db.parties.row(other) is some(party)
          and party.stage is not :left
          and party.flight.has_number_of(edited.flight)
          and party.flight.departs() == edited.flight.departs() {
        party.flight.departs() == result.flight.departs()
          or not result.flight.has_number_of(edited.flight)
      }
    }
  }

  // For the prover, which needs these two for main.stet's claims about every change.
  claim if succeeds { old_screens.keeps_stages(old db, db) }
  claim if succeeds { old_screens.saw_any_changed_party(old db, db) }

  was = access.party_on_island(db, tx, id).flight
  saved = update(user, edit db, edit tx, id, change)

  // The party itself now has the new time, so it isn't among these.
  others = db.parties
    .all_by(it => it.on_island)
    .to_list()
    .filter(((_, party)) => party.flight.moves_with(was, saved.flight))
  named.check_unchanged(
    others.map(((other_id, party)) => Passenger { id: other_id, revision: party.revision }),
    message: "The other parties on this flight have changed, so nothing was saved. Check them, and save again.",
  )

  spec unmoved = db.parties
  for done, (other_id, party) in others {
    invariant every other: Text {
      if others[..done].any(it => it.0 == other) {
        unmoved.row(other) is some(before)
          and db.parties.row(other) is some(moved)
          and is_retimed(before, moved, saved.flight)
          and moved.revision > before.revision
      } else {
        db.parties.row(other) == unmoved.row(other)
      }
    }

    flight = party.flight.at_time_of(saved.flight)
    db.parties.put(other_id, Party { ..party, revision: party.revision + 1, flight })
  }

  saved
}

// The party is on the island and on the flight that was, which has a new date or time.
spec fn has_to_move(party: Party, was: Flight, changed: Flight) -> Bool {
  party.stage is not :left
    and party.flight.has_number_of(was)
    and (party.flight.day, party.flight.time) == (was.day, was.time)
    and changed.has_number_of(was)
    and (changed.day, changed.time) != (was.day, was.time)
}

spec fn is_retimed(party: Party, moved: Party, to: Flight) -> Bool {
  moved == Party { ..party, revision: moved.revision, flight: moved.flight }
    and moved.flight == Flight { number: party.flight.number, day: to.day, time: to.time }
}

// This is for a party that was entered by mistake.
export mutation delete(user: User, edit db: State, edit tx: Tx, seen: Seen<ListedParty>) {
  id = seen.value.id
  _ = as_it_was_seen(user, db, tx, seen)
  if db.dives.has(id) {
    fail calls.invalid("This party has dives in the log, so it can't be deleted. Mark it as left.")
  }

  if db.is_on_a_boat(id) {
    fail calls.invalid(
      "This party is on a dive boat, so it can't be deleted until the dive center takes it off."
    )
  }

  db.parties.remove(id)
}

fn check_is_ahead(flight: Flight, now: Moment) {
  if flight.departs() <= now {
    fail calls.invalid("That flight has already gone. It's now {resort_time.full(now)} here.")
  }
}
