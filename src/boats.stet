// The dive boats that are booked. A boat is kept only until it's logged or canceled.
import calls { Edit, Seen }
import time { Date }
import server/backend { Tx, User }
import ../share/boat { Boat, Booking }
import ../share/party { DiveSite }
import ../share/resort_time { ClockTime }
import ../share/roles { Role }
import ./access
import ./dives { PartyIds }
import ./state { BoatRow, State }

// The earliest end comes first.
export query booked(_user: User, db: State) -> List<Boat> {
  claim succeeds and every it: Boat {
    result.has(it) == (db.boats.row(it.id) is some(row) and it == row.boat(it.id))
  }

  claim succeeds
    and every i in 1..result.size { result[i - 1].booking.ends() <= result[i].booking.ends() }

  db.boats.all().map(row => row.value().boat(row.key())).sorted_by(it => it.booking.ends())
}

export mutation book(user: User, edit db: State, edit tx: Tx, booking: Booking) -> Text {
  claim succeeds
    == (old tx.role == Role.dive_center.rank
      and booking.ends() > old tx.now
      and every id in booking.party_ids { (old db).may_join(id, booking.ends(), old tx.now) })

  claim if succeeds { db.boats.row(result) == BoatRow { booking } }

  access.permit(tx, :change_boats)
  check_is_ahead(booking.ends(), tx.now)
  check_may_join(user, db, booking.party_ids, booking.ends(), tx.now)
  id = tx.new_id()
  db.boats.insert(id, BoatRow { booking })
  id
}

// Every part of an Edit comes from the browser, so only the booking is taken from it.
export mutation update(
  user: User,
  edit db: State,
  edit tx: Tx,
  id: Text,
  change: Edit<Boat>,
) -> Boat {
  claim if succeeds {
    (old db).boats.row(id) is some(was)
      and db.boats.row(id) is some(now)
      and (now.booking.ends() == was.booking.ends() or now.booking.ends() > old tx.now)
      and any Edit<Boat>.over returned typed { now.booking == typed.booking }
  }

  // For the prover, which needs this for `rules.boats_end_in_time`.
  claim if succeeds and (old db).boats.row(id) is some(was) {
    every party_id in result.booking.party_ids {
      was.booking.party_ids.has(party_id) and result.booking.ends() <= was.booking.ends()
        or db.may_join(party_id, result.booking.ends(), old tx.now)
    }
  }

  was = access.boat_to_change(db, tx, id)
  booking = change.over(was.boat(id)).booking
  if booking.ends() != was.booking.ends() { check_is_ahead(booking.ends(), tx.now) }
  check_may_join(user, db, booking.parties_to_check(was.booking), booking.ends(), tx.now)
  row = BoatRow { revision: was.revision + 1, booking }
  db.boats.put(id, row)
  row.boat(id)
}

export mutation cancel(edit db: State, edit tx: Tx, seen: Seen<Boat>) {
  spec seen_id = seen.value.id
  claim succeeds
    == (old tx.role == Role.dive_center.rank
      and (old db).boats.row(seen_id)?.boat(seen_id) == seen.value)

  claim if succeeds { db.boats.row(seen_id) is none }

  id = seen.value.id
  seen.check_unchanged(access.boat_to_change(db, tx, id).boat(id))
  db.boats.remove(id)
}

// Logs the dives as they really were, and ends the booking. A refusal of either saves neither.
export mutation log(
  user: User,
  edit db: State,
  edit tx: Tx,
  seen: Seen<Boat>,
  party_ids: PartyIds,
  day: Date,
  time: ClockTime,
  site: DiveSite,
) {
  // It takes a boat that's out and is as it was seen, and then any dive that the log would take.
  spec seen_id = seen.value.id
  claim succeeds
    == (old tx.role == Role.dive_center.rank
      and (old db).boats.row(seen_id)?.boat(seen_id) == seen.value
      and seen.value.booking.leaves() <= old tx.now
      and old tx.now - 168h <= resort_time.at(day, time) <= old tx.now
      and every id in party_ids { (old db).takes_dives(id, old tx.now) })

  // The boat is gone, so it can't be logged twice.
  claim if succeeds { db.boats.row(seen_id) is none }
  claim if succeeds {
    every id in party_ids {
      any dive in db.dives_of(id) { dive.ended == resort_time.at(day, time) }
    }
  }

  // No dive that a colleague has logged is lost.
  claim every id: Text {
    every dive in (old db).dives_of(id) { db.dives_of(id).has(dive) }
  }

  id = seen.value.id
  row = access.boat_to_change(db, tx, id)
  seen.check_unchanged(
    row.boat(id),
    message: "This boat has been changed since you opened this form. Close it, and open it again.",
  )

  if tx.now < row.booking.leaves() { fail calls.invalid("That boat has yet to leave.") }
  dives.log(user, edit db, edit tx, party_ids, day, time, site)
  db.boats.remove(id)
}

fn check_is_ahead(ends: Moment, now: Moment) {
  if ends <= now {
    fail calls.invalid(
      "The boat's end has to be in the future. It's now {resort_time.full(now)} here."
    )
  }
}

// The refusal names every party that's in the way.
fn check_may_join(user: User, db: State, party_ids: [Text], ends: Moment, now: Moment) {
  claim succeeds == every id in party_ids { db.may_join(id, ends, now) }

  schedule = db.schedule()
  var reasons = List<Text>()
  for id in party_ids {
    party = access.party(db, id)
    if boat.obstacle(schedule, party.bare_trip(), ends, now) is some(obstacle) {
      reasons.push("{access.guests(user, party).name} {obstacle}.")
    }
  }

  if not reasons.is_empty() {
    fail calls.invalid("The boat wasn't saved. {reasons.join(" ")}")
  }
}
