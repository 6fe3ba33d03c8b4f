// Seeing a party off: its seats on a seaplane, its checkout and its leaving. Each of these is
// refused if anything about the party has changed since it was shown, even a new dive.
import calls { Seen }
import server/backend { Tx, User }
import ../share/party { Stage }
import ../share/planner { Verdict }
import ../share/questions
import ../share/roles { Role }
import ../share/timetable { Seaplane }
import ./access
import ./old_screens
import ./parties { ListedParty }
import ./state { Party, State }

// Any seaplane that works will do, since the latest may be full.
export mutation confirm(
  user: User,
  edit db: State,
  edit tx: Tx,
  seen: Seen<ListedParty>,
  seaplane: Seaplane,
) {
  // The front desk can confirm any seaplane that works, from a screen that's up to date.
  spec seen_id = seen.value.id
  claim succeeds
    == (old tx.role == Role.front_desk.rank
      and (old db).parties.row(seen_id) is some(was)
      and was.stage is not :left
      and seen.value == parties.listed(user, old db, seen_id, was)
      and planner.is_workable(
        (old db).schedule(),
        (old db).trip(seen_id, was),
        seaplane,
        old tx.now,
      ))

  claim if succeeds {
    (old db).parties.row(seen_id) is some(was)
      and db.parties.row(seen_id)
        == Party { ..was, revision: was.revision + 1, confirmed: seaplane }
  }

  id = seen.value.id
  var party = parties.as_it_was_seen(user, db, tx, seen)
  if timetable.find(db.schedule().listings, seaplane.service_id, seaplane.day) != seaplane {
    fail calls.invalid("That seaplane has just been changed or canceled. Please choose again.")
  }

  party.confirmed = seaplane
  verdict = planner.judge(db.schedule(), db.trip(id, party), seaplane, tx.now)
  if refusal(verdict) is some(reason) { fail calls.invalid(reason) }
  save(edit db, id, party)
}

table refusal(verdict: Verdict) -> Str? {
  :works               => none
  :gone                => "That seaplane has already taken off."
  :lands_too_late      => "That seaplane lands too late to leave the full time to connect."
  :too_soon_after_dive => "That seaplane takes off before this party's wait after diving is over."
}

// The party goes back to the seaplane that's suggested.
export mutation release(user: User, edit db: State, edit tx: Tx, seen: Seen<ListedParty>) {
  claim if succeeds {
    (old db).parties.row(seen.value.id) is some(was)
      and db.parties.row(seen.value.id)
        == Party { ..was, revision: was.revision + 1, confirmed: none }
  }

  party = parties.as_it_was_seen(user, db, tx, seen)
  save(edit db, seen.value.id, Party { ..party, confirmed: none })
}

// A party can go to any stage from any other, since it may leave by boat, or be brought back.
// `asked` is the end of the wait that the question beforehand gave, if there was one.
export mutation set_stage(
  user: User,
  edit db: State,
  edit tx: Tx,
  seen: Seen<ListedParty>,
  stage: Stage,
  asked: Moment? = none,
) {
  // Nothing else stops the front desk, whatever has happened to the wait or the timetable.
  spec seen_id = seen.value.id
  claim succeeds
    == (old tx.role == Role.front_desk.rank
      and (old db).parties.row(seen_id) is some(was)
      and seen.value == parties.listed(user, old db, seen_id, was)
      and questions.was_asked(
        (old db).schedule(),
        (old db).trip(seen_id, was),
        stage,
        old tx.now,
        asked,
      ))

  claim if succeeds {
    (old db).parties.row(seen.value.id) is some(was)
      and db.parties.row(seen.value.id) == Party { ..was, revision: was.revision + 1, stage }
  }

  // For the prover, which needs this for main.stet's claim about every change.
  claim if succeeds { old_screens.is_enough_to_ask(asked, old db, db, old tx.now) }

  id = seen.value.id
  access.permit(tx, :change_parties)
  party = access.party(db, id)
  seen.check_unchanged(parties.listed(user, db, id, party))
  if questions.due(db.schedule(), db.trip(id, party), stage, tx.now) is some(clear) {
    if not (asked is some(it) and it >= clear) {
      fail calls.invalid(
        "Something has changed that affects their wait after diving, so nothing was saved. Check it, and press again."
      ).with_code("changed_elsewhere")
    }
  }

  save(edit db, id, Party { ..party, stage })
}

fn save(edit db: State, id: Str, take party: Party) {
  party.revision += 1
  db.parties.put(id, party)
}
