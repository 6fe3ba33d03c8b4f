// What it means that a change from an old screen never overwrites a newer one. main.stet claims
// this of every change, and `State.rules` has each change raise its record's revision.
//
// A `Seen` or an `Edit` holds what the caller's screen showed, and its `check_unchanged` or `over`
// returns only if that's the same as the value that it's given.
//
// The prover can't ask about calls inside an `every`, so these allow one service, boat or lost dive
// in each change, and one party with a list of the others on its flight. A mutation that changes
// more will need them widened.
import calls { Edit, Seen }
import server/password_reset
import ../share/boat { Boat }
import ../share/questions
import ../share/schedule { DiveWait, Transfer }
import ../share/timetable { Listing }
import ./departures
import ./dives
import ./parties { Details, ListedParty, Passenger }
import ./people { Standing }
import ./state { Party, State }

pub spec fn saw_any_changed_party(before: State, after: State) -> Bool {
  (every id: Text { changed_party(before, after, id) is none })
    or (any Seen<ListedParty>.check_unchanged(_, seen, _) returned _ {
      every id: Text {
        if changed_party(before, after, id) is some(was) {
          seen.id == id and seen.revision == was.revision
        }
      }
    })
    or (any Edit<Details>.over(_, seen, _) returned _ {
      every id: Text {
        if changed_party(before, after, id) is some(was) {
          seen.revision == was.revision and seen.flight == was.flight
        }
      }
    })
    or (any Edit<Details>.over(_, seen, _) returned _ {
      any Seen<List<Passenger>>.check_unchanged(_, named, _) returned _ {
        every id: Text {
          if changed_party(before, after, id) is some(was) {
            seen.revision == was.revision and seen.flight == was.flight
              or named.has(Passenger { id, revision: was.revision })
          }
        }
      }
    })
}

// The party as it was, if it has been edited or deleted.
spec fn changed_party(before: State, after: State, id: Text) -> Party? {
  if after.parties.row(id) == before.parties.row(id) { none } else { before.parties.row(id) }
}

// A screen that has missed a change to the wait or the timetable doesn't know what to ask.
pub spec fn asked_any_due_question(before: State, after: State, now: Moment) -> Bool {
  keeps_stages(before, after) or any departures.set_stage(asked: until) returned _ {
    is_enough_to_ask(until, before, after, now)
  }
}

pub spec fn keeps_stages(before: State, after: State) -> Bool {
  every id: Text {
    if before.parties.row(id) is some(was) and after.parties.row(id) is some(party) {
      party.stage == was.stage
    }
  }
}

pub spec fn is_enough_to_ask(asked: Moment?, before: State, after: State, now: Moment) -> Bool {
  every id: Text {
    if before.parties.row(id) is some(was)
        and after.parties.row(id) is some(party)
        and party.stage != was.stage {
      questions.was_asked(before.schedule(), before.trip(id, was), party.stage, now, asked)
    }
  }
}

pub spec fn saw_any_changed_service(before: State, after: State) -> Bool {
  changes_no_service_but(none, before, after)
    or (any Seen<Listing>.check_unchanged(_, seen, _) returned _ {
      changes_no_service_but(seen, before, after)
    })
    or (any Edit<Listing>.over(_, seen, _) returned _ {
      changes_no_service_but(seen, before, after)
    })
}

spec fn changes_no_service_but(seen: Listing?, before: State, after: State) -> Bool {
  every id: Text {
    if before.services.row(id) is some(was) and after.services.row(id) != was {
      seen is some(it) and it.id == id and it.revision == was.revision
    }
  }
}

pub spec fn saw_any_changed_boat(before: State, after: State) -> Bool {
  changes_no_boat_but(none, before, after)
    or (any Seen<Boat>.check_unchanged(_, seen, _) returned _ {
      changes_no_boat_but(seen, before, after)
    })
    or (any Edit<Boat>.over(_, seen, _) returned _ { changes_no_boat_but(seen, before, after) })
}

spec fn changes_no_boat_but(seen: Boat?, before: State, after: State) -> Bool {
  every id: Text {
    if before.boats.row(id) is some(was) and after.boats.row(id) != was {
      seen is some(it) and it.id == id and it.revision == was.revision
    }
  }
}

pub spec fn saw_any_changed_margin(before: State, after: State) -> Bool {
  (after.transfer == before.transfer
      or any Edit<Transfer>.over(_, seen, _) returned _ { seen == before.transfer })
    and (after.dive_wait == before.dive_wait
      or any Edit<DiveWait>.over(_, seen, _) returned _ { seen == before.dive_wait })
}

// The log has no revision, since guides add to it at the same time. A dive stays as it was logged
// until someone asks by its id to remove it.
pub spec fn named_any_lost_dive(before: State, after: State) -> Bool {
  loses_no_dive_but(none, before, after)
    or any dives.remove(dive_id: named) returned _ { loses_no_dive_but(named, before, after) }
}

spec fn loses_no_dive_but(named: Str?, before: State, after: State) -> Bool {
  every id: Text {
    every dive in (before.dives.row(id) else []) {
      after.dives.row(id)?.has(dive) == true or named == dive.id
    }
  }
}

// Accounts are kept outside the State, so its rules can't tell that a revision has to be raised.
pub spec fn saw_account(id: Str) -> Bool {
  (any Seen<Standing>.check_unchanged(_, seen, _) returned _ { seen.id == id })
    and any people.revise returned revised { revised == id }
}

pub spec fn invited(id: Str) -> Bool {
  any password_reset.invite returned member { member.id == id }
}
