// What the server saves, and how it's read. Rows are held in memory, and each change is synced to a
// log on disk before the reply is sent.
import time { Date }
import server/members
import server/private_rows { Private }
import server/saved_state
import server/store
import ../share/boat { Boat, Booking }
import ../share/effects { Effect }
import ../share/outing { Outing }
import ../share/party { DiveSite, Flight, Guests, Stage, Trip }
import ../share/roles { Role }
import ../share/schedule { DiveWait, Schedule, Transfer }
import ../share/timetable { Listing, Seaplane, Service }
import ./recording
import ./rules

// A form shows the message that follows each `where`.
pub type UserName = Text
  where not it.is_blank() and it.char_count() <= 100, "Enter a name of up to 100 characters."

// Who the guests are is private, so the rules and the planning never see it. `revision` goes up
// with each change, which gives away an old screen even if a value was changed and changed back.
pub data Party {
  revision: Int = 1,
  guests: Private<Guests>,
  flight: Flight,
  confirmed: Seaplane? = none,
  stage: Stage = :staying,
}

// It leaves out the party's dives and boats, neither of which moves a deadline.
pub fn Party.bare_trip(self) -> Trip {
  Trip { flight: @flight, confirmed: @confirmed, stage: @stage }
}

// Each party is in one of these, under the time of its flight.
pub data PartyIndexes { on_island: store.Index<Moment>, left: store.Index<Moment> }

pub PartyIndexes is store.Indexes<Text, Party> {
  fn add_keys(edit self, _id: Text, party: Party) {
    departs = party.flight.departs()
    if party.stage is :left { @left.add(departs) } else { @on_island.add(departs) }
  }
}

pub data ServiceRow { revision: Int = 1, service: Service, canceled_on: List<Date> = [] }

pub fn ServiceRow.listing(self, id: Str) -> Listing {
  Listing { id, revision: @revision, service: @service, canceled_on: @canceled_on }
}

pub data Dive { id: Text, ended: Moment, site: DiveSite, logged_by: Text }

pub data BoatRow { revision: Int = 1, booking: Booking }

pub fn BoatRow.boat(self, id: Str) -> Boat { Boat { id, revision: @revision, booking: @booking } }

// Each boat is under the id of every party on it.
pub data BoatIndexes { aboard: store.Index<Text> }

pub BoatIndexes is store.Indexes<Text, BoatRow> {
  fn add_keys(edit self, _id: Text, row: BoatRow) {
    // For the prover.
    claim every id: Text {
      @aboard.has(id) == ((old @aboard).has(id) or row.booking.party_ids.has(id))
    }

    for party_id in row.booking.party_ids { @aboard.add(party_id) }
  }
}

// One change in a party's history. `by` is a user's id, and `what` says what they did.
pub data Entry { at: Moment, by: Text, what: Text, effect: Effect }

// The warnings that outlast a party's leaving, by its id. So no screen reads through the history
// of every party that has ever left.
pub data HistoryIndexes { lasting: store.Index<Text> }

pub HistoryIndexes is store.Indexes<(Text, Text), Entry> {
  fn add_keys(edit self, key: (Text, Text), entry: Entry) {
    if entry.effect.outlasts_leaving() { @lasting.add(key.0) }
  }
}

pub type History = store.Table<(Text, Text), Entry, store.InMemory, HistoryIndexes>

pub type State {
  // By user id. Show these to others, and not email addresses.
  pub names: store.Table<Text, UserName> = store.Table(),
  pub account_revisions: store.Table<Text, Int> = store.Table(),  // by user id, once it has changed
  pub parties: store.Table<Text, Party, store.InMemory, PartyIndexes> = store.Table(),  // by id
  pub dives: store.Table<Text, List<Dive>> = store.Table(),  // by party id
  pub services: store.Table<Text, ServiceRow> = store.Table(),  // by id
  pub transfer: Transfer = Transfer {},
  pub dive_wait: DiveWait = DiveWait {},
  pub history: History = store.Table(),  // by party id and entry id

  // Who acknowledged a warning, by its entry's id and their team's rank.
  pub acknowledged: store.Table<(Text, Int), Text> = store.Table(),
  pub boats: store.Table<Text, BoatRow, store.InMemory, BoatIndexes> = store.Table(),  // by id
}

pub State is store.Tables

pub fn State.revision_of_account(self, id: Str) -> Int { @account_revisions.get(id) else 1 }

// The saved timetable has this seaplane, at just these times, and it isn't canceled.
pub spec fn State.flies(self, seaplane: Seaplane) -> Bool {
  @services.row(seaplane.service_id) is some(row)
    and timetable.is_flown_by(row.service, row.canceled_on, seaplane)
}

pub fn State.schedule(self) -> Schedule {
  claim result.transfer == @transfer and result.dive_wait == @dive_wait
  claim timetable.has_unique_ids(result.listings)
  claim every it: Seaplane { timetable.is_in_timetable(result.listings, it) == @flies(it) }

  listings = @services.all().map(row => row.value().listing(row.key()))
  Schedule { listings, transfer: @transfer, dive_wait: @dive_wait }
}

pub spec fn State.is_on_island(self, id: Str) -> Bool {
  @parties.row(id) is some(party) and party.stage is not :left
}

pub spec fn State.has_left(self, id: Str) -> Bool { @parties.row(id)?.stage is some(:left) }

pub fn State.ids_on_island(self) -> List<Text> {
  // For the prover.
  claim every id: Text { result.has(id) == @is_on_island(id) }

  @parties.all_by(it => it.on_island).keys()
}

// The party is on the island, or has left for a flight that has yet to depart.
pub spec fn State.takes_dives(self, id: Str, now: Moment) -> Bool {
  @parties.row(id) is some(party) and (party.stage is not :left or now < party.flight.departs())
}

// The parties that have left, and whose flights have yet to depart.
pub fn State.ids_in_transit(self, now: Moment) -> List<Text> {
  // For the prover.
  claim every id: Text {
    result.has(id) == (@takes_dives(id, now) and not @is_on_island(id))
  }

  @parties.all_by(it => it.left).after(now).keys()
}

pub fn State.dives_of(self, party_id: Str) -> List<Dive> {
  // For the prover.
  claim result == (@dives.row(party_id) else [])

  @dives.get(party_id) else []
}

// A party that's on several boats is here more than once.
pub fn State.ids_on_boats(self) -> List<Text> {
  // For the prover.
  claim every id: Text {
    result.has(id) == any boat_id: Text { @boats.row(boat_id)?.booking.party_ids.has(id) == true }
  }

  @boats.all().values().flat_map(row => row.booking.party_ids)
}

pub fn State.is_on_a_boat(self, party_id: Str) -> Bool { not @outings_of(party_id).is_empty() }

pub fn State.outings_of(self, party_id: Str) -> List<Outing> {
  claim every it: Outing {
    result.has(it)
      == (@boats.row(it.boat_id) is some(row)
        and row.booking.party_ids.has(party_id)
        and it == row.booking.outing(it.boat_id))
  }

  @boats
    .all_with_key(it => it.aboard, party_id)
    .to_list()
    .map(((id, row)) => row.booking.outing(id))
}

pub spec fn State.may_join(self, id: Str, ends: Moment, now: Moment) -> Bool {
  @parties.row(id) is some(party) and boat.may_join(@schedule(), party.bare_trip(), ends, now)
}

pub fn State.trip(self, party_id: Str, party: Party) -> Trip {
  claim result.flight == party.flight and result.confirmed == party.confirmed
  claim result.stage == party.stage and result.boats == @outings_of(party_id)

  // No dive in the log is left out, and none is made up.
  claim every ended: Moment {
    result.dive_ends.has(ended)
      == (@dives.row(party_id) is some(log) and any dive in log { dive.ended == ended })
  }

  dive_ends = @dives_of(party_id).map(dive => dive.ended)
  Trip {
    flight: party.flight,
    confirmed: party.confirmed,
    stage: party.stage,
    dive_ends,
    boats: @outings_of(party_id),
  }
}

pub const database = saved_state.Database<State>.new()

// Users sign in with an email address that they've shown is theirs. Their session is in a cookie.
pub const store_options: saved_state.Options = saved_state.Options {
  members: members.Options {
    token_transport: :cookie,
    names: :confirmed_emails,
    // This lets one manager disable another who has left.
    top_role: Role.manager.rank,
  },
}

pub State is saved_state.Stored {
  keeps_members = true
  keeps_jobs = true
  staff_role = Role.manager.rank  // The lowest rank for an export that takes `Staff`.

  // The store runs this in every change, whichever mutation made it.
  fn add_to_change(before: State, edit after: State, edit tx: saved_state.Tx) {
    // It saves a warning for each party whose plan the change hurts, and for no other.
    claim every id: Text {
      recording.has_new_warning((old after).history, after.history, id)
        == recording.hurts_party(before, old after, id, old tx.now)
    }

    // One about a party that had already left is of the kind that the teams are still shown.
    claim every key: (Text, Text) {
      if before.has_left(key.0) and after.has_left(key.0) and (old after).history.row(key) is none {
        if after.history.row(key) is some(entry) and entry.effect.is_warning() {
          entry.effect.outlasts_leaving()
        }
      }
    }

    // It changes nothing but the history.
    claim identical(after, State { ..old after, history: after.history })

    recording.add_entries(edit after.history, recording.new_entries(before, after, tx), edit tx)
  }

  // This runs after every change, whichever mutation made it. If a rule is broken, nothing is
  // saved. Each `proved require` has `stet prove` show that no mutation can break its rule.
  fn rules(before: State, after: State, edit tx: saved_state.Tx) {
    // A new table won't compile until it's listed here, so that it isn't left without a rule.
    State {
      names: _,
      account_revisions: _,
      parties: _,
      dives: _,
      services: _,
      transfer: _,
      dive_wait: _,
      history: _,
      acknowledged: _,
      boats: _,
    } = after

    tx.guard_rule(
      "only a manager can set someone else's name",
      rules.only_managers_name_others(before, after, tx),
    )

    only_desk_changes_flights = tx.keeps_rule(
      "only the front desk changes flights and seaplanes",
      rules.only_desk_changes_flights(before, after, tx),
    )
    proved require only_desk_changes_flights

    only_dive_center_changes_dives = tx.keeps_rule(
      "only the dive center changes dives, boats and the wait",
      rules.only_dive_center_changes_dives(before, after, tx),
    )
    proved require only_dive_center_changes_dives

    revisions_rise =
      tx.keeps_rule("each change raises its record's revision", rules.revisions_rise(before, after))
    proved require revisions_rise

    confirmed_seaplanes_work = tx.keeps_rule(
      "only a seaplane that works is confirmed",
      rules.confirmed_seaplanes_work(before, after, tx),
    )
    proved require confirmed_seaplanes_work

    boats_end_in_time = tx.keeps_rule(
      "nobody is put on a boat that ends after their last dive",
      rules.boats_end_in_time(before, after, tx),
    )
    proved require boats_end_in_time

    divers_are_never_deleted = tx.keeps_rule(
      "a party that has dived or is on a boat isn't deleted",
      rules.divers_are_never_deleted(before, after),
    )
    proved require divers_are_never_deleted

    leavers_only_come_back = tx.keeps_rule(
      "a party that has left can only be brought back",
      rules.leavers_only_come_back(before, after),
    )
    proved require leavers_only_come_back

    dives_are_final_once_flown = tx.keeps_rule(
      "a party's dives are final once it has left and flown",
      rules.dives_are_final_once_flown(before, after, tx),
    )
    proved require dives_are_final_once_flown

    history_only_grows =
      tx.keeps_rule("the history is never rewritten", rules.history_only_grows(before, after, tx))
    proved require history_only_grows

    teams_acknowledge_for_themselves = tx.keeps_rule(
      "a team acknowledges a warning only for itself",
      rules.teams_acknowledge_for_themselves(before, after, tx),
    )
    proved require teams_acknowledge_for_themselves
  }
}
