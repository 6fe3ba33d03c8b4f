// These tests break each rule in `State.rules` on purpose. The mutations never do, so nothing else
// would notice if a rule were weakened or removed. The same works for a rule that you add.
import server/private_rows { Private }
import ../share/boat { Booking }
import ../share/effects { Effect }
import ../share/party { Guests, Stage }
import ../share/planner { flying_home, three_a_day }
import ../share/resort_time { clock, march, march_at }
import ../share/schedule { DiveWait, Transfer }
import ./state { BoatRow, Dive, Entry, ServiceRow }

// The Satos fly at 18:00 on Thursday, so the 11:30 seaplane is their last.
fn sample_state() -> State {
  var sample = State {}
  for listing in three_a_day().listings {
    sample.services.insert(listing.id, ServiceRow { service: listing.service })
  }

  guests = Private("resort", Guests { name: "Sato", villa: "12" })
  sample.parties.insert("sato", Party { guests, flight: flying_home(4, "18:00").flight })
  sample
}

fn dived_at(ended: Moment) -> State {
  var sample = sample_state()
  sample.dives.put("sato", [Dive { id: "1", ended, site: "", logged_by: "bo" }])
  sample
}

// It takes the Satos out on that day of March.
fn boat_for_sato(day: Int, leaves: Str, ends: Str) -> BoatRow {
  BoatRow {
    booking: Booking {
      day: march(day),
      leaving_time: clock(leaves),
      end_time: clock(ends),
      party_ids: ["sato"],
    },
  }
}

fn booked_on(row: BoatRow) -> State {
  var sample = sample_state()
  sample.boats.put("1", row)
  sample
}

// Returns whether the rules let Ann make this edit, at 14:00 on Monday.
fn is_allowed(role: Role, before: State = sample_state(), make_edit: fn(edit State)) -> Bool {
  var after = copy before, tx = saved_state.fake_tx("ann", march_at(1, "14:00"), role.rank)
  make_edit(edit after)
  saved_state.run_rules(before, after, edit tx)
  tx.broken_rule is none
}

fn revise_party(edit current: State, change: fn(edit Party)) {
  _ = current.parties.update("sato", party => {
    party.revision += 1
    change(edit party)
  })
}

fn confirm(edit current: State, service: Str, day: Int) {
  seaplane = timetable.find(three_a_day().listings, service, march(day))
  revise_party(edit current, party => party.confirmed = seaplane)
}

test "only a manager can set someone else's name" {
  role = each(Role.all)
  expect is_allowed(role, current => current.names.put("ann", "Ann"))
  expect is_allowed(role, current => current.names.put("bo", "Bo")) == (role is :manager)
}

test "only the front desk changes flights and seaplanes" {
  role = each(Role.all)
  is_desk = role is :front_desk
  expect is_allowed(role, current => revise_party(edit current, it => it.flight.day = march(5)))
    == is_desk
  expect is_allowed(role, current => current.parties.remove("sato")) == is_desk
  expect is_allowed(role, current => current.services.remove("A")) == is_desk
  expect is_allowed(role, current => current.transfer = Transfer { revision: 2 }) == is_desk
}

test "only the dive center changes dives, boats and the wait" {
  role = each(Role.all)
  is_theirs = role is :dive_center
  expect is_allowed(role, current => current.dives.put("sato", [])) == is_theirs
  expect is_allowed(
    role,
    before: dived_at(march_at(1, "10:00")),
    current => current.dives.remove("sato"),
  ) == is_theirs
  expect is_allowed(role, current => current.dive_wait = DiveWait { revision: 2 }) == is_theirs

  row = boat_for_sato(2, "09:00", "11:30")
  expect is_allowed(role, current => current.boats.put("1", row)) == is_theirs
  expect is_allowed(role, before: booked_on(row), current => current.boats.remove("1")) == is_theirs
}

test "each change raises its record's revision" {
  expect not is_allowed(:front_desk, current => {
    _ = current.parties.update("sato", party => party.stage = :left)
  })

  expect not is_allowed(:front_desk, current => {
    _ = current.services.update("A", row => row.canceled_on.push(march(2)))
  })

  expect not is_allowed(:front_desk, current => current.transfer.connection_minutes = 90)
  expect not is_allowed(:dive_center, current => current.dive_wait.hours = 18)
  expect not is_allowed(:dive_center, before: booked_on(boat_for_sato(2, "09:00", "11:30")), it => {
    it.boats.put("1", boat_for_sato(2, "09:00", "11:00"))
  })

  var revised = sample_state()
  revised.account_revisions.put("bo", 3)
  expect is_allowed(:manager, before: revised, current => current.account_revisions.put("bo", 4))
  expect not is_allowed(:manager, before: revised, it => it.account_revisions.put("bo", 2))
  expect not is_allowed(:manager, before: revised, it => it.account_revisions.remove("bo"))
}

test "only a seaplane that works is confirmed" {
  expect is_allowed(:front_desk, current => confirm(edit current, "B", 4))
  expect not is_allowed(:front_desk, current => confirm(edit current, "C", 4))
  expect not is_allowed(:front_desk, current => confirm(edit current, "B", 1))

  dived = dived_at(march_at(1, "12:00"))
  expect is_allowed(:front_desk, before: dived, current => confirm(edit current, "C", 2))
  expect not is_allowed(:front_desk, before: dived, current => confirm(edit current, "B", 2))
}

test "the latest dive counts against a confirmation, wherever it is in the log" {
  var dived = dived_at(march_at(1, "06:00"))
  late = Dive { id: "2", ended: march_at(1, "11:31"), site: "", logged_by: "bo" }
  _ = dived.dives.update("sato", log => log.insert(each(0, 1), late))
  expect not is_allowed(:front_desk, before: dived, current => confirm(edit current, "B", 2))
  expect is_allowed(:front_desk, before: dived, current => confirm(edit current, "C", 2))
}

test "a seaplane that's canceled, retimed or off the timetable isn't confirmed" {
  var changed = sample_state()
  match each("canceled", "retimed", "removed") {
    "canceled" => _ = changed.services.update("B", row => row.canceled_on.push(march(4)))
    "retimed" => _ = changed.services.update("B", row => row.service.takeoff = clock("11:00"))
    else => changed.services.remove("B")
  }

  expect not is_allowed(:front_desk, before: changed, current => confirm(edit current, "B", 4))
  expect is_allowed(:front_desk, before: changed, current => confirm(edit current, "A", 4))
}

test "a boat counts against a confirmation from the minute that it leaves" {
  (leaves, ends) = (each("14:00", "14:01"), each("16:00", "16:01"))
  before = booked_on(boat_for_sato(1, leaves, ends))
  expect is_allowed(:front_desk, before: before, current => confirm(edit current, "C", 2))
    == (leaves == "14:01" or ends == "16:00")
}

test "nobody is put on a boat that ends after their last dive" {
  (ends, stage) = (each("11:30", "11:31"), each(Stage.all))
  var before = sample_state()
  revise_party(edit before, party => party.stage = stage)
  expect is_allowed(
    :dive_center,
    before: before,
    it => it.boats.put("1", boat_for_sato(3, "09:00", ends)),
  ) == (ends == "11:30" and stage is :staying)
}

test "a boat that's already too late may be changed, but not to end later" {
  (before, ends) = (booked_on(boat_for_sato(3, "09:00", "12:00")), each("11:59", "12:00", "12:01"))
  changed = BoatRow { ..boat_for_sato(3, "08:00", ends), revision: 2 }
  expect is_allowed(:dive_center, before: before, it => it.boats.put("1", changed))
    == (ends != "12:01")
}

test "a party that has dived or is on a boat isn't deleted" {
  before = each(dived_at(march_at(1, "12:00")), booked_on(boat_for_sato(2, "09:00", "11:30")))
  expect not is_allowed(:front_desk, before: before, current => current.parties.remove("sato"))
}

test "a party that has left can only be brought back" {
  var left = dived_at(march_at(1, "12:00"))
  revise_party(edit left, party => party.stage = :left)
  expect is_allowed(
    :front_desk,
    before: left,
    current => revise_party(edit current, it => it.stage = :staying),
  )
  expect not is_allowed(
    :front_desk,
    before: left,
    current => revise_party(edit current, it => it.flight.day = march(5)),
  )
}

test "a party's dives are final once it has left and flown" {
  (stage, time) = (each(Stage.all), each("14:00", "14:01"))
  var before = dived_at(march_at(1, "12:00"))
  revise_party(edit before, party => {
    party.stage = stage
    party.flight = flying_home(1, time).flight
  })

  is_final = stage is :left and time == "14:00"
  expect is_allowed(:dive_center, before: before, it => it.dives.remove("sato")) != is_final
  expect not is_allowed(:dive_center, before: before, it => it.dives.put("nobody", []))
}

test "the history is never rewritten" {
  entry = Entry {
    at: march_at(1, "09:00"),
    by: "ann",
    what: "did it",
    effect: Effect { before: none, after: none, new_problems: [] },
  }

  var before = sample_state()
  before.history.insert(("sato", "1"), entry)
  role = each(Role.all)
  expect not is_allowed(role, before: before, current => current.history.remove(("sato", "1")))
  expect not is_allowed(role, before: before, current => current.history.put(("sato", "1"), Entry {
    ..entry,
    by: "bo",
  }))
}

test "an entry is only made in its maker's name, at the time" {
  (by, at) = (each("ann", "bo"), march_at(1, each("14:00", "13:59")))
  entry = Entry {
    at,
    by,
    what: "did it",
    effect: Effect { before: none, after: none, new_problems: [] },
  }

  expect is_allowed(:front_desk, current => current.history.insert(("sato", "1"), entry))
    == (by == "ann" and at == march_at(1, "14:00"))
}

test "a team acknowledges a warning only for itself" {
  key = ("1", Role.dive_center.rank)
  expect is_allowed(:dive_center, current => current.acknowledged.put(key, "ann"))
  expect not is_allowed(:dive_center, current => current.acknowledged.put(key, "bo"))
  expect not is_allowed(:front_desk, current => current.acknowledged.put(key, "ann"))
}
