import calls { Seen }
import server/access_test { Customer }
import server/scenarios { TestClient, anonymous }
import server/two_worlds
import ../share/boat { Boat, Booking }
import ../share/party { Trip }
import ../share/resort_time { clock, march }
import ../share/roles { Role }
import ../share/timetable { Listing, daily }
import ./account { signed_in }
import ./boats
import ./departures
import ./dives
import ./helpers/actions {
  add_party, book_boat, cancel, cancel_boat, confirm_on, details, edit_boat, editing, log_dive,
  logging, move_flight, move_to, moving, moving_all, retiming, set_wait,
}
import ./helpers/lookups { as_seen, listing_named, the_boat }
import ./main { play }
import ./parties { ListedParty }
import ./people { as_listed, invited }
import ./scheduling

// Everyone at the resort works on the same parties, so this is about roles. It finds each export by
// itself, and fails if one works for someone whom `refused` says it shouldn't.
test "each role is refused what isn't its job" with scenarios {
  set_time_limit(5m)
  access_test.run(play, set_up_colleagues, [:shared("/*")])
}

// This plays a scene twice, changing only a secret, and fails if any route then sends an outsider
// something different.
test "only a manager can tell what someone's email address is" with scenarios {
  set_time_limit(5m)
  two_worlds.run(play, worlds => {
    (manager, desk, diver) =
      (signed_in("admin"), invited("bo", :front_desk), invited("cy", :dive_center))
    _ = worlds.secretly_either(
      owner: manager,
      outsiders: [desk, diver, anonymous()],
      () => manager.post_call(Server.people.invite("Ann", "ann@example.com", :observer)),
      () => manager.post_call(Server.people.invite("Ann", "amy@example.com", :observer)),
    )

    do_a_days_work(desk, diver, "Sato")
    desk.send(Server.scheduling.remove_service(Seen.of(listing_named(desk, "Sato"))))
    id = add_party(desk, "Rossi", 4, "18:00")
    move_flight(desk, id, 5, "18:00")
    desk.send(Server.departures.release(as_seen(desk, id)))
    desk.send(Server.parties.delete(as_seen(desk, id)))
  })
}

test "a visitor, or someone whose account is disabled, can't tell that there's a party"
    with scenarios {
  set_time_limit(5m)
  two_worlds.run(play, worlds => {
    (manager, desk, leaver) =
      (signed_in("admin"), invited("ann", :front_desk), invited("bo", :front_desk))
    manager.send(Server.people.set_disabled(as_listed(manager, "bo"), true))
    desk.send(Server.scheduling.add_service(daily("TMA 202", "11:30", "12:15")))
    (listing, sato) = (listing_named(desk, "TMA 202"), details("Sato", 4, "18:00"))
    added = worlds.secretly(
      owner: desk,
      outsiders: [leaver, anonymous()],
      () => desk.post_call(Server.parties.add(sato)),
    )

    // They guess all that a screen would have shown.
    trip = Trip { flight: sato.flight }
    party = ListedParty { id: added.text_at(""), revision: 1, guests: sato.guests, trip }
    for outsider in [leaver, anonymous()] { try_to_change(outsider, party, listing) }
  })
}

fn try_to_change(client: TestClient, party: ListedParty, listing: Listing) {
  (seen, thursday) = (Seen.of(party), march(4))
  _ = client.post_call(moving(party, 5, "18:00"))
  _ = client.post_call(moving_all([party], 5, "18:00"))
  _ = client.post_call(Server.departures.confirm(seen, listing.seaplane_on(thursday)))
  _ = client.post_call(Server.departures.release(seen))
  _ = client.post_call(Server.departures.set_stage(seen, :left))
  _ = client.post_call(Server.parties.delete(seen))
  _ = client.post_call(Server.dives.log([party.id], march(1), clock("09:00"), ""))
  booking = Booking {
    day: march(1),
    leaving_time: clock("09:00"),
    end_time: clock("15:00"),
    party_ids: [party.id],
  }

  boat = Boat { id: party.id, revision: 1, booking }
  _ = client.post_call(Server.boats.book(booking))
  _ = client.post_call(editing(boat, it => it.site = "Manta Point"))
  _ = client.post_call(logging(boat, [party.id], "12:00", day: 1))
  _ = client.post_call(Server.boats.cancel(Seen.of(boat)))
  _ = client.post_call(Server.scheduling.add_service(listing.service))
  _ = client.post_call(retiming(listing, "11:00"))
  _ = client.post_call(Server.scheduling.set_canceled(Seen.of(listing), thursday, true))
  _ = client.post_call(Server.scheduling.remove_service(Seen.of(listing)))
}

// Each list says what may be used, so that a route that's added later is refused too.
const for_anyone = "/_calls/account/sign_in /_calls/reset/* /_calls/session /_calls/sign_out"

const for_looking = """
  /_calls/account/* /_calls/live /_calls/scheduling/current /_calls/dives/of_party
  /_calls/dives/recent /_calls/history/of_party /_calls/history/warnings /_calls/parties/one
  /_calls/parties/on_island /_calls/parties/recently_left /_calls/parties/time_now
  /_calls/boats/booked /_calls/leavers/in_transit /_calls/leavers/on_boats
  /_calls/leavers/warned_about
  """

const for_the_dive_center = "/_calls/boats/* /_calls/dives/* /_calls/scheduling/set_dive_wait"

// This is called twice, on one server.
fn set_up_colleagues(name: Str) -> Customer {
  (manager, desk) = (signed_in("admin"), invited(name, :front_desk))
  (diver, observer) = (invited("diver-{name}", :dive_center), invited("host-{name}", :observer))
  (signed_out, leaver) = (invited("old-{name}", :front_desk), invited("left-{name}", :front_desk))
  expect signed_out.post("/_calls/sign_out", "").status() == 204
  for role in [Role.dive_center, Role.manager, Role.front_desk] {
    manager.send(Server.people.set_role(as_listed(manager, "left-{name}"), role))
  }

  manager.send(Server.people.set_disabled(as_listed(manager, "left-{name}"), true))
  do_a_days_work(desk, diver, name)

  everything_but = "/_calls/* except {for_anyone}"
  Customer {
    people: [desk, diver, observer],
    staff: [manager],
    staff_only: ["/_calls/people/*"],
    refused: [
      (signed_out, everything_but),
      (leaver, everything_but),
      (observer, "{everything_but} {for_looking}"),
      (manager, "{everything_but} {for_looking} /_calls/people/*"),
      (diver, "{everything_but} {for_looking} {for_the_dive_center} /_calls/history/acknowledge"),
      (desk, "{for_the_dive_center} except {for_looking}"),
    ],
  }
}

// This leaves something for every route to read or change.
fn do_a_days_work(desk: TestClient, diver: TestClient, name: Str) {
  desk.send(Server.scheduling.add_service(daily(name, "11:30", "12:15")))
  _ = desk.send(retiming(listing_named(desk, name), "11:00"))
  set_wait(diver, 18)
  for _ in 0..2 { _ = add_party(desk, name, 6, "18:00") }
  on_saturday = desk.send(Server.parties.on_island()).filter(it => it.trip.flight.day == march(6))
  _ = desk.send(moving_all(on_saturday, 7, "01:30"))
  id = add_party(desk, name, 4, "18:00")
  confirm_on(desk, id, name, 3)
  cancel(desk, name, 2)
  for time in ["09:00", "11:00"] { log_dive(diver, id, 1, time) }
  diver.send(Server.dives.remove(id, diver.send(Server.dives.of_party(id))[0].id))
  leaver = add_party(desk, name, 1, "23:25")
  move_to(desk, leaver, :left)
  log_dive(diver, leaver, 1, "12:00")
  _ = book_boat(diver, [id], day: 1, leaves: "09:00", ends: "15:00")
  diver.send(logging(the_boat(diver), [id, leaver], "12:00", day: 1))
  for _ in 0..2 { _ = book_boat(diver, [id]) }
  cancel_boat(diver)
  edit_boat(diver, it => it.site = name)
}
