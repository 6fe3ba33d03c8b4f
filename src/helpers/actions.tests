// What a test does through the server. A name that ends in -ing returns the call without sending
// it, so that it can be sent late, twice, or at the same time as another.
import calls { Edit, Seen }
import server/scenarios { TestClient }
import ../../share/boat { Aboard, Boat, Booking }
import ../../share/party { Flight, Guests, Stage }
import ../../share/questions
import ../../share/resort_time { clock, march, march_at }
import ../../share/schedule { DiveWait, Transfer }
import ../../share/timetable { Listing }
import ../boats
import ../departures
import ../dives { PartyIds }
import ../history
import ../parties { Details, ListedParty, Passenger }
import ../scheduling
import ./lookups { as_seen, listing_named, seaplane_of, the_boat }

// Sets the resort's clock to the start of that minute.
pub fn skip_to(client: TestClient, day: Int, time: Str) {
  scenarios.move_clock(march_at(day, time) - client.send(Server.parties.time_now()))
}

pub fn acknowledging_all(client: TestClient) -> calls.ExportCall<()> {
  Server.history.acknowledge(client.send(Server.history.warnings()).map(change => change.entry))
}

// ## Parties

pub fn details(name: Str, day: Int, time: Str) -> Details {
  flight = Flight { number: "EK653", day: march(day), time: clock(time) }
  Details { guests: Guests { name, villa: "12" }, flight }
}

// Returns the party's id.
pub fn add_party(desk: TestClient, name: Str, day: Int, time: Str) -> Text {
  desk.send(Server.parties.add(details(name, day, time)))
}

pub fn form_of(party: ListedParty) -> Details {
  Details { revision: party.revision, guests: party.guests, flight: party.trip.flight }
}

fn flight_edit(party: ListedParty, day: Int, time: Str) -> Edit<Details> {
  flight = Flight { ..party.trip.flight, day: march(day), time: clock(time) }
  Edit.of(form_of(party), Details { ..form_of(party), flight })
}

pub fn moving(party: ListedParty, day: Int, time: Str) -> calls.ExportCall<Details> {
  Server.parties.update(party.id, flight_edit(party, day, time))
}

// The form is the first party's, and names the rest.
pub fn moving_all(seen: [ListedParty], day: Int, time: Str) -> calls.ExportCall<Details> {
  named = seen[1..].map(it => Passenger { id: it.id, revision: it.revision })
  Server.parties.update_with_others(seen[0].id, Seen.of(named), flight_edit(seen[0], day, time))
}

pub fn move_flight(desk: TestClient, id: Str, day: Int, time: Str) {
  _ = desk.send(moving(desk.send(Server.parties.one(id)), day, time))
}

pub fn confirm_on(desk: TestClient, id: Str, name: Str, day: Int) {
  desk.send(Server.departures.confirm(as_seen(desk, id), seaplane_of(desk, name, day)))
}

// This says yes to any question.
pub fn move_to(desk: TestClient, id: Str, stage: Stage) {
  (seen, schedule) = (as_seen(desk, id), desk.send(Server.scheduling.current()))
  asked = questions.due(schedule, seen.value.trip, stage, desk.send(Server.parties.time_now()))
  desk.send(Server.departures.set_stage(seen, stage, asked))
}

// ## The timetable and the margins

pub fn cancel(desk: TestClient, name: Str, day: Int, is_canceled: Bool = true) {
  seen = Seen.of(listing_named(desk, name))
  desk.send(Server.scheduling.set_canceled(seen, march(day), is_canceled))
}

pub fn retiming(listing: Listing, takeoff: Str) -> calls.ExportCall<Listing> {
  var changed = copy listing
  changed.service.takeoff = clock(takeoff)
  Server.scheduling.update_service(listing.id, Edit.of(listing, changed))
}

pub fn set_connection(desk: TestClient, minutes: Int) {
  saved = desk.send(Server.scheduling.current()).transfer
  _ = desk.send(Server.scheduling.set_transfer(Edit.of(saved, Transfer {
    ..saved,
    connection_minutes: minutes,
  })))
}

pub fn set_wait(dive_center: TestClient, hours: Int) {
  saved = dive_center.send(Server.scheduling.current()).dive_wait
  _ = dive_center.send(Server.scheduling.set_dive_wait(Edit.of(saved, DiveWait { ..saved, hours })))
}

// ## Dives and boats

pub fn log_dive(client: TestClient, party_id: Str, day: Int, time: Str, site: Str = "") {
  client.send(Server.dives.log([party_id], march(day), clock(time), site))
}

pub fn log_dive_at(client: TestClient, party_ids: PartyIds, ended: Moment) {
  client.send(
    Server.dives.log(party_ids, resort_time.day_of(ended), resort_time.clock_of(ended), "")
  )
}

pub fn book_boat(
  client: TestClient,
  party_ids: Aboard,
  day: Int = 2,
  leaves: Str = "09:00",
  ends: Str = "11:30",
  site: Str = "Manta Point",
) -> Text {
  client.send(Server.boats.book(Booking {
    day: march(day),
    leaving_time: clock(leaves),
    end_time: clock(ends),
    site,
    party_ids,
  }))
}

pub fn editing(seen: Boat, change: fn(edit Booking)) -> calls.ExportCall<Boat> {
  var changed = copy seen
  change(edit changed.booking)
  Server.boats.update(seen.id, Edit.of(seen, changed))
}

pub fn edit_boat(client: TestClient, change: fn(edit Booking)) {
  _ = client.send(editing(the_boat(client), change))
}

pub fn cancel_boat(client: TestClient) {
  client.send(Server.boats.cancel(Seen.of(the_boat(client))))
}

pub fn logging(seen: Boat, party_ids: PartyIds, time: Str, day: Int = 2) -> calls.ExportCall<()> {
  Server.boats.log(Seen.of(seen), party_ids, march(day), clock(time), seen.booking.site)
}
