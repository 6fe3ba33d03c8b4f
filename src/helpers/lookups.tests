// What a test reads back from the server.
import calls { Seen }
import server/scenarios { TestClient }
import ../../share/boat { Boat }
import ../../share/planner
import ../../share/resort_time { full, march }
import ../../share/timetable { Listing, Seaplane }
import ../boats
import ../dives
import ../history
import ../parties { ListedParty }
import ../scheduling

pub fn as_seen(client: TestClient, id: Str) -> Seen<ListedParty> {
  Seen.of(client.send(Server.parties.one(id)))
}

pub fn all_seen(client: TestClient, ids: [Text]) -> List<ListedParty> {
  ids.map(id => as_seen(client, id).value)
}

pub fn flights_of(client: TestClient, ids: [Text]) -> List<Text> {
  all_seen(client, ids).map(it => "{it.trip.flight.number} {full(it.trip.flight.departs())}")
}

pub fn plan_for(client: TestClient, id: Str) -> planner.Plan {
  (schedule, trip) = (client.send(Server.scheduling.current()), as_seen(client, id).value.trip)
  planner.plan(schedule, trip, client.send(Server.parties.time_now()))
}

pub fn dive_ends(client: TestClient, party_id: Str) -> List<Text> {
  client.send(Server.dives.of_party(party_id)).map(dive => full(dive.ended))
}

pub fn boats_of(client: TestClient) -> List<Boat> { client.send(Server.boats.booked()) }

pub fn the_boat(client: TestClient) -> Boat { copy boats_of(client)[0] }

pub fn listing_named(client: TestClient, name: Str) -> Listing {
  listings = client.send(Server.scheduling.current()).listings
  listings.first_where(it => it.service.name == name) else panic("not in the timetable")
}

pub fn seaplane_of(client: TestClient, name: Str, day: Int) -> Seaplane {
  listing_named(client, name).seaplane_on(march(day))
}

pub fn warned_of(client: TestClient) -> List<Text> {
  client.send(Server.history.warnings()).map(change => "{change.by} {change.what}")
}

pub fn history_of(client: TestClient, id: Str) -> List<Text> {
  client.send(Server.history.of_party(id)).map(change => change.what)
}

pub fn history_sizes(client: TestClient, ids: [Text]) -> List<Int> {
  ids.map(id => Int(client.send(Server.history.of_party(id)).size))
}
