// The resorts that tests start from. A scene begins on Monday 1 March at 14:00.
import server/scenarios { TestClient }
import ../../share/party { FlightNumber }
import ../../share/timetable { daily }
import ../parties
import ../people { invited }
import ../scheduling
import ./actions { add_party, book_boat, confirm_on, details, log_dive, move_to, skip_to }

// Returns someone at the front desk, who has entered three daily seaplanes.
pub fn desk_with_timetable() -> TestClient {
  desk = invited("Aisha", :front_desk)
  desk.send(Server.scheduling.add_service(daily("TMA 101", "07:00", "07:45")))
  desk.send(Server.scheduling.add_service(daily("TMA 202", "11:30", "12:15")))
  desk.send(Server.scheduling.add_service(daily("TMA 303", "16:00", "16:45")))
  desk
}

// ## Two teams and two parties

pub data Island { desk: TestClient, dive_center: TestClient, sato: Text, rossi: Text }

// Neither has seats. So Rossi's last dive is by Wednesday 11:30, and Sato's is by Tuesday 11:30
// unless Sato is given another flight.
pub fn island(sato_flies: (Int, Str) = (3, "18:00")) -> Island {
  (desk, dive_center) = (desk_with_timetable(), invited("Bo", :dive_center))
  sato = add_party(desk, "Sato", sato_flies.0, sato_flies.1)
  Island { desk, dive_center, sato, rossi: add_party(desk, "Rossi", 4, "18:00") }
}

// "The boat" takes both to Manta Point on Tuesday, from 09:00 to 11:30.
pub fn island_with_boat() -> Island {
  found = island()
  _ = book_boat(found.dive_center, [found.sato, found.rossi])
  found
}

// It's 16:30, and Sato took the 16:00 seaplane for a flight at 23:25.
pub fn after_sato_left() -> Island {
  found = island(sato_flies: (1, "23:25"))
  confirm_on(found.desk, found.sato, "TMA 303", 1)
  skip_to(found.desk, 1, "16:10")
  move_to(found.desk, found.sato, :left)
  skip_to(found.desk, 1, "16:30")
  found
}

// Sato is confirmed on that day's 11:30 for a flight at 18:00, and may fly from 11:00.
pub fn tuesday_at(time: Str) -> Island {
  found = island(sato_flies: (2, "18:00"))
  confirm_on(found.desk, found.sato, "TMA 202", 2)
  log_dive(found.dive_center, found.sato, 1, "11:00")
  skip_to(found.desk, 2, time)
  found
}

// ## Parties that share a flight

pub data SharedFlight {
  desk: TestClient,
  sato: Text,
  rossi: Text,
  okafor: Text,
  patel: Text,
  lindqvist: Text,
}

// Sato, Rossi and Okafor are on Wednesday's EK653. Patel is on Thursday's, and Lindqvist on QR673.
pub fn shared_flight() -> SharedFlight {
  desk = desk_with_timetable()
  sato = add_party(desk, "Sato", 3, "18:00")
  rossi = add_on(desk, "Rossi", "ek 653")
  okafor = add_party(desk, "Okafor", 3, "18:00")
  patel = add_party(desk, "Patel", 4, "18:00")
  lindqvist = add_on(desk, "Lindqvist", "QR673")
  SharedFlight { desk, sato, rossi, okafor, patel, lindqvist }
}

fn add_on(desk: TestClient, name: Str, number: FlightNumber) -> Text {
  var added = details(name, 3, "18:00")
  added.flight.number = number
  desk.send(Server.parties.add(added))
}
