// A resort with realistic data, to look at and to lay out. To take a picture of it:
//
//     stet eval src/screens/busy_day.tests <<'END'
//     play(() => busy_day().desk.open_tab("/").screenshot("board"))
//     END
import test_tabs { BoundingBox, css }
import server/scenarios { TestClient }
import ../../share/party { Flight, Guests }
import ../../share/resort_time { clock, march }
import ../../share/timetable { Service, daily }
import ../helpers/actions { book_boat, cancel, confirm_on, details, log_dive }
import ../helpers/resorts { desk_with_timetable }
import ../main { play }
import ../parties { Details }
import ../people { invited }
import ../scheduling

with scenarios, test_tabs

data Resort { desk: TestClient, dive_center: TestClient, party_ids: List<Text> }

const arrivals: [(Str, Str, Int, Str, Int, Str)] = [
  ("Lindqvist", "W14", 2, "QR673", 1, "20:15"),
  ("Okafor family", "B03", 5, "EK653", 2, "15:40"),
  ("Hiroshi & Mei Sato", "W22", 2, "SQ431", 2, "23:25"),
  ("Dr. Müller-Lüdenscheidt", "B11", 1, "TK731", 2, "22:10"),
  ("Rossi", "W07", 4, "EY377", 3, "02:20"),
  ("Fernández honeymoon", "S01", 2, "BA060", 4, "11:45"),
  ("Patel", "B18", 3, "AI2240", 6, "19:00"),
]

fn busy_day() -> Resort {
  (desk, dive_center) = (desk_with_timetable(), invited("Ibrahim", :dive_center))
  weekly = Service {
    ..daily("Manta 410", "13:45", "14:35"),
    weekdays: [:tuesday, :thursday, :saturday],
  }

  desk.send(Server.scheduling.add_service(weekly))
  party_ids = arrivals.map(((name, villa, headcount, number, day, time)) => {
    flight = Flight { number, day: march(day), time: clock(time) }
    desk.send(Server.parties.add(Details { guests: Guests { name, villa, headcount }, flight }))
  })

  confirm_on(desk, party_ids[0], "TMA 303", 1)
  confirm_on(desk, party_ids[1], "TMA 202", 2)
  confirm_on(desk, party_ids[2], "TMA 303", 2)
  cancel(desk, "Manta 410", 6)
  log_dive(dive_center, party_ids[1], 1, "12:20", site: "Manta Point")
  log_dive(dive_center, party_ids[2], 1, "09:50", site: "Kudarah Thila")
  log_dive(dive_center, party_ids[2], 1, "12:20", site: "Manta Point")
  log_dive(dive_center, party_ids[5], 1, "10:30", site: "House reef")
  _ = book_boat(dive_center, party_ids[2..5], day: 1, leaves: "13:30", ends: "15:45")
  _ = book_boat(dive_center, party_ids[5..], leaves: "08:30", ends: "12:00", site: "Kudarah Thila")
  Resort { desk, dive_center, party_ids }
}

test "every screen fits a phone" {
  set_time_limit(120s)
  play(() => {
    resort = busy_day()
    for client in [resort.desk, resort.dive_center] {
      tab = client.open_tab("/")
      tab.resize(360, 740)
      for address in ["/", "/dives", "/timetable", "/left", "/parties/{resort.party_ids[3]}"] {
        tab.visit(address)
        expect not tab.overflows_horizontally(css("html"))
      }
    }
  })
}

fn gap(above: BoundingBox, below: BoundingBox) -> F64 { below.y - (above.y + above.height) }

test "a party's warning is spaced like its other cards" {
  play(() => {
    resort = busy_day()
    tab = resort.desk.open_tab("/parties/{resort.party_ids[1]}")
    [warning, countdowns, rest] = tab.bounding_boxes(css("main > div")) else panic("three blocks")
    expect gap(warning, countdowns) == gap(countdowns, rest)
  })
}

test "no two blocks of a screen touch" {
  set_time_limit(120s)
  play(() => {
    resort = busy_day()
    var noted = details("Noted", 1, "18:00")
    noted.guests.note = "They have a lot of luggage."
    party_ids = [resort.desk.send(Server.parties.add(noted))] + resort.party_ids[..3]
    tab = resort.desk.open_tab("/")
    tab.resize(each(360, 1280), 740)
    for address in ["/", "/dives", "/timetable", "/left"] + party_ids.map(id => "/parties/{id}") {
      tab.visit(address)
      blocks = tab.bounding_boxes(css("main > *"))
      for i in 1..blocks.size { expect gap(blocks[i - 1], blocks[i]) >= 8.0 }
    }
  })
}
