// The boats, and what they do to a party's screens.
import test_tabs { BrowserTab, css }
import server/scenarios { becomes_true }
import ../../share/roles { Role }
import ../boats { Island, book_boat, cancel_boat, island, island_with_boat }
import ../departures { confirm_on, move_to }
import ../dives { log_dive }
import ../main { play }
import ../parties { add_party, move_flight, skip_to }
import ../people { invited }
import ../scheduling { set_wait }
import ./board { rows }
import ./leavers { broken_plans }
import ./party { problems, status }

with scenarios, test_tabs

// Each boat's title, and then its parties.
pub fn boats_on(tab: BrowserTab) -> List<Text> { tab.texts(css(".boat-title, .boats .aboard a")) }

test "every role sees the boats by their ends, and a party's own on its screen" {
  set_time_limit(120s)
  play(() => {
    Island { dive_center, sato, rossi, .. } = island()
    tab = invited("Cy", each(Role.all)).open_tab("/dives")
    expect tab.is_visible("No boat is booked.")

    _ = book_boat(dive_center, [sato, rossi])
    _ = book_boat(dive_center, [rossi], day: 1, leaves: "13:30", ends: "15:00", site: "")
    (early, late) = ("Today 13:30 to 15:00 Out", "Tomorrow 09:00 to 11:30 Manta Point")
    expect becomes_true(5s, () => boats_on(tab) == [early, "Rossi", late, "Sato", "Rossi"])
    expect not tab.is_visible("Needs attention") and tab.count(css(".dives li")) == 0

    tab.visit("/parties/{rossi}")
    expect boats_on(tab) == [early, late]
    tab.visit("/parties/{sato}")
    expect boats_on(tab) == [late]
    expect tab.texts(css(".history .change"))[0]
      == "Bo booked them on the boat to Manta Point, Tue 2 Mar 09:00 to 11:30 Today 14:00"
  })
}

test "a boat reads Out from the minute that it leaves, and To log from its planned end" {
  play(() => {
    Island { desk, .. } = island_with_boat()
    skip_to(desk, 2, "08:59")
    tab = desk.open_tab("/dives")
    for (time, label) in [("08:59", ""), ("09:00", "Out"), ("11:29", "Out"), ("11:30", "To log")] {
      skip_to(desk, 2, time)
      expect becomes_true(5s, () => tab.texts(css(".boat-title .badge")).join("") == label)
      expect boats_on(tab)[0].starts_with("Today 09:00 to 11:30 Manta Point")
    }
  })
}

test "a party that's booked too late has dived too late once its boat leaves, until it's canceled" {
  play(() => {
    Island { desk, dive_center, sato, .. } = island_with_boat()
    confirm_on(desk, sato, "TMA 101", 3)
    skip_to(desk, 2, "08:59")
    tab = desk.open_tab("/parties/{sato}")
    expect status(tab) == "Booked too late"
      and problems(tab) == [
        "Booked too late. They're booked on the boat to Manta Point, Tue 2 Mar 09:00 to 11:30, but their "
          + "last dive has to end by Tue 2 Mar 07:00. Change the booking, or their seaplane or flight.",
      ]
    expect tab.is_visible("None have been logged.")

    skip_to(desk, 2, "09:00")
    expect becomes_true(5s, () => status(tab) == "Dived too late")
    expect problems(tab) == [
      "Dived too late. They can't fly until Wed 3 Mar 11:30, which is 4 h 30 min after the takeoff. "
        + "That counts the boat to Manta Point, Tue 2 Mar 09:00 to 11:30, which isn't logged yet. "
        + "TMA 202 on Wed 3 Mar 11:30 would work.",
    ]
    expect tab.texts(css(".big-countdown .reading"))
      == ["Dived too late can't fly until Tomorrow 11:30", "On hold until a seaplane works"]
    expect tab.count(css(".dives li")) == 0
      and tab.is_visible(
        "None have been logged. They may fly from Wed 3 Mar 11:30. "
          + "That counts the boat to Manta Point, Tue 2 Mar 09:00 to 11:30, which isn't logged yet."
      )

    sheet = desk.open_tab("/timetable")
    sheet.click("The day after")
    expect sheet.texts(css(".aboard a")) == ["Sato (must not board)"]
    cancel_boat(dive_center)
    expect becomes_true(5s, () => problems(tab).is_empty() and boats_on(tab).is_empty())
    expect status(tab) == "Confirmed"
  })
}

test "a party with no seaplane is told that it has no last-dive time" {
  play(() => {
    Island { desk, sato, .. } = island_with_boat()
    move_flight(desk, sato, 1, "16:00")
    expect problems(desk.open_tab("/parties/{sato}"))[1].starts_with(
      "Booked too late. They're booked on the boat to Manta Point, Tue 2 Mar 09:00 to 11:30, but they "
        + "have no last-dive time"
    )
  })
}

test "a party that's grounded by a boat that's out isn't said to have time left to dive" {
  play(() => {
    Island { desk, dive_center, .. } = island_with_boat()
    set_wait(dive_center, 25)
    skip_to(desk, 2, "09:00")
    tab = desk.open_tab("/")
    expect tab.texts(css(".stats > div:nth-child(3) dd")) == ["1", "of 2 parties"]
    tab.visit("/dives")
    expect rows(tab) == [
      "Sato Villa 12 · 2 guests Dived too late can't fly until Tomorrow 12:30 "
        + "Boat not logged yet may fly from Tomorrow 12:30",
      "Rossi Villa 12 · 2 guests 25 h 30 min end by Tomorrow 10:30 "
        + "Boat not logged yet may fly from Tomorrow 12:30",
    ]
  })
}

test "a party that has left stays on its boat, which counts only once it's brought back" {
  play(() => {
    Island { desk, dive_center, sato, .. } = island_with_boat()
    move_to(desk, sato, :left)
    set_wait(dive_center, 25)
    okafor = add_party(desk, "Okafor", 1, "23:25")
    move_to(desk, okafor, :left)
    log_dive(dive_center, okafor, 1, "12:00")
    (office, jetty) = (desk.open_tab("/"), dive_center.open_tab("/dives"))
    expect boats_on(jetty)[1..] == ["Sato (has left)", "Rossi"]
    expect office.screen().contains("must not board")
      and broken_plans(office) == ["1", "to sort out"]

    skip_to(desk, 2, "09:00")
    expect becomes_true(5s, () => boats_on(jetty)[0].ends_with("Out"))
    for tab in [office, jetty] {
      expect tab.texts(css(".concern h3")).sorted() == ["Okafor", "Rossi"]
    }

    move_to(desk, sato, :checked_out)
    words = "Dived too late. They can't fly until Wed 3 Mar 12:30,"
    for tab in [office, jetty] {
      expect becomes_true(5s, () => problems(tab).any(it => it.starts_with(words)))
      expect tab.texts(css(".concern .change")).has("Aisha brought them back Today 09:00")
    }
  })
}

test "a party is still named on its boat after its flight has departed" {
  play(() => {
    Island { desk, sato, .. } = island_with_boat()
    move_to(desk, sato, :left)
    skip_to(desk, 3, "18:00")
    tab = desk.open_tab("/dives")
    expect boats_on(tab)
      == ["Yesterday 09:00 to 11:30 Manta Point To log", "Sato (has left)", "Rossi"]
    tab.click("Sato (has left)")
    expect boats_on(tab).size == 1 and tab.is_visible("None have been logged.")
  })
}
