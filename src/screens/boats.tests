// The boats, and what they do to a party's screens.
import test_tabs { css }
import server/scenarios { becomes_true, wait }
import ../../share/roles { Role }
import ../helpers/actions {
  acknowledging_all, add_party, book_boat, cancel_boat, confirm_on, edit_boat, log_dive,
  move_flight, move_to, set_wait, skip_to,
}
import ../helpers/lookups { as_seen, warned_of }
import ../helpers/pages {
  aboard, boats_on, broken_plans, deadlines, preview, problems, rows, status,
}
import ../helpers/resorts { Island, island, island_with_boat }
import ../main { play }
import ../people { invited }

with scenarios, test_tabs

test "every role sees the boats by their ends, and a party's own on its screen" {
  set_time_limit(120s)
  play(() => {
    Island { dive_center, sato, rossi, .. } = island()
    tab = invited("Cy", each(Role.all)).open_tab("/dives")
    expect tab.is_visible("No boat is booked.")

    _ = book_boat(dive_center, [sato, rossi])
    _ = book_boat(dive_center, [rossi], day: 1, leaves: "13:30", ends: "15:00", site: "")
    (early, late) = ("Today 13:30 to 15:00 Out", "Tomorrow 09:00 to 11:30 Manta Point")
    expect becomes_true(5s, () => boats_on(tab) == [early, "Rossi", late, "Sato", "Rossi"])
    expect not tab.is_visible("Needs attention") and tab.count(css(".dives li")) == 0

    tab.visit("/parties/{rossi}")
    expect boats_on(tab) == [early, late]
    tab.visit("/parties/{sato}")
    expect boats_on(tab) == [late]
    expect tab.texts(css(".history .change"))[0]
      == "Bo booked them on the boat to Manta Point, Tue 2 Mar 09:00 to 11:30 Today 14:00"
  })
}

test "a boat reads Out from the minute that it leaves, and To log from its planned end" {
  play(() => {
    Island { desk, .. } = island_with_boat()
    skip_to(desk, 2, "08:59")
    tab = desk.open_tab("/dives")
    for (time, label) in [("08:59", ""), ("09:00", "Out"), ("11:29", "Out"), ("11:30", "To log")] {
      skip_to(desk, 2, time)
      expect becomes_true(5s, () => tab.texts(css(".boat-title .badge")).join("") == label)
      expect boats_on(tab)[0].starts_with("Today 09:00 to 11:30 Manta Point")
    }
  })
}

test "a party that's booked too late has dived too late once its boat leaves, until it's canceled" {
  play(() => {
    Island { desk, dive_center, sato, .. } = island_with_boat()
    confirm_on(desk, sato, "TMA 101", 3)
    skip_to(desk, 2, "08:59")
    tab = desk.open_tab("/parties/{sato}")
    expect status(tab) == "Booked too late"
      and problems(tab) == [
        "Booked too late. They're booked on the boat to Manta Point, Tue 2 Mar 09:00 to 11:30, but their "
          + "last dive has to end by Tue 2 Mar 07:00. Change the booking, or their seaplane or flight.",
      ]
    expect tab.is_visible("None have been logged.")

    skip_to(desk, 2, "09:00")
    expect becomes_true(5s, () => status(tab) == "Dived too late")
    expect problems(tab) == [
      "Dived too late. They can't fly until Wed 3 Mar 11:30, which is 4 h 30 min after the takeoff. "
        + "That counts the boat to Manta Point, Tue 2 Mar 09:00 to 11:30, which isn't logged yet. "
        + "TMA 202 on Wed 3 Mar 11:30 would work.",
    ]
    expect deadlines(tab)
      == ["Dived too late can't fly until Tomorrow 11:30", "On hold until a seaplane works"]
    expect tab.count(css(".dives li")) == 0
      and tab.is_visible(
        "None have been logged. They may fly from Wed 3 Mar 11:30. "
          + "That counts the boat to Manta Point, Tue 2 Mar 09:00 to 11:30, which isn't logged yet."
      )

    sheet = desk.open_tab("/timetable")
    sheet.click("The day after")
    expect sheet.texts(css(".aboard a")) == ["Sato (must not board)"]
    cancel_boat(dive_center)
    expect becomes_true(5s, () => problems(tab).is_empty() and boats_on(tab).is_empty())
    expect status(tab) == "Confirmed"
  })
}

test "a party is labeled too late on just the boats that give it that problem" {
  play(() => {
    Island { desk, dive_center, sato, rossi } = island_with_boat()
    _ = book_boat(dive_center, [sato], leaves: "06:00", ends: "07:00")
    _ = book_boat(dive_center, [sato], leaves: "06:30", ends: "07:01")
    tab = dive_center.open_tab("/dives")
    expect aboard(tab) == ["Sato", "Sato", "Sato", "Rossi"]

    confirm_on(desk, sato, "TMA 101", 3)
    late = "Sato (too late)"
    expect becomes_true(5s, () => aboard(tab) == ["Sato", late, late, "Rossi"])
    expect tab.texts(css(".aboard .danger")) == [late, late]

    // A boat that's out counts as a dive, and a party with no seaplane has no time to dive by.
    skip_to(desk, 2, "06:30")
    move_flight(desk, rossi, 2, "08:00")
    expect becomes_true(5s, () => aboard(tab) == ["Sato", "Sato", late, "Rossi (too late)"])

    move_to(desk, sato, :left)
    expect becomes_true(5s, () => aboard(tab)[2] == "Sato (has left)")
  })
}

test "a party with no seaplane is told that it has no last-dive time" {
  play(() => {
    Island { desk, sato, .. } = island_with_boat()
    move_flight(desk, sato, 1, "16:00")
    expect problems(desk.open_tab("/parties/{sato}"))[1].starts_with(
      "Booked too late. They're booked on the boat to Manta Point, Tue 2 Mar 09:00 to 11:30, but they "
        + "have no last-dive time"
    )
  })
}

test "a party that's grounded by a boat that's out isn't said to have time left to dive" {
  play(() => {
    Island { desk, dive_center, .. } = island_with_boat()
    set_wait(dive_center, 25)
    skip_to(desk, 2, "09:00")
    tab = desk.open_tab("/")
    expect tab.texts(css(".stats > div:nth-child(3) dd")) == ["1", "of 2 parties"]
    tab.visit("/dives")
    expect rows(tab) == [
      "Sato Villa 12 · 2 guests Dived too late can't fly until Tomorrow 12:30 "
        + "Boat not logged yet may fly from Tomorrow 12:30",
      "Rossi Villa 12 · 2 guests 25 h 30 min end by Tomorrow 10:30 "
        + "Boat not logged yet may fly from Tomorrow 12:30",
    ]
  })
}

test "a party that has left stays on its boat, which counts only once it's brought back" {
  play(() => {
    Island { desk, dive_center, sato, .. } = island_with_boat()
    move_to(desk, sato, :left)
    set_wait(dive_center, 25)
    okafor = add_party(desk, "Okafor", 1, "23:25")
    move_to(desk, okafor, :left)
    log_dive(dive_center, okafor, 1, "12:00")
    (office, jetty) = (desk.open_tab("/"), dive_center.open_tab("/dives"))
    expect boats_on(jetty)[1..] == ["Sato (has left)", "Rossi"]
    expect office.screen().contains("must not board")
      and broken_plans(office) == ["1", "to sort out"]

    skip_to(desk, 2, "09:00")
    expect becomes_true(5s, () => boats_on(jetty)[0].ends_with("Out"))
    for tab in [office, jetty] {
      expect tab.texts(css(".concern h3")).sorted() == ["Okafor", "Rossi"]
    }

    move_to(desk, sato, :checked_out)
    words = "Dived too late. They can't fly until Wed 3 Mar 12:30,"
    for tab in [office, jetty] {
      expect becomes_true(5s, () => problems(tab).any(it => it.starts_with(words)))
      expect tab.texts(css(".concern .change")).has("Aisha brought them back Today 09:00")
    }
  })
}

test "a party is still named on its boat after its flight has departed" {
  play(() => {
    Island { desk, sato, .. } = island_with_boat()
    move_to(desk, sato, :left)
    skip_to(desk, 3, "18:00")
    tab = desk.open_tab("/dives")
    expect boats_on(tab)
      == ["Yesterday 09:00 to 11:30 Manta Point To log", "Sato (has left)", "Rossi"]
    tab.click("Sato (has left)")
    expect boats_on(tab).size == 1 and tab.is_visible("None have been logged.")
  })
}

// ## Changes that make a booking too late

const early_seats = "Confirm TMA 101, Wed 3 Mar 07:00"

test "a seaplane that clashes with a boat is marked, and is confirmed only after a question" {
  set_time_limit(120s)
  play(() => {
    Island { desk, dive_center, sato, rossi } = island_with_boat()
    (tab, before) = (desk.open_tab("/parties/{sato}"), as_seen(desk, sato).value)
    clash = "Clashes with the boat to Manta Point, Tue 2 Mar 09:00 to 11:30"
    expect tab.texts(css(".choices li > div")).map(it => (it.cut_text(" →").0, it.ends_with(clash)))
      == [
        ("Wed 3 Mar 16:00", false),
        ("Wed 3 Mar 11:30", false),
        ("Wed 3 Mar 07:00", true),
        ("Tomorrow 16:00", true),
      ]

    tab.click(early_seats)
    expect tab.texts(css("dialog p")) == [
      "They're booked on the boat to Manta Point, Tue 2 Mar 09:00 to 11:30. For TMA 101, "
        + "Wed 3 Mar 07:00, their last dive has to end by Tue 2 Mar 07:00.",
    ]
    tab.click("Cancel")
    expect as_seen(desk, sato).value == before

    wait(1s)
    tab.click(early_seats)
    tab.click("Confirm anyway")
    expect deadlines(tab) == ["17 h end by Tomorrow 07:00", "40 h by Wed 3 Mar 06:00"]
    for team in [desk, dive_center] {
      expect warned_of(team) == ["Aisha confirmed TMA 101, Wed 3 Mar 07:00"]
      team.send(acknowledging_all(team))
    }

    jetty = dive_center.open_tab("/dives")
    expect jetty.texts(css(".concern.broken h3")) == ["Sato"] and status(tab) == "Booked too late"
    if each(true, false) {
      edit_boat(dive_center, it => it.party_ids = [rossi])
    } else {
      wait(1s)
      tab.click("Confirm TMA 202, Wed 3 Mar 11:30")
    }

    expect becomes_true(5s, () => status(tab) == "Confirmed" and problems(jetty).is_empty())
  })
}

test "a question that was opened before the boat left doesn't confirm a seaplane after it has" {
  play(() => {
    Island { desk, dive_center, sato, rossi } = island_with_boat()
    skip_to(desk, 2, "08:59")
    tab = desk.open_tab("/parties/{sato}")
    tab.click(early_seats)
    skip_to(desk, 2, "09:00")
    expect becomes_true(5s, () => tab.count(css(".choices li button")) == 1)
    tab.click("Confirm anyway")
    expect tab.is_visible("That seaplane takes off before this party's wait after diving is over.")
    expect status(tab) == "To confirm" and not tab.is_visible(early_seats)
    expect tab.has_text(css(".choices li", showing: "Latest that works"), "TMA 202")

    edit_boat(dive_center, it => it.party_ids = [rossi])
    tab.reload()
    tab.click(early_seats)
    expect status(tab) == "Confirmed"
  })
}

test "the forms for the wait, a flight and the timetable show who would be booked too late" {
  play(() => {
    Island { desk, dive_center, sato, .. } = island_with_boat()
    tab = desk.open_tab("/parties/{sato}")
    tab.click("Edit party or flight")
    tab.type("Departs", "15:00")
    expect preview(tab)[..2] == [
      "The latest seaplane that works is TMA 101, Wed 3 Mar 07:00. Both teams will be warned.",
      "Booked too late",
    ]
    tab.click("Cancel")
    tab.visit("/timetable")
    tab.click("Remove TMA 202")
    expect preview(tab)[1..3] == ["Sato", "Booked too late"]

    jetty = dive_center.open_tab("/dives")
    jetty.click("Change the wait")
    jetty.type("Hours from the end of a dive to takeoff", "25")
    expect preview(jetty) == [
      "This changes the plan of 2 parties. Both teams will be warned.",
      "Sato",
      "Booked too late",
      "Last dive by Tue 2 Mar 10:30, 1 h earlier",
      "Rossi",
      "Last dive by Wed 3 Mar 10:30, 1 h earlier",
    ]
    jetty.click("Save")
    expect jetty.texts(css(".concern.broken h3")) == ["Sato"]
    for team in [desk, dive_center] { expect warned_of(team).size == 2 }
  })
}
