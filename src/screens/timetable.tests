import test_tabs { css }
import server/scenarios { wait }
import ../helpers/actions { add_party, cancel, confirm_on, log_dive, set_connection, set_wait }
import ../helpers/lookups { warned_of }
import ../helpers/pages { deadlines, latest_change, preview, status, unread }
import ../helpers/resorts { desk_with_timetable }
import ../main { play }
import ../people { invited }

with scenarios, test_tabs

test "the front desk adds, edits and removes a seaplane" {
  play(() => {
    tab = desk_with_timetable().open_tab("/timetable")
    tab.click("Add a seaplane")
    tab.type("Name", "Manta 7")
    tab.type("Takeoff", "09:15")
    tab.type("Lands in Malé", "09:00")
    tab.click("Add")
    expect tab.has_text(css("dialog"), "It has to land after it takes off, on the same day.")
    tab.type("Lands in Malé", "09:55")
    for day in ["Tue", "Wed", "Thu", "Sat"] { tab.click(day) }
    tab.type("Last day", "2027-04-30")
    tab.click("Add")

    tab.click("Edit TMA 101")
    tab.type("Takeoff", "06:30")
    tab.click("Save")
    tab.click("Remove TMA 303")
    tab.click("Remove")
    expect tab.texts(css("tbody tr:has(td)")) == [
      "TMA 101 06:30 07:45 Every day",
      "Manta 7 09:15 09:55 Mon Fri Sun, until Fri 30 Apr",
      "TMA 202 11:30 12:15 Every day",
    ]
  })
}

test "a margin from an old form doesn't replace a colleague's until the person says so" {
  play(() => {
    tab = desk_with_timetable().open_tab("/timetable")
    tab.click("Change the margins")
    tab.type("Minutes to connect in Malé", "150")
    set_connection(invited("bo", :front_desk), 200)
    tab.click("Save")
    expect tab.has_text(css("dialog"), "This changed to “200” while you were editing")
    expect tab.texts(css(".margin strong")) == ["3 h 20 min", "1 h"]
    tab.click("Keep mine")
    tab.click("Save")
    expect tab.texts(css(".margin strong")) == ["2 h 30 min", "1 h"]
  })
}

test "the other roles see the timetable, with no buttons to change it" {
  play(() => {
    _ = desk_with_timetable()
    tab = invited("bo", each(:observer, :dive_center, :manager)).open_tab("/timetable")
    expect tab.is_visible("TMA 202")
    for button in [
      "Add a seaplane", "Edit TMA 202", "Remove TMA 202", "Cancel TMA 303", "Change the margins",
    ] {
      expect not tab.is_visible(button)
    }
  })
}

test "a day's sheet has who is on each seaplane, and a cancellation moves them" {
  play(() => {
    desk = desk_with_timetable()
    confirm_on(desk, add_party(desk, "Sato", 2, "22:00"), "TMA 202", 2)
    _ = (add_party(desk, "Rossi", 2, "18:00"), add_party(desk, "Patel", 3, "18:00"))
    log_dive(invited("bo", :dive_center), add_party(desk, "Grounded", 2, "18:00"), 1, "13:00")
    tab = desk.open_tab("/timetable")
    tab.click("The day after")
    expect tab.texts(css(".day-sheet small"))
      == ["Lands 07:45", "Lands 12:15 · 4 guests", "Lands 16:45"]
    expect tab.texts(css(".aboard a"))
      == ["Rossi (to confirm)", "Grounded (must not board)", "Sato"]

    tab.click("Cancel TMA 202")
    expect preview(tab)[0] == "This changes the plan of 3 parties. Both teams will be warned."
    tab.click("Cancel the seaplane")
    expect tab.has_text(css(".day-sheet li", showing: "TMA 101"), "Rossi")
    expect tab.has_text(css(".day-sheet li", showing: "TMA 202"), "Canceled")
    expect tab.has_text(css(".day-sheet li", showing: "TMA 303"), "Sato (to confirm)")

    wait(1s)
    tab.click("Restore TMA 202")
    expect tab.texts(css(".aboard a"))
      == ["Rossi (to confirm)", "Grounded (must not board)", "Sato"]
    tab.type("Day", "2027-02-28")
    expect tab.is_visible("Yesterday") and not tab.is_visible("Cancel TMA 202")
  })
}

test "a party keeps its seats on a seaplane that's retimed, and both teams are warned if it's earlier" {
  play(() => {
    (desk, dive_center) = (desk_with_timetable(), invited("Bo", :dive_center))
    sato = add_party(desk, "Sato", 3, "18:00")
    confirm_on(desk, sato, "TMA 202", 3)
    tab = desk.open_tab("/timetable")
    tab.click("Edit TMA 202")
    tab.type("Takeoff", "11:00")
    tab.click("Save")

    tab.visit("/parties/{sato}")
    expect status(tab) == "Confirmed"
    expect deadlines(tab) == ["21 h end by Tomorrow 11:00", "44 h by Wed 3 Mar 10:00"]
    for team in [desk, dive_center] {
      expect unread(team.open_tab("/")) == [
        "Aisha changed TMA 202 in the timetable Today 14:00",
        "Last dive by Tue 2 Mar 11:00, 30 min earlier",
        "Checkout by Wed 3 Mar 10:00, 30 min earlier",
      ]
    }
  })
}

test "restoring a seaplane gives a party its seats back, and leaves the warning as it was" {
  play(() => {
    (desk, bo) = (desk_with_timetable(), invited("Bo", :dive_center))
    id = add_party(desk, "Sato", 3, "18:00")
    confirm_on(desk, id, "TMA 202", 3)
    for is_canceled in [true, false] { cancel(desk, "TMA 202", 3, is_canceled: is_canceled) }
    tab = desk.open_tab("/parties/{id}")
    expect status(tab) == "Confirmed" and deadlines(tab)[0] == "21 h 30 min end by Tomorrow 11:30"
    expect latest_change(tab) == [
      "Aisha restored TMA 202 on Wed 3 Mar Today 14:00",
      "Last dive by Tue 2 Mar 11:30, 4 h 30 min later",
      "Checkout by Wed 3 Mar 10:30, 4 h 30 min later",
    ]
    for team in [desk, bo] {
      expect warned_of(team) == ["Aisha canceled TMA 202 on Wed 3 Mar"]
      expect team.open_tab("/").is_visible("Their times have changed again since.")
    }

    tab.click("Release their seats")
    expect status(tab) == "To confirm"
    expect latest_change(tab) == ["Aisha released their seats Today 14:00"]
  })
}

test "a longer time to check out moves the checkout alone, which can come before the last dive" {
  play(() => {
    (desk, bo) = (desk_with_timetable(), invited("Bo", :dive_center))
    id = add_party(desk, "Sato", 3, "18:00")
    tab = desk.open_tab("/timetable")
    tab.click("Change the margins")
    tab.type("Minutes from checkout to takeoff", "90")
    expect preview(tab)[1..] == ["Sato", "Checkout by Wed 3 Mar 10:00, 30 min earlier"]
    tab.click("Save")
    for team in [desk, bo] {
      expect warned_of(team) == ["Aisha set 3 h to connect and 1 h 30 min to check out"]
    }

    set_wait(bo, 12)
    wait(2s)
    tab.click("Change the margins")
    tab.type("Minutes from checkout to takeoff", "780")
    tab.click("Save")
    tab.visit("/parties/{id}")
    expect tab.texts(css(".journey li"))[..2] == [
      "Checkout 22:30 Tue 2 Mar 13 h before takeoff",
      "Last dive ends 23:30 Tue 2 Mar 12 h before takeoff",
    ]
  })
}
