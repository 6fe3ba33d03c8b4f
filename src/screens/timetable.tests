import test_tabs { css }
import server/scenarios
import ../helpers/actions { add_party, confirm_on, log_dive, set_connection }
import ../helpers/pages { preview }
import ../helpers/resorts { desk_with_timetable }
import ../main { play }
import ../people { invited }

with scenarios, test_tabs

test "the front desk adds, edits and removes a seaplane" {
  play(() => {
    tab = desk_with_timetable().open_tab("/timetable")
    tab.click("Add a seaplane")
    tab.type("Name", "Manta 7")
    tab.type("Takeoff", "09:15")
    tab.type("Lands in Malé", "09:00")
    tab.click("Add")
    expect tab.has_text(css("dialog"), "It has to land after it takes off, on the same day.")
    tab.type("Lands in Malé", "09:55")
    for day in ["Tue", "Wed", "Thu", "Sat"] { tab.click(day) }
    tab.type("Last day", "2027-04-30")
    tab.click("Add")

    tab.click("Edit TMA 101")
    tab.type("Takeoff", "06:30")
    tab.click("Save")
    tab.click("Remove TMA 303")
    tab.click("Remove")
    expect tab.texts(css("tbody tr:has(td)")) == [
      "TMA 101 06:30 07:45 Every day",
      "Manta 7 09:15 09:55 Mon Fri Sun, until Fri 30 Apr",
      "TMA 202 11:30 12:15 Every day",
    ]
  })
}

test "a margin from an old form doesn't replace a colleague's until the person says so" {
  play(() => {
    tab = desk_with_timetable().open_tab("/timetable")
    tab.click("Change the margins")
    tab.type("Minutes to connect in Malé", "150")
    set_connection(invited("bo", :front_desk), 200)
    tab.click("Save")
    expect tab.has_text(css("dialog"), "This changed to “200” while you were editing")
    expect tab.texts(css(".margin strong")) == ["3 h 20 min", "1 h"]
    tab.click("Keep mine")
    tab.click("Save")
    expect tab.texts(css(".margin strong")) == ["2 h 30 min", "1 h"]
  })
}

test "the other roles see the timetable, with no buttons to change it" {
  play(() => {
    _ = desk_with_timetable()
    tab = invited("bo", each(:observer, :dive_center, :manager)).open_tab("/timetable")
    expect tab.is_visible("TMA 202")
    for button in [
      "Add a seaplane", "Edit TMA 202", "Remove TMA 202", "Cancel TMA 303", "Change the margins",
    ] {
      expect not tab.is_visible(button)
    }
  })
}

test "a day's sheet has who is on each seaplane, and a cancellation moves them" {
  play(() => {
    desk = desk_with_timetable()
    confirm_on(desk, add_party(desk, "Sato", 2, "22:00"), "TMA 202", 2)
    _ = (add_party(desk, "Rossi", 2, "18:00"), add_party(desk, "Patel", 3, "18:00"))
    log_dive(invited("bo", :dive_center), add_party(desk, "Grounded", 2, "18:00"), 1, "13:00")
    tab = desk.open_tab("/timetable")
    tab.click("The day after")
    expect tab.texts(css(".day-sheet small"))
      == ["Lands 07:45", "Lands 12:15 · 4 guests", "Lands 16:45"]
    expect tab.texts(css(".aboard a"))
      == ["Rossi (to confirm)", "Grounded (must not board)", "Sato"]

    tab.click("Cancel TMA 202")
    expect preview(tab)[0] == "This changes the plan of 3 parties. Both teams will be warned."
    tab.click("Cancel the seaplane")
    expect tab.has_text(css(".day-sheet li", showing: "TMA 101"), "Rossi")
    expect tab.has_text(css(".day-sheet li", showing: "TMA 202"), "Canceled")
    expect tab.has_text(css(".day-sheet li", showing: "TMA 303"), "Sato (to confirm)")

    scenarios.wait(1s)
    tab.click("Restore TMA 202")
    expect tab.texts(css(".aboard a"))
      == ["Rossi (to confirm)", "Grounded (must not board)", "Sato"]
    tab.type("Day", "2027-02-28")
    expect tab.is_visible("Yesterday") and not tab.is_visible("Cancel TMA 202")
  })
}
