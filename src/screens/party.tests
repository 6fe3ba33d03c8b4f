import test_tabs { css }
import server/scenarios { becomes_true, move_clock, wait }
import ../helpers/actions { add_party, cancel, confirm_on, log_dive, move_flight, move_to, skip_to }
import ../helpers/lookups { as_seen }
import ../helpers/pages { deadlines, problems, status }
import ../helpers/resorts { desk_with_timetable }
import ../main { play }
import ../people { invited }

with scenarios, test_tabs

test "the way home has each time and margin, and a night in Malé if it needs one" {
  play(() => {
    desk = desk_with_timetable()
    _ = add_party(desk, "Sato", 3, "02:20")
    tab = desk.open_tab("/")
    tab.click("Sato")
    expect deadlines(tab) == ["2 h end by Today 16:00", "25 h by Tomorrow 15:00"]
    expect tab.is_visible("1 night in Malé")
    expect tab.texts(css(".journey li")) == [
      "Last dive ends 16:00 Mon 1 Mar 24 h before takeoff",
      "Checkout 15:00 Tue 2 Mar 1 h before takeoff",
      "Seaplane takes off 16:00 Tue 2 Mar TMA 303, not confirmed",
      "Lands in Malé 16:45 Tue 2 Mar 9 h 35 min to connect",
      "Flight home 02:20 Wed 3 Mar EK653",
    ]
    expect tab.count(css(".journey .passed")) == 0
    move_clock(2h)
    expect becomes_true(70s, () => tab.count(css(".journey .passed")) == 1)
  })
}

test "a late dive says which flight would work, and moving the flight mends the plan" {
  play(() => {
    desk = desk_with_timetable()
    id = add_party(desk, "Sato", 2, "18:00")
    log_dive(invited("bo", :dive_center), id, 1, "12:20")
    tab = desk.open_tab("/parties/{id}")
    expect problems(tab) == [
      "Dived too late. They can't fly until Tue 2 Mar 12:20, which is 50 min after the takeoff. The "
        + "first seaplane they may take is TMA 303 on Tue 2 Mar 16:00, for a flight from Tue 2 Mar 19:45 on.",
    ]
    expect not tab.is_visible("The way home")
    expect tab.texts(css(".big-countdown strong")) == ["Dived too late", "On hold"]

    tab.click("Edit party or flight")
    tab.type("Departs", "19:45")
    tab.click("Save")
    expect problems(tab).is_empty() and status(tab) == "To confirm"
  })
}

test "a confirmed seaplane that stops working says why, and what would" {
  play(() => {
    desk = desk_with_timetable()
    id = add_party(desk, "Sato", 4, "18:00")
    confirm_on(desk, id, "TMA 202", 4)
    move_flight(desk, id, 4, "15:00")
    tab = desk.open_tab("/parties/{id}")
    instead = "TMA 101 on Thu 4 Mar 07:00 would work."
    expect problems(tab) == [
      "Won't connect. They're confirmed on TMA 202, which no longer leaves 3 h to connect. {instead}",
    ]

    cancel(desk, "TMA 202", 4)
    expect becomes_true(5s, () => status(tab) == "Seaplane canceled")
    expect problems(tab)[0].ends_with("TMA 202, which no longer flies that day. {instead}")

    cancel(desk, "TMA 202", 4, is_canceled: false)
    move_flight(desk, id, 6, "18:00")
    expect becomes_true(5s, () => status(tab) == "Leaves early")
      and tab.is_visible("2 nights in Malé")
  })
}

test "a flight from an old form doesn't replace a colleague's until the person says so" {
  play(() => {
    desk = desk_with_timetable()
    id = add_party(desk, "Sato", 4, "18:00")
    tab = desk.open_tab("/parties/{id}")
    tab.click("Edit party or flight")
    tab.type("Departs", "21:00")

    // The colleague's save overtakes this one on its way.
    tab.set_network(:late_request(3s))
    tab.click("Save")
    move_flight(invited("bo", :front_desk), id, 4, "19:00")
    tab.set_network(:ok)
    wait(10s)
    expect as_seen(desk, id).value.trip.flight.time.hour == 19
    tab.click("Keep mine")
    tab.click("Save")
    expect as_seen(desk, id).value.trip.flight.time.hour == 21
  })
}

test "the front desk deletes a party, and the other roles have no buttons for it" {
  play(() => {
    desk = desk_with_timetable()
    address = "/parties/{add_party(desk, "Sato", 4, "18:00")}"
    other = invited("bo", each(:observer, :dive_center, :manager)).open_tab(address)
    for button in ["Edit party or flight", "Check out", "More"] {
      expect not other.is_visible(button)
    }

    tab = desk.open_tab(address)
    tab.click("More")
    tab.click("Delete the party")
    tab.click("Delete")
    expect tab.address() == "/" and tab.is_visible("No parties have been entered.")
  })
}

test "each seaplane says why it does or doesn't work, and only one that does can be confirmed" {
  play(() => {
    (desk, bo) = (desk_with_timetable(), invited("bo", :dive_center))
    id = add_party(desk, "Sato", 3, "15:00")
    log_dive(bo, id, 1, "12:20")
    tab = desk.open_tab("/parties/{id}")
    expect tab.texts(css(".choices li > div")) == [
      "Wed 3 Mar 11:30 → 12:15 · TMA 202 Lands 15 min too late to connect",
      "Wed 3 Mar 07:00 → 07:45 · TMA 101 7 h 15 min to connect · last dive by Tomorrow 07:00",
      "Tomorrow 16:00 → 16:45 · TMA 303 22 h 15 min to connect · last dive by Today 16:00",
      "Tomorrow 11:30 → 12:15 · TMA 202 Too soon after their latest dive",
    ]
    expect tab.has_text(css(".choices li", showing: "Latest that works"), "Wed 3 Mar 07:00")
    tab.click("Show earlier seaplanes")
    expect tab.count(css(".choices li")) == 6 and tab.count(css(".choices button")) == 2
    expect bo.open_tab("/parties/{id}").count(css(".choices button")) == 0

    tab.click("Confirm TMA 303, Tue 2 Mar 16:00")
    expect tab.texts(css(".big-countdown strong")) == ["2 h", "25 h"]
    wait(1s)
    tab.click("Release their seats")
    expect tab.texts(css(".big-countdown strong")) == ["17 h", "40 h"]
  })
}

test "Confirm is stopped once if a colleague has just changed the flight" {
  play(() => {
    desk = desk_with_timetable()
    id = add_party(desk, "Sato", 4, "18:00")
    tab = desk.open_tab("/parties/{id}")
    move_flight(invited("bo", :front_desk), id, 4, "21:00")
    wait(2s)
    tab.click("Confirm TMA 202, Thu 4 Mar 11:30")
    expect tab.has_text(css("body"), "has changed since") and status(tab) == "To confirm"
    tab.click("Confirm TMA 303, Thu 4 Mar 16:00")
    expect status(tab) == "Confirmed"
  })
}

test "on the day, a party goes from due, to overdue, to past its takeoff" {
  play(() => {
    desk = desk_with_timetable()
    id = add_party(desk, "Sato", 2, "22:00")
    log_dive(invited("bo", :dive_center), id, 1, "12:00")
    before = desk.open_tab("/parties/{id}")
    expect before.is_visible("They may fly from Tue 2 Mar 12:00.")
    expect not before.is_visible("Print for the guests")
    before.click("Confirm TMA 303, Tue 2 Mar 16:00")
    expect before.is_visible("Print for the guests")
    before.close()

    move_clock(25h + 20m)
    tab = desk.open_tab("/parties/{id}")
    overdue = "Checkout overdue. They haven't checked out, and their seaplane takes off in 40 min."
    expect becomes_true(5s, () => problems(tab) == [overdue])
    expect tab.is_visible("Their wait is over, so they're clear to fly.")
    wait(1s)
    tab.click("Check out")
    expect status(tab) == "Confirmed"
    move_clock(40m)
    expect becomes_true(70s, () => status(tab) == "Past takeoff")
  })
}

test "a party that's still on the board an hour after its takeoff has missed it, or has left" {
  play(() => {
    (desk, bo) = (desk_with_timetable(), invited("Bo", :dive_center))
    id = add_party(desk, "Sato", 1, "20:15")
    confirm_on(desk, id, "TMA 303", 1)
    move_to(desk, id, :checked_out)
    skip_to(desk, 1, "16:30")
    move_flight(desk, id, 3, "18:00")
    skip_to(desk, 1, "16:59")
    tabs = [desk.open_tab("/parties/{id}"), desk.open_tab("/"), bo.open_tab("/dives")]
    expect status(tabs[0]) == "Past takeoff" and tabs.all(tab => problems(tab).is_empty())

    skip_to(desk, 1, "17:00")
    gone = "Seaplane has gone. TMA 303 was due to take off, and they haven't been marked as left. "
      + "If they were on it, mark them as left. TMA 202 on Wed 3 Mar 11:30 would work."
    expect becomes_true(5s, () => tabs.all(tab => problems(tab) == [gone]))
    expect status(tabs[0]) == "Seaplane has gone" and not tabs[1].is_visible("all is well")

    tabs[0].click(each("Confirm TMA 202, Wed 3 Mar 11:30", "Mark as left"))
    expect becomes_true(5s, () => tabs.all(tab => problems(tab).is_empty()))
  })
}
