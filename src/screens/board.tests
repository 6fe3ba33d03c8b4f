import test_tabs { BrowserTab, css, open_blank_tab }
import server/scenarios { becomes_true, move_clock, wait }
import ../account { sign_in_by_form, signed_in }
import ../helpers/actions { add_party, details, move_flight, move_to }
import ../helpers/pages { countdowns, rows }
import ../helpers/resorts { desk_with_timetable }
import ../main { play }
import ../parties
import ../people { invited }

with scenarios, test_tabs

fn fill_in_party(tab: BrowserTab, day: Str) {
  tab.click("Add a party")
  tab.type("Party name", "Sato")
  tab.type("Villa", "12")
  tab.type("Flight from Malé", "SQ431")
  tab.type("Date", day)
  tab.type("Departs", "18:00")
}

test "a new party gets its seaplane and countdowns, in resort time on any device" {
  play(() => {
    (_, tab) = (desk_with_timetable(), open_blank_tab())
    tab.set_time_zone("America/Los_Angeles")
    tab.visit("/")
    sign_in_by_form(tab, "aisha", "a-password")
    fill_in_party(tab, "2027-02-04")
    tab.click("Add")
    expect tab.has_text(css("dialog"), "That flight has already gone.")
    tab.type("Date", "2027-03-04")
    expect tab.has_text(
      css(".preview"),
      "The latest seaplane that works is TMA 202, Thu 4 Mar 11:30.",
    )
    tab.click("Add")
    expect rows(tab) == [
      "Sato Villa 12 · 2 guests 45 h 30 min end by Wed 3 Mar 11:30 68 h 30 min by Thu 4 Mar 10:30 "
        + "Thu 4 Mar 11:30 TMA 202 Thu 4 Mar 18:00 SQ431 To confirm",
    ]
  })
}

test "a party is added once, whatever the network does" {
  play(() => {
    desk = desk_with_timetable()
    tab = desk.open_tab("/")
    fill_in_party(tab, "2027-03-04")
    tab.set_network(each(:lost_request(1), :lost_reply(1)))
    tab.click("Add")
    wait(45s)
    expect rows(tab).size == 1
  })
}

test "the totals count each party on the day of its seaplane, and search finds one" {
  play(() => {
    desk = desk_with_timetable()
    var family = details("Tomorrow", 2, "22:00")
    family.guests.headcount = 5
    _ = desk.send(Server.parties.add(family))
    _ = add_party(desk, "Overnight", 2, "02:00")
    _ = add_party(desk, "Stranded", 1, "18:00")
    _ = add_party(desk, "Later", 9, "22:00")
    tab = invited("bo", :dive_center).open_tab("/")
    expect tab.texts(css(".stats dd"))
      == ["2", "4 guests", "1", "5 guests", "2", "of 4 parties", "1", "to sort out"]
    expect tab.texts(css("tbody a")) == ["Overnight", "Stranded", "Tomorrow", "Later"]
    expect countdowns(tab)
      == ["Diving closed", "1 h", "No diving", "On hold", "2 h", "25 h", "7 d 2 h", "8 d 1 h"]
    expect tab.texts(css(".tone-soon strong")) == ["1 h", "2 h"]
    expect not tab.is_visible("Add a party")

    tab.type("Name, villa or flight", "strand")
    expect becomes_true(2s, () => tab.texts(css("tbody .badge")) == ["No seaplane"])
  })
}

test "the countdowns follow a colleague's change, and keep running offline" {
  play(() => {
    desk = desk_with_timetable()
    id = add_party(desk, "Sato", 4, "18:00")
    tab = invited("bo", :dive_center).open_tab("/")
    move_flight(desk, id, 2, "22:00")
    expect becomes_true(5s, () => countdowns(tab) == ["2 h", "25 h"])
    tab.set_network(:offline)
    wait(3m)
    expect countdowns(tab) == ["1 h 57 min", "24 h 57 min"]
  })
}

test "going back to a screen while offline doesn't turn the clock back" {
  play(() => {
    tab = desk_with_timetable().open_tab("/")
    tab.click("Diving")
    wait(3m + 10s)
    tab.set_network(:offline)
    tab.back()
    wait(5s)
    expect tab.texts(css(".resort-clock")) == ["14:03 resort time"]
  })
}

test "once their times have passed, diving is closed and checkout is late" {
  play(() => {
    desk = desk_with_timetable()
    _ = add_party(desk, "Sato", 2, "22:00")
    move_clock(25h + 20m)
    tab = desk.open_tab("/")
    expect becomes_true(5s, () => countdowns(tab) == ["Diving closed", "20 min late"])
    expect tab.texts(css(".resort-clock")) == ["15:20 resort time"]
  })
}

test "a new resort tells its manager where to start" {
  play(() => {
    tab = signed_in("admin").open_tab("/")
    expect tab.is_visible("No parties have been entered.")
    tab.click("inviting the front desk and the dive center")
    expect tab.address() == "/people"
  })
}

test "a party that has left moves from the board to a list of its own, latest flight first" {
  play(() => {
    desk = desk_with_timetable()
    for (name, day) in [("Sato", 2), ("Rossi", 4)] {
      move_to(desk, add_party(desk, name, day, "18:00"), :left)
    }

    _ = add_party(desk, "Patel", 3, "18:00")
    tab = desk.open_tab("/")
    expect tab.texts(css("tbody a")) == ["Patel"]
    tab.click("Parties that have left")
    expect tab.texts(css("tbody tr:has(a)"))
      == ["Rossi 12 EK653 Thu 4 Mar 18:00", "Sato 12 EK653 Tomorrow 18:00"]
  })
}
