import test_tabs { css }
import server/scenarios
import ../helpers/actions { add_party, confirm_on, log_dive }
import ../helpers/pages { preview }
import ../helpers/resorts { desk_with_timetable }
import ../history
import ../main { play }
import ../people { invited }

with scenarios, test_tabs

test "the flight's form shows the plan that it would make" {
  play(() => {
    desk = desk_with_timetable()
    id = add_party(desk, "Sato", 2, "22:00")
    log_dive(invited("Bo", :dive_center), id, 1, "12:00")
    confirm_on(desk, id, "TMA 303", 2)
    tab = desk.open_tab("/parties/{id}")
    tab.click("Edit party or flight")
    expect preview(tab).is_empty()
    tab.type("Departs", "19:45")
    expect preview(tab) == ["They'd keep their seats on TMA 303, Tue 2 Mar 16:00."]
    tab.type("Departs", "19:44")
    expect preview(tab) == [
      "No seaplane works for this flight. Both teams will be warned.",
      "Dived too late",
      "Won't connect",
      "Last dive by Mon 1 Mar 11:30, 4 h 30 min earlier",
      "Checkout by Tue 2 Mar 10:30, 4 h 30 min earlier",
    ]
    expect desk.send(Server.history.warnings()).is_empty()
  })
}

test "the timetable's forms list the parties whose plans would change, and no others" {
  play(() => {
    desk = desk_with_timetable()
    _ = (add_party(desk, "Sato", 4, "15:15"), add_party(desk, "Rossi", 5, "22:00"))
    tab = desk.open_tab("/timetable")
    tab.click("Change the margins")
    tab.type("Minutes to connect in Malé", "170")
    expect preview(tab) == ["This changes no party's plan."]
    tab.type("Minutes to connect in Malé", "181")
    expect preview(tab)[..2]
      == ["This changes the plan of 1 party. Both teams will be warned.", "Sato"]
    tab.click("Cancel")

    tab.click("Edit TMA 303")
    tab.type("Takeoff", "16:10")
    expect preview(tab) == [
      "This changes the plan of 1 party.",
      "Rossi",
      "Last dive by Thu 4 Mar 16:10, 10 min later",
      "Checkout by Fri 5 Mar 15:10, 10 min later",
    ]
    tab.click("Cancel")

    tab.click("Remove TMA 202")
    expect preview(tab)[1..3] == ["Sato", "Last dive by Wed 3 Mar 07:00, 4 h 30 min earlier"]
  })
}

test "the wait's form says whom a longer wait would ground" {
  play(() => {
    (desk, bo) = (desk_with_timetable(), invited("Bo", :dive_center))
    log_dive(bo, add_party(desk, "Sato", 2, "18:00"), 1, "11:00")
    tab = bo.open_tab("/dives")
    tab.click("Change the wait")
    tab.type("Hours from the end of a dive to takeoff", "25")
    expect preview(tab)[1..]
      == ["Sato", "Dived too late", "Last dive by Mon 1 Mar 10:30, 1 h earlier"]

    tab.click("Save")
    tab.click("Change the wait")
    tab.type("Hours from the end of a dive to takeoff", "26")
    expect tab.texts(css(".preview .danger")) == ["Can't fly until Tue 2 Mar 13:00"]
  })
}
