import test_tabs { css }
import server/scenarios
import ../helpers/actions { add_party, confirm_on, log_dive }
import ../helpers/pages { countdowns, pick, rows }
import ../helpers/resorts { desk_with_timetable }
import ../main { play }
import ../people { invited }

with scenarios, test_tabs

test "the dive center logs a boat's dive, and sees at once whom it grounds" {
  play(() => {
    desk = desk_with_timetable()
    _ = (add_party(desk, "Sato", 4, "18:00"), add_party(desk, "Rossi", 2, "18:00"))
    tab = invited("Bo", :dive_center).open_tab("/dives")
    tab.click("Log the dive")
    expect tab.is_visible("Choose who dived.")

    for name in ["Sato", "Rossi"] { pick(tab, "Who dived", name) }
    expect tab.texts(css("form .alert"))
      == ["Rossi may no longer dive. If they did, log it all the same."]
    expect tab.value("Ended at") == "14:00"
    tab.type("Ended at", "12:10")
    tab.type("Site", "Manta Point")
    tab.click("Log the dive")
    expect rows(tab) == [
      "Rossi Villa 12 · 2 guests Dived too late can't fly until Tomorrow 12:10 "
        + "Today 12:10 may fly from Tomorrow 12:10",
      "Sato Villa 12 · 2 guests 45 h 30 min end by Wed 3 Mar 11:30 Today 12:10 may fly from Tomorrow 12:10",
    ]

    tab.click("Remove Rossi's dive of Today 12:10")
    tab.click("Remove")
    expect countdowns(tab) == ["Diving closed", "45 h 30 min"]
    expect tab.texts(css(".dives li")) == ["Sato · Ended Today 12:10 Manta Point · logged by Bo"]
  })
}

test "the wait can be changed, but not to less than 12 hours" {
  play(() => {
    _ = add_party(desk_with_timetable(), "Sato", 4, "18:00")
    tab = invited("Bo", :dive_center).open_tab("/dives")
    tab.click("Change the wait")
    tab.type("Hours from the end of a dive to takeoff", "2")
    tab.click("Save")
    expect tab.is_visible("Enter from 12 to 72 hours.")
    tab.type("Hours from the end of a dive to takeoff", "18")
    tab.click("Save")
    expect countdowns(tab) == ["51 h 30 min"]
  })
}

test "the front desk sees the latest dive, even if it was logged first, and can't change the log" {
  play(() => {
    (desk, bo) = (desk_with_timetable(), invited("Bo", :dive_center))
    id = add_party(desk, "Sato", 4, "18:00")
    for time in ["12:00", "09:00"] { log_dive(bo, id, 1, time) }
    tab = desk.open_tab("/dives")
    expect rows(tab)[0].ends_with("Today 12:00 may fly from Tomorrow 12:00")
    for button in ["Log the dive", "Change the wait", "Remove Sato's dive of Today 12:00"] {
      expect not tab.is_visible(button)
    }
  })
}

test "parties are listed by their last dive, after any that may not dive for want of a seaplane" {
  play(() => {
    desk = desk_with_timetable()
    _ = add_party(desk, "Sato", 3, "18:00")
    confirm_on(desk, add_party(desk, "Rossi", 4, "18:00"), "TMA 303", 2)
    _ = add_party(desk, "Stranded", 1, "18:00")
    expect desk.open_tab("/dives").texts(css("tbody a")) == ["Stranded", "Rossi", "Sato"]
  })
}
