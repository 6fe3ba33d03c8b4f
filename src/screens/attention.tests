import test_tabs { css }
import server/scenarios { becomes_true, wait }
import ../helpers/actions {
  acknowledging_all, add_party, cancel, confirm_on, log_dive, move_flight, move_to,
}
import ../helpers/pages { unread }
import ../helpers/resorts { desk_with_timetable }
import ../main { play }
import ../people { invited }

with scenarios, test_tabs

test "an earlier flight warns both teams as it's saved, and each acknowledges for itself" {
  play(() => {
    desk = desk_with_timetable()
    id = add_party(desk, "Sato", 4, "18:00")
    (office, jetty) = (desk.open_tab("/"), invited("Bo", :dive_center).open_tab("/dives"))
    expect not jetty.is_visible("Needs attention")
    move_flight(desk, id, 4, "15:00")
    warning: List<Text> = [
      "Aisha changed the flight from EK653, Thu 4 Mar 18:00 to EK653, Thu 4 Mar 15:00 Today 14:00",
      "Last dive by Wed 3 Mar 07:00, 4 h 30 min earlier",
      "Checkout by Thu 4 Mar 06:00, 4 h 30 min earlier",
    ]
    expect becomes_true(5s, () => unread(office) == warning and unread(jetty) == warning)
    expect jetty.texts(css("nav .badge")) == ["1"]

    wait(1s)
    jetty.click("Acknowledge")
    expect not jetty.is_visible("Needs attention") and jetty.count(css("nav .badge")) == 0
    office.visit("/parties/{id}")
    expect unread(office) == warning
    expect office.texts(css(".acknowledgment"))
      == ["Front desk: not acknowledged", "Dive center: acknowledged by Bo"]
    expect office.texts(css(".history .change"))[1]
      == "Aisha added the party, on EK653, Thu 4 Mar 18:00 Today 14:00"
  })
}

test "a broken plan comes first, and stays after its warning is acknowledged" {
  play(() => {
    desk = desk_with_timetable()
    (_, rossi) = (add_party(desk, "Sato", 2, "22:00"), add_party(desk, "Rossi", 4, "18:00"))
    confirm_on(desk, rossi, "TMA 202", 4)
    cancel(desk, "TMA 303", 2)
    cancel(desk, "TMA 202", 4)
    tab = desk.open_tab("/")
    expect tab.texts(css(".concern h3")) == ["Rossi", "Sato"]
    tab.click("Acknowledge all")
    tab.click("Acknowledge them")
    expect unread(tab).is_empty() and tab.texts(css(".problem strong")) == ["Seaplane canceled."]

    confirm_on(desk, rossi, "TMA 101", 4)
    expect becomes_true(5s, () => not tab.is_visible("Needs attention"))
  })
}

test "a broken plan stays on both teams' screens, acknowledged or checked out, until it leaves" {
  play(() => {
    (desk, bo) = (desk_with_timetable(), invited("Bo", :dive_center))
    id = add_party(desk, "Sato", 2, "18:00")
    log_dive(bo, id, 1, "11:31")
    for team in [desk, bo] { team.send(acknowledging_all(team)) }
    move_to(desk, id, :checked_out)
    tabs = [desk.open_tab("/"), bo.open_tab("/dives")]
    expect tabs.all(tab => tab.texts(css(".problem strong")) == ["Dived too late."])
    expect tabs.all(tab => unread(tab).is_empty())

    move_to(desk, id, :left)
    expect becomes_true(5s, () => tabs.all(tab => not tab.is_visible("Needs attention")))
  })
}

test "canceling the last seaplane that would mend a broken plan warns both teams" {
  play(() => {
    (desk, bo) = (desk_with_timetable(), invited("Bo", :dive_center))
    id = add_party(desk, "Sato", 2, "22:00")
    confirm_on(desk, id, "TMA 202", 2)
    log_dive(bo, id, 1, "13:00")
    for team in [desk, bo] { team.send(acknowledging_all(team)) }
    cancel(desk, "TMA 303", 2)
    for team in [desk, bo] {
      expect unread(team.open_tab("/"))
        == ["Aisha canceled TMA 303 on Tue 2 Mar Today 14:00", "No other seaplane works now"]
    }
  })
}

test "seats that were confirmed before a late dive are shown nowhere as a way home" {
  play(() => {
    desk = desk_with_timetable()
    id = add_party(desk, "Sato", 2, "18:00")
    confirm_on(desk, id, "TMA 202", 2)
    log_dive(invited("Bo", :dive_center), id, 1, "11:31")
    tab = desk.open_tab("/")
    expect tab.texts(css("tbody del")) == ["Tomorrow 11:30"]
    tab.visit("/parties/{id}")
    expect not tab.is_visible("The way home") and not tab.is_visible("Print for the guests")
    tab.visit("/timetable")
    tab.click("The day after")
    expect tab.texts(css(".aboard a")) == ["Sato (must not board)"]
  })
}

test "a warning says when it's been overtaken, and an observer can't acknowledge it" {
  play(() => {
    desk = desk_with_timetable()
    id = add_party(desk, "Sato", 4, "18:00")
    move_flight(desk, id, 4, "15:00")
    tab = invited("Cy", :observer).open_tab("/")
    overtaken = "Their times have changed again since."
    expect not tab.is_visible(overtaken) and not tab.is_visible("Acknowledge")
    move_flight(desk, id, 5, "18:00")
    expect becomes_true(5s, () => tab.is_visible(overtaken))
    tab.visit("/parties/{id}")
    expect tab.texts(css(".history .effects li"))[0]
      == "Last dive by Thu 4 Mar 11:30, 28 h 30 min later"
  })
}
