// The questions before a party is checked out or marked as left.
import test_tabs { BrowserTab, css }
import server/scenarios { TestClient, wait }
import ../../share/party { Stage }
import ../../share/resort_time { full, march_at }
import ../helpers/actions {
  add_party, confirm_on, log_dive, log_dive_at, move_to, retiming, set_wait, skip_to,
}
import ../helpers/lookups { as_seen, listing_named, warned_of }
import ../helpers/pages { deadlines, latest_change, problems, status }
import ../helpers/resorts { Island, desk_with_timetable, tuesday_at }
import ../history
import ../main { play }
import ../people { invited }

with scenarios, test_tabs

fn stage_of(client: TestClient, id: Str) -> Stage { as_seen(client, id).value.trip.stage }

fn question(tab: BrowserTab) -> Text { tab.texts(css("dialog p")).join(" ") }

test "the front desk checks a party out, and is asked before a diver leaves too soon" {
  play(() => {
    desk = desk_with_timetable()
    id = add_party(desk, "Sato", 4, "18:00")
    log_dive(invited("bo", :dive_center), id, 1, "12:20")
    tab = desk.open_tab("/parties/{id}")
    tab.click("Check out")
    expect tab.texts(css(".big-countdown strong")) == ["Diving closed", "Checked out"]
    wait(1s)
    tab.click("Mark as left")
    expect tab.has_text(css("dialog"), "Their wait after diving runs until Tue 2 Mar 12:20.")
    expect tab.has_text(css("dialog"), "Go on only if they've left by boat.")
    tab.click("They've left")
    expect status(tab) == "Left"
    wait(1s)
    tab.click("Bring back to the board")
    expect status(tab) == "To confirm"
  })
}

test "a party with no seaplane isn't sent by boat to a flight that's inside its wait" {
  play(() => {
    desk = desk_with_timetable()
    id = add_party(desk, "Sato", 1, "19:00")
    log_dive(invited("bo", :dive_center), id, 1, "13:00")
    expect desk.send(Server.history.warnings()).last()?.effect.new_problems == [:dived_too_late]

    tab = desk.open_tab("/parties/{id}")
    expect problems(tab)[0]
      == "Dived too late. They can't fly until Tue 2 Mar 13:00, which is 18 h after their flight. The "
        + "first seaplane they may take is TMA 303 on Tue 2 Mar 16:00, for a flight from Tue 2 Mar 19:45 on."
    expect tab.texts(css(".big-countdown strong")) == ["Dived too late", "On hold"]
    tab.click("More")
    tab.click("Mark as left")
    expect tab.has_text(css("dialog"), "Even if they've left by boat, they must not board EK653.")
  })
}

test "Check out asks first for a party that has dived too late, and the front desk may go on" {
  play(() => {
    desk = desk_with_timetable()
    id = add_party(desk, "Sato", 1, "20:15")
    confirm_on(desk, id, "TMA 303", 1)
    log_dive(invited("Bo", :dive_center), id, 1, "10:00")
    before = as_seen(desk, id).value
    tab = desk.open_tab("/parties/{id}")
    tab.click("Check out")
    expect tab.texts(css("dialog p")) == [
      "Their wait after diving runs until Tue 2 Mar 10:00. Their checkout is on hold until a seaplane works.",
    ]
    tab.click("Cancel")
    expect as_seen(desk, id).value == before

    wait(1s)
    tab.click("Check out")
    tab.click("Check them out")
    expect as_seen(desk, id).value.trip.stage is :checked_out and status(tab) == "Dived too late"
  })
}

test "Check out goes straight through unless the party has dived too late, in whatever way" {
  set_time_limit(120s)
  play(() => {
    desk = desk_with_timetable()

    // No seaplane connects with the second flight.
    (day, flight, last_dive) =
      each((2, "18:00", march_at(1, "11:30")), (1, "19:00", march_at(1, "19:00") - 24h))
    id = add_party(desk, "Sato", day, flight)
    has_seats = day == 2 and each(true, false)
    if has_seats { confirm_on(desk, id, "TMA 202", 2) }
    ended = last_dive + each(0m, 1m)
    log_dive_at(invited("Bo", :dive_center), [id], ended)
    if has_seats and each(true, false) { skip_to(desk, 2, "14:00") }

    tab = desk.open_tab("/parties/{id}")
    tab.click("Check out")
    is_late = ended > last_dive
    expect (as_seen(desk, id).value.trip.stage is :staying) == is_late
    expect tab.texts(css("dialog p")).any(it => it.contains(full(ended + 24h))) == is_late
  })
}

test "a party that dived in time is checked out, and has that undone, with no question or warning" {
  play(() => {
    (desk, bo) = (desk_with_timetable(), invited("Bo", :dive_center))
    id = add_party(desk, "Sato", 3, "18:00")
    confirm_on(desk, id, "TMA 202", 3)
    log_dive(bo, id, 1, "12:00")
    tab = desk.open_tab("/parties/{id}")
    tab.click("Check out")
    expect question(tab) == "" and deadlines(tab)[0] == "Diving closed checked out"

    wait(1s)
    tab.click("More")
    tab.click("Undo the checkout")
    expect question(tab) == "" and deadlines(tab)[0] == "21 h 30 min end by Tomorrow 11:30"
    expect latest_change(tab) == ["Aisha undid the checkout Today 14:00"]
    expect warned_of(desk).is_empty() and warned_of(bo).is_empty()
  })
}

test "once the wait is over, Check out still asks about seats inside it, and Mark as left doesn't" {
  play(() => {
    desk = desk_with_timetable()
    id = add_party(desk, "Sato", 2, "22:00")
    confirm_on(desk, id, "TMA 202", 2)
    log_dive(invited("Bo", :dive_center), id, 1, "12:00")
    skip_to(desk, 2, "12:00")
    tab = desk.open_tab("/parties/{id}")
    tab.click("Check out")
    expect question(tab)
      .starts_with("Their wait after diving is over. It ran until Tue 2 Mar 12:00.")
    tab.click("Check them out")
    expect stage_of(desk, id) is :checked_out and status(tab) == "Dived too late"
    expect problems(tab)[0].ends_with("TMA 303 on Tue 2 Mar 16:00 would work.")

    wait(1s)
    tab.click("Mark as left")
    expect question(tab) == "" and stage_of(desk, id) is :left
  })
}

// ## On a screen that's out of date

fn is_told_of_a_change(tab: BrowserTab) -> Bool {
  tab.texts(css("#notices")).any(it => it.contains("has changed"))
}

fn come_back(tab: BrowserTab) {
  wait(5s)
  tab.set_network(:ok)
  wait(15s)
}

test "Mark as left is stopped if the wait was raised in an outage, and then asks" {
  play(() => {
    Island { desk, dive_center, sato, .. } = tuesday_at("11:10")
    move_to(desk, sato, :checked_out)
    tab = desk.open_tab("/parties/{sato}")
    tab.set_network(:offline)
    set_wait(dive_center, 48)
    tab.click("Mark as left")
    come_back(tab)
    expect stage_of(desk, sato) is :checked_out and is_told_of_a_change(tab)
    for team in [desk, dive_center] {
      // One is about Sato, and the other about Rossi.
      expect warned_of(team) == List<Text>.filled(2, "Bo set the wait after diving to 48 h")
    }

    tab.click("Mark as left")
    expect question(tab)
      == "Their wait after diving runs until Wed 3 Mar 11:00. Even if they've left by boat, they must not board EK653."
    tab.click("They've left")
    expect stage_of(desk, sato) is :left
  })
}

test "Check out is stopped if a change in an outage has the party diving too late, and then asks" {
  play(() => {
    Island { desk, dive_center, sato, .. } = tuesday_at("10:20")
    tab = desk.open_tab("/parties/{sato}")
    tab.set_network(:offline)
    (hours, takeoff, until) =
      each((48, "11:30", "Wed 3 Mar 11:00"), (24, "10:45", "Tue 2 Mar 11:00"))
    if hours != 24 { set_wait(dive_center, hours) }
    if takeoff != "11:30" {
      _ = desk.send(retiming(listing_named(desk, "TMA 202"), takeoff))
    }

    tab.click("Check out")
    come_back(tab)
    expect stage_of(desk, sato) is :staying and is_told_of_a_change(tab)

    tab.click("Check out")
    expect question(tab).starts_with("Their wait after diving runs until {until}.")
    tab.click("Check them out")
    expect stage_of(desk, sato) is :checked_out
  })
}

test "Check out goes through with no question if the wait was lowered in an outage" {
  play(() => {
    Island { desk, dive_center, sato, .. } = tuesday_at("10:20")
    tab = desk.open_tab("/parties/{sato}")
    tab.set_network(:offline)
    set_wait(dive_center, 18)
    tab.click("Check out")
    come_back(tab)
    expect stage_of(desk, sato) is :checked_out
    expect question(tab) == "" and not is_told_of_a_change(tab)
  })
}

test "an answer counts only if the wait ends no later than its question said" {
  set_time_limit(120s)
  play(() => {
    Island { desk, dive_center, sato, .. } = tuesday_at("10:20")
    set_wait(dive_center, 30)
    (button, accept, stage) = each(
      ("Check out", "Check them out", Stage.checked_out),
      ("Mark as left", "They've left", Stage.left),
    )
    if stage is :left { move_to(desk, sato, :checked_out) }
    (tab, before) = (desk.open_tab("/parties/{sato}"), stage_of(desk, sato))
    tab.click(button)
    expect question(tab).contains("Tue 2 Mar 17:00")

    // The screen behind the question is up to date.
    hours = each(18, 29, 31)
    set_wait(dive_center, hours)
    wait(2s)
    tab.click(accept)
    if hours > 30 {
      expect stage_of(desk, sato) == before and is_told_of_a_change(tab)
      wait(1s)
      tab.click(button)
      expect question(tab).contains("Tue 2 Mar 18:00")
      tab.click(accept)
    }

    expect stage_of(desk, sato) == stage
  })
}
