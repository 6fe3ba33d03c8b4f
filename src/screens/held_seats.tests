// Seats that are inside a party's wait, on a seaplane that no longer connects.
import test_tabs { BrowserTab, css }
import server/scenarios { TestClient, wait }
import ../../share/resort_time { march_at }
import ../../share/timetable { daily }
import ../helpers/actions { add_party, confirm_on, log_dive, log_dive_at, move_flight, skip_to }
import ../helpers/lookups { as_seen }
import ../helpers/pages { deadlines, problems, status }
import ../helpers/resorts { desk_with_timetable }
import ../main { play }
import ../people { invited }
import ../scheduling

with scenarios, test_tabs

fn titles(tab: BrowserTab) -> List<Text> { tab.texts(css(".problem strong")) }

// Who is under that seaplane on Wednesday's sheet.
fn on_the_sheet(desk: TestClient, seaplane: Str) -> List<Text> {
  tab = desk.open_tab("/timetable")
  tab.type("Day", "2027-03-03")
  tab.texts(css(`.day-sheet li:has([aria-label="Cancel ` + seaplane + `"]) .aboard a`))
}

fn seats(tab: BrowserTab) -> List<Text> { tab.texts(css(".choices li", showing: "Confirmed")) }

test "a party still dived too late once its seats don't connect, until they're released" {
  play(() => {
    (desk, bo) = (desk_with_timetable(), invited("Bo", :dive_center))
    id = add_party(desk, "Sato", 3, "18:00")
    confirm_on(desk, id, "TMA 202", 3)
    skip_to(desk, 2, "15:00")
    log_dive(bo, id, 2, "14:00")
    skip_to(desk, 3, "08:00")
    move_flight(desk, id, 3, "15:00")

    tab = desk.open_tab("/parties/{id}")
    expect status(tab) == "Dived too late"
    expect titles(tab) == ["Dived too late.", "No seaplane.", "Won't connect."]
    expect problems(tab)[0].contains(
      "They can't fly until Wed 3 Mar 14:00, which is 2 h 30 min after the takeoff of TMA 202."
    )
    expect seats(tab) == [
      "Today 11:30 → 12:15 · TMA 202 Too soon after their latest dive Lands 15 min too late to connect Confirmed",
    ]
    expect on_the_sheet(desk, "TMA 202") == ["Sato (must not board)"]
    tab.click("Check out")
    expect tab.has_text(css("dialog"), "Their wait after diving runs until Wed 3 Mar 14:00.")
    tab.click("Cancel")
    expect as_seen(desk, id).value.trip.stage is :staying

    wait(1s)
    tab.click("Release their seats")
    expect titles(tab) == ["No seaplane."] and on_the_sheet(desk, "TMA 202").is_empty()
  })
}

test "a party whose wait ends at its seats' takeoff never dived too late" {
  play(() => {
    (desk, bo) = (desk_with_timetable(), invited("Bo", :dive_center))
    id = add_party(desk, "Sato", 3, "18:00")
    confirm_on(desk, id, "TMA 202", 3)
    skip_to(desk, 2, "15:00")
    log_dive(bo, id, 2, "11:30")
    skip_to(desk, 3, "08:00")
    move_flight(desk, id, 3, "15:00")

    tab = desk.open_tab("/parties/{id}")
    expect titles(tab) == ["No seaplane.", "Won't connect."]
    expect not tab.screen().contains("Dived too late") and not tab.screen().contains("Too soon")
    expect on_the_sheet(desk, "TMA 202").is_empty()
    tab.click("Check out")
    expect as_seen(desk, id).value.trip.stage is :checked_out
  })
}

test "seats are marked on every screen just if they're inside the wait, wherever the flight goes" {
  set_time_limit(120s)
  play(() => {
    (desk, bo) = (desk_with_timetable(), invited("Bo", :dive_center))
    (seaplane, takeoff) = each(("TMA 101", "07:00"), ("TMA 303", "16:00"))
    id = add_party(desk, "Sato", 3, "22:00")
    confirm_on(desk, id, seaplane, 3)
    skip_to(desk, 2, "17:00")
    is_inside = each(true, false)
    log_dive_at(bo, [id], march_at(2, takeoff) + if is_inside { 1m } else { 0m })
    (day, time) = each((2, "20:00"), (3, "10:00"), (3, "11:00"), (3, "19:00"), (20, "18:00"))
    move_flight(desk, id, day, time)

    tab = desk.open_tab("/parties/{id}")
    expect on_the_sheet(desk, seaplane).has("Sato (must not board)") == is_inside
    expect seats(tab).any(it => it.contains("Too soon after their latest dive")) == is_inside
    if is_inside {
      expect status(tab) == "Dived too late"
      tab.click("Check out")
      expect tab.is_visible("They dived too late")
    }
  })
}

test "a faster seaplane that takes off after the wait is offered, and isn't marked as too soon" {
  play(() => {
    (desk, bo) = (desk_with_timetable(), invited("Bo", :dive_center))
    desk.send(Server.scheduling.add_service(daily("Express", "11:40", "12:00")))
    id = add_party(desk, "Sato", 3, "18:00")
    confirm_on(desk, id, "TMA 202", 3)
    skip_to(desk, 2, "15:00")
    log_dive(bo, id, 2, "11:40")
    move_flight(desk, id, 3, "15:00")

    tab = desk.open_tab("/")
    expect problems(tab)[0]
      == "Dived too late. They can't fly until Wed 3 Mar 11:40, which is 10 min after the takeoff of "
        + "TMA 202. Express on Wed 3 Mar 11:40 would work."
    expect tab.count(css("tbody del")) == 0
    expect on_the_sheet(desk, "TMA 202") == ["Sato (must not board)"]
    expect on_the_sheet(desk, "Express") == ["Sato (to confirm)"]

    tab.visit("/parties/{id}")
    expect titles(tab) == ["Dived too late.", "Won't connect."]
    expect deadlines(tab)[1] == "On hold until a seaplane works"
    expect not tab.is_visible("The way home")
    expect tab.has_text(css(".choices li", showing: "Latest that works"), "Express")
    expect seats(tab) == [
      "Tomorrow 11:30 → 12:15 · TMA 202 Too soon after their latest dive Lands 15 min too late to connect Confirmed",
    ]

    tab.click("Confirm Express, Wed 3 Mar 11:40")
    expect status(tab) == "Confirmed" and deadlines(tab)[1] == "19 h 40 min by Tomorrow 10:40"
    expect tab.is_visible("The way home")
    expect tab.texts(css(".choices li", showing: "Tomorrow 11:30"))
      == ["Tomorrow 11:30 → 12:15 · TMA 202 Lands 15 min too late to connect"]
  })
}
