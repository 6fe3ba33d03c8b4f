// The questions before a party is checked out or marked as left, on a screen that's out of date.
import test_tabs { BrowserTab, css }
import server/scenarios { TestClient, wait }
import ../../share/party { Stage }
import ../helpers/actions { move_to, retiming, set_wait }
import ../helpers/lookups { as_seen, listing_named, warned_of }
import ../helpers/resorts { Island, tuesday_at }
import ../main { play }

with scenarios, test_tabs

fn stage_of(client: TestClient, id: Str) -> Stage { as_seen(client, id).value.trip.stage }

fn question(tab: BrowserTab) -> Text { tab.texts(css("dialog p")).join(" ") }

fn is_told_of_a_change(tab: BrowserTab) -> Bool {
  tab.texts(css("#notices")).any(it => it.contains("has changed"))
}

fn come_back(tab: BrowserTab) {
  wait(5s)
  tab.set_network(:ok)
  wait(15s)
}

test "Mark as left is stopped if the wait was raised in an outage, and then asks" {
  play(() => {
    Island { desk, dive_center, sato, .. } = tuesday_at("11:10")
    move_to(desk, sato, :checked_out)
    tab = desk.open_tab("/parties/{sato}")
    tab.set_network(:offline)
    set_wait(dive_center, 48)
    tab.click("Mark as left")
    come_back(tab)
    expect stage_of(desk, sato) is :checked_out and is_told_of_a_change(tab)
    for team in [desk, dive_center] {
      // One is about Sato, and the other about Rossi.
      expect warned_of(team) == List<Text>.filled(2, "Bo set the wait after diving to 48 h")
    }

    tab.click("Mark as left")
    expect question(tab)
      == "Their wait after diving runs until Wed 3 Mar 11:00. Even if they've left by boat, they must not board EK653."
    tab.click("They've left")
    expect stage_of(desk, sato) is :left
  })
}

test "Check out is stopped if a change in an outage has the party diving too late, and then asks" {
  play(() => {
    Island { desk, dive_center, sato, .. } = tuesday_at("10:20")
    tab = desk.open_tab("/parties/{sato}")
    tab.set_network(:offline)
    (hours, takeoff, until) =
      each((48, "11:30", "Wed 3 Mar 11:00"), (24, "10:45", "Tue 2 Mar 11:00"))
    if hours != 24 { set_wait(dive_center, hours) }
    if takeoff != "11:30" {
      _ = desk.send(retiming(listing_named(desk, "TMA 202"), takeoff))
    }

    tab.click("Check out")
    come_back(tab)
    expect stage_of(desk, sato) is :staying and is_told_of_a_change(tab)

    tab.click("Check out")
    expect question(tab).starts_with("Their wait after diving runs until {until}.")
    tab.click("Check them out")
    expect stage_of(desk, sato) is :checked_out
  })
}

test "Check out goes through with no question if the wait was lowered in an outage" {
  play(() => {
    Island { desk, dive_center, sato, .. } = tuesday_at("10:20")
    tab = desk.open_tab("/parties/{sato}")
    tab.set_network(:offline)
    set_wait(dive_center, 18)
    tab.click("Check out")
    come_back(tab)
    expect stage_of(desk, sato) is :checked_out
    expect question(tab) == "" and not is_told_of_a_change(tab)
  })
}

test "an answer counts only if the wait ends no later than its question said" {
  set_time_limit(120s)
  play(() => {
    Island { desk, dive_center, sato, .. } = tuesday_at("10:20")
    set_wait(dive_center, 30)
    (button, accept, stage) = each(
      ("Check out", "Check them out", Stage.checked_out),
      ("Mark as left", "They've left", Stage.left),
    )
    if stage is :left { move_to(desk, sato, :checked_out) }
    (tab, before) = (desk.open_tab("/parties/{sato}"), stage_of(desk, sato))
    tab.click(button)
    expect question(tab).contains("Tue 2 Mar 17:00")

    // The screen behind the question is up to date.
    hours = each(18, 29, 31)
    set_wait(dive_center, hours)
    wait(2s)
    tab.click(accept)
    if hours > 30 {
      expect stage_of(desk, sato) == before and is_told_of_a_change(tab)
      wait(1s)
      tab.click(button)
      expect question(tab).contains("Tue 2 Mar 18:00")
      tab.click(accept)
    }

    expect stage_of(desk, sato) == stage
  })
}
