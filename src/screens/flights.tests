// The box that moves a flight for every party on it.
import test_tabs { BrowserTab, css }
import server/scenarios { TestClient, becomes_true, wait }
import ../../share/resort_time { full, march_at }
import ../helpers/actions {
  add_party, book_boat, confirm_on, log_dive, move_flight, move_to, moving_all,
}
import ../helpers/lookups { all_seen, as_seen, flights_of, history_sizes, warned_of }
import ../helpers/pages { aboard, preview }
import ../helpers/resorts { SharedFlight, shared_flight }
import ../history
import ../main { play }
import ../people { invited }

with scenarios, test_tabs

const box = "dialog input[type=checkbox]"

fn edit_form(desk: TestClient, id: Str) -> BrowserTab {
  tab = desk.open_tab("/parties/{id}")
  tab.click("Edit party or flight")
  tab
}

// The parties that the box names, or none if there's no box.
fn offered(tab: BrowserTab) -> Text? {
  label = try tab.texts(css("dialog label:has(input[type=checkbox])")).first()
  Text(label.strip_prefix("Also move the other parties on this flight: ") else label)
}

// What the form says of the parties that have the flight's number and date, and another time.
fn not_moving(tab: BrowserTab) -> List<Text> { tab.texts(css(".not-moving li")) }

fn ticked_form(desk: TestClient, id: Str, time: Str) -> BrowserTab {
  tab = edit_form(desk, id)
  tab.type("Departs", time)
  tab.click(css(box))
  tab
}

test "a changed time offers the other parties on the flight, and one save moves them all" {
  play(() => {
    SharedFlight { desk, sato, rossi, okafor, patel, lindqvist } = shared_flight()
    (ids, rest) = ([sato, rossi, okafor], all_seen(desk, [patel, lindqvist]))
    tab = edit_form(desk, sato)
    expect offered(tab) is none
    tab.type("Departs", "19:45")
    expect offered(tab) == "Rossi, Okafor" and not tab.is_checked(css(box))
    tab.click(css(box))
    tab.click("Save")
    expect tab.count(css("dialog")) == 0

    expect flights_of(desk, ids)
      == ["EK653 Wed 3 Mar 19:45", "ek 653 Wed 3 Mar 19:45", "EK653 Wed 3 Mar 19:45"]
    for id in ids {
      tab.visit("/parties/{id}")
      expect tab.texts(css(".big-countdown small"))
        == ["end by Tomorrow 16:00", "by Wed 3 Mar 15:00"]
    }

    expect history_sizes(desk, ids + [patel, lindqvist]) == [2, 2, 2, 1, 1]
    expect warned_of(desk).is_empty() and all_seen(desk, [patel, lindqvist]) == rest
  })
}

test "with the box unticked only one party moves, and it's then named as one that won't move" {
  play(() => {
    SharedFlight { desk, sato, rossi, okafor, .. } = shared_flight()
    others = all_seen(desk, [rossi, okafor])
    tab = edit_form(desk, sato)
    tab.type("Departs", "19:45")
    for _ in 0..each(0, 2) { tab.click(css(box)) }
    expect preview(tab)[0] == "The latest seaplane that works is TMA 303, Wed 3 Mar 16:00."
    tab.click("Save")
    expect flights_of(desk, [sato]) == ["EK653 Wed 3 Mar 19:45"]
    expect all_seen(desk, [rossi, okafor]) == others

    next = ticked_form(desk, rossi, "19:45")
    expect offered(next) == "Okafor" and not next.has_text(css("dialog"), "Sato")
    next.type("Departs", "20:00")
    expect offered(next) == "Okafor" and not_moving(next) == ["Sato, at 19:45, won't move."]
    next.click("Save")
    expect flights_of(desk, [sato, rossi, okafor])
      == ["EK653 Wed 3 Mar 19:45", "ek 653 Wed 3 Mar 20:00", "EK653 Wed 3 Mar 20:00"]
  })
}

test "the preview covers each party that would move, and both teams are warned about each" {
  play(() => {
    SharedFlight { desk, sato, rossi, okafor, patel, .. } = shared_flight()
    dive_center = invited("Bo", :dive_center)
    confirm_on(desk, rossi, "TMA 202", 3)
    _ = book_boat(dive_center, [okafor, patel])
    _ = book_boat(dive_center, [okafor], day: 1, leaves: "15:00", ends: "17:00")
    tab = ticked_form(desk, sato, "15:15")
    latest = "The latest seaplane that works is"
    expect tab.count(css(".preview.hurts")) == 0
      and preview(tab) == [
        "This moves 3 parties to Wed 3 Mar 15:15.",
        "Sato",
        "{latest} TMA 202, Wed 3 Mar 11:30.",
        "Rossi",
        "They'd keep their seats on TMA 202, Wed 3 Mar 11:30.",
        "Okafor",
        "{latest} TMA 202, Wed 3 Mar 11:30.",
      ]

    tab.type("Departs", "15:14")
    warned = "{latest} TMA 101, Wed 3 Mar 07:00. Both teams will be warned."
    last_dive = "Last dive by Tue 2 Mar 07:00, 4 h 30 min earlier"
    checkout = "Checkout by Wed 3 Mar 06:00, 4 h 30 min earlier"
    expect tab.count(css(".preview.hurts")) == 1
    expect preview(tab)[1..6] == ["Rossi", warned, "Won't connect", last_dive, checkout]
    expect preview(tab)[6..11] == ["Okafor", warned, "Booked too late", last_dive, checkout]
    expect preview(tab)[11..] == ["Sato", warned, last_dive, checkout]

    tab.click("Save")
    for team in [desk, dive_center] {
      expect team.send(Server.history.warnings()).map(it => it.entry.party_id)
        == [sato, rossi, okafor]
    }

    expect as_seen(desk, rossi).value.trip.confirmed?.name == "TMA 202"
    expect aboard(dive_center.open_tab("/dives")) == ["Okafor", "Okafor (too late)", "Patel"]
  })
}

test "a flight that slips past midnight moves its own parties, and only their date and time" {
  play(() => {
    SharedFlight { desk, sato, rossi, okafor, patel, .. } = shared_flight()
    tab = edit_form(desk, sato)
    tab.type("Date", "2027-03-04")
    expect offered(tab) == "Rossi, Okafor"
    tab.type("Departs", "01:30")
    tab.type("Villa", "21")
    expect offered(tab) == "Rossi, Okafor"
    tab.click(css(box))
    tab.click("Save")

    expect flights_of(desk, [sato, rossi, okafor, patel]) == [
      "EK653 Thu 4 Mar 01:30",
      "ek 653 Thu 4 Mar 01:30",
      "EK653 Thu 4 Mar 01:30",
      "EK653 Thu 4 Mar 18:00",
    ]
    expect all_seen(desk, [sato, rossi, okafor]).map(it => Text(it.guests.villa))
      == ["21", "12", "12"]
    for id in [sato, rossi, okafor] {
      tab.visit("/parties/{id}")
      expect tab.has_text(css(".choices li", showing: "Latest that works"), "Wed 3 Mar 16:00")
    }
  })
}

test "two flights that have one number and date move apart, and each form names the other's parties" {
  play(() => {
    SharedFlight { desk, sato, rossi, okafor, patel, .. } = shared_flight()
    three = [sato, rossi, okafor]
    _ = desk.send(moving_all(all_seen(desk, three), 4, "01:30"))
    tab = ticked_form(desk, sato, "02:30")
    expect offered(tab) == "Rossi, Okafor" and not_moving(tab) == ["Patel, at 18:00, won't move."]
    tab.click("Save")
    expect flights_of(desk, three).all(it => it.ends_with("Thu 4 Mar 02:30"))
    expect flights_of(desk, [patel]) == ["EK653 Thu 4 Mar 18:00"]

    (alone, rest) = (edit_form(desk, patel), all_seen(desk, three))
    expect not_moving(alone).is_empty()
    alone.type("Departs", "19:45")
    expect offered(alone) is none
    expect not_moving(alone) == ["Sato, Rossi, Okafor, at 02:30, won't move."]
    alone.click("Save")
    expect flights_of(desk, [patel]) == ["EK653 Thu 4 Mar 19:45"] and all_seen(desk, three) == rest
  })
}

test "a party that has checked out is moved, and one that has left isn't" {
  play(() => {
    SharedFlight { desk, sato, rossi, okafor, .. } = shared_flight()
    move_to(desk, okafor, :checked_out)
    move_to(desk, rossi, :left)
    move_to(desk, add_party(desk, "Gone", 3, "21:00"), :left)
    move_to(desk, add_party(desk, "Waiting", 3, "21:00"), :checked_out)
    _ = add_party(desk, "Early", 3, "09:00")
    tab = ticked_form(desk, sato, "19:45")
    expect offered(tab) == "Okafor"
    expect not_moving(tab) == ["Early, at 09:00, won't move.", "Waiting, at 21:00, won't move."]
    tab.click("Save")
    expect flights_of(desk, [okafor, rossi]) == ["EK653 Wed 3 Mar 19:45", "ek 653 Wed 3 Mar 18:00"]
    expect as_seen(desk, okafor).value.trip.stage is :checked_out
  })
}

test "there's no box for a rebooking, or for a party that's alone on its flight" {
  play(() => {
    SharedFlight { desk, sato, rossi, okafor, patel, lindqvist } = shared_flight()
    rest = all_seen(desk, [rossi, okafor, patel, lindqvist])
    tab = ticked_form(desk, sato, "19:45")
    tab.type("Flight from Malé", "Ek 653")
    expect offered(tab) == "Rossi, Okafor"
    tab.type("Flight from Malé", "QR673")
    expect offered(tab) is none and not preview(tab).has("Rossi")
    tab.click("Save")
    expect flights_of(desk, [sato]) == ["QR673 Wed 3 Mar 19:45"]
    expect all_seen(desk, [rossi, okafor, patel, lindqvist]) == rest

    alone = edit_form(desk, patel)
    alone.type("Departs", "19:45")
    expect offered(alone) is none
  })
}

test "a flight that has gone is refused for all of its parties" {
  play(() => {
    SharedFlight { desk, sato, rossi, okafor, .. } = shared_flight()
    before = all_seen(desk, [sato, rossi, okafor])
    tab = ticked_form(desk, sato, "13:00")
    tab.type("Date", "2027-03-01")
    expect tab.is_checked(css(box))
    tab.click("Save")
    expect tab.has_text(css("dialog"), "That flight has already gone.")
    expect all_seen(desk, [sato, rossi, okafor]) == before
    expect history_sizes(desk, [sato, rossi, okafor]) == [1, 1, 1]
  })
}

// ## Colleagues and the network

test "a colleague's change to the other parties stops the save once, whether or not it has shown" {
  play(() => {
    SharedFlight { desk, sato, rossi, okafor, .. } = shared_flight()
    bo = invited("Bo", :front_desk)
    tab = ticked_form(desk, sato, "19:45")
    is_overtaken = each(true, false)
    if is_overtaken {
      tab.set_network(:late_request(3s))
      tab.click("Save")
    }

    var ids: List<Text> = [sato, rossi, okafor]
    match each("seats", "time", "newcomer") {
      "seats" => confirm_on(bo, okafor, "TMA 202", 3)
      "time" => {
        move_flight(bo, okafor, 3, "21:00")
        ids = [sato, rossi]
      }
      else => ids.push(add_party(bo, "Newcomer", 3, "18:00"))
    }

    newer = all_seen(bo, ids)
    tab.set_network(:ok)
    wait(10s)
    if not is_overtaken { tab.click("Save") }
    expect tab.has_text(css(".form-error"), "changed") and all_seen(bo, ids) == newer
    expect offered(tab) == newer[1..].map(it => Text(it.guests.name)).join(", ")

    tab.click("Save")
    expect flights_of(desk, ids).all(it => it.ends_with("Wed 3 Mar 19:45"))
    expect ids.has(okafor) or flights_of(desk, [okafor]) == ["EK653 Wed 3 Mar 21:00"]
  })
}

test "a colleague's change to the form's own party stops the save once, and is kept" {
  play(() => {
    SharedFlight { desk, sato, rossi, okafor, .. } = shared_flight()
    tab = ticked_form(desk, sato, "19:45")
    confirm_on(invited("Bo", :front_desk), sato, "TMA 202", 3)
    wait(2s)
    tab.click("Save")
    expect flights_of(desk, [sato, rossi, okafor]).all(it => it.ends_with("Wed 3 Mar 18:00"))

    wait(1s)
    tab.click("Save")
    expect flights_of(desk, [sato, rossi, okafor]).all(it => it.ends_with("Wed 3 Mar 19:45"))
    expect as_seen(desk, sato).value.trip.confirmed?.name == "TMA 202"
  })
}

test "a new dive or boat, or a change to another flight, doesn't stop the save" {
  play(() => {
    SharedFlight { desk, sato, rossi, okafor, patel, .. } = shared_flight()
    dive_center = invited("Bo", :dive_center)
    tab = ticked_form(desk, sato, "15:14")
    log_dive(dive_center, rossi, 1, "10:00")
    _ = book_boat(dive_center, [okafor])
    move_flight(invited("Cy", :front_desk), patel, 4, "21:00")
    expect becomes_true(5s, () => preview(tab).has("Booked too late"))
    tab.click("Save")
    expect flights_of(desk, [sato, rossi, okafor]).all(it => it.ends_with("Wed 3 Mar 15:14"))
  })
}

test "the tick doesn't pass to another flight that a colleague puts the party on" {
  play(() => {
    SharedFlight { desk, sato, rossi, okafor, patel, .. } = shared_flight()
    (day, time) = each((4, "18:00"), (3, "01:30"))
    move_flight(desk, patel, day, time)
    rest = all_seen(desk, [rossi, okafor, patel])
    tab = ticked_form(desk, sato, "19:45")
    move_flight(invited("Bo", :front_desk), sato, day, time)
    expect becomes_true(5s, () => offered(tab) == "Patel") and not tab.is_checked(css(box))
    tab.click("Save")
    wait(1s)
    if day == 3 { tab.click("Keep mine") }
    tab.click("Save")

    expect flights_of(desk, [sato]) == ["EK653 {full(march_at(day, "19:45"))}"]
    expect all_seen(desk, [rossi, okafor, patel]) == rest
  })
}

test "the tick is dropped if a colleague moves the whole flight, and the save asks what to keep" {
  play(() => {
    SharedFlight { desk, sato, rossi, okafor, .. } = shared_flight()
    three = [sato, rossi, okafor]
    (tab, bo) = (ticked_form(desk, sato, "19:45"), invited("Bo", :front_desk))
    _ = bo.send(moving_all(all_seen(bo, three), 3, "21:00"))
    wait(2s)
    expect offered(tab) == "Rossi, Okafor" and not tab.is_checked(css(box))
    tab.click("Save")
    expect tab.is_visible("Keep mine") and tab.is_visible("Use theirs")
    expect flights_of(desk, three).all(it => it.ends_with("Wed 3 Mar 21:00"))
  })
}

test "a save whose reply is lost moves each party once" {
  play(() => {
    SharedFlight { desk, sato, rossi, okafor, .. } = shared_flight()
    tab = ticked_form(desk, sato, "19:45")
    tab.set_network(:lost_reply(1))
    tab.click("Save")
    expect becomes_true(1m, () => tab.count(css("dialog")) == 0)
    expect history_sizes(desk, [sato, rossi, okafor]) == [2, 2, 2]
  })
}

test "the box starts unticked each time, and comes even if the form was opened in an outage" {
  play(() => {
    SharedFlight { desk, sato, .. } = shared_flight()
    tab = ticked_form(desk, sato, "19:45")
    tab.click(each("Cancel", "Save"))
    wait(1s)
    tab.set_network(each(:ok, :offline))
    tab.click("Edit party or flight")
    tab.type("Departs", "20:00")
    wait(each(1s, 2m))
    tab.set_network(:ok)
    expect becomes_true(1m, () => offered(tab) == "Rossi, Okafor") and not tab.is_checked(css(box))
  })
}

test "the last party in the preview isn't cut off, and the longest name fits a phone" {
  set_time_limit(120s)
  play(() => {
    SharedFlight { desk, sato, .. } = shared_flight()
    for time in ["18:00", "21:00"] { _ = add_party(desk, "W".repeat(80), 3, time) }
    tab = ticked_form(desk, sato, "15:14")
    tab.resize(360, 740)
    expect not tab.overflows_horizontally(css("dialog"))
    expect not tab.overflows_horizontally(css(".preview"))
    [whole, .., last] = tab.bounding_boxes(css(".preview, .preview > div")) else panic("no preview")
    expect last.y + last.height <= whole.y + whole.height
  })
}
