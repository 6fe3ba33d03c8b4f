// A dive that's logged after its party has left.
import test_tabs { BrowserTab, css, role }
import server/scenarios { becomes_true, wait }
import ../../share/resort_time { march_at }
import ../dives
import ../helpers/actions { add_party, cancel, log_dive, log_dive_at, move_to, set_wait, skip_to }
import ../helpers/pages { broken_plans, pick }
import ../helpers/resorts { Island, after_sato_left, desk_with_timetable }
import ../main { play }
import ../people { invited }

with scenarios, test_tabs

fn concerns(tab: BrowserTab) -> List<Text> {
  tab.texts(css(".concern .problem, .concern .change, .concern li, .unread > div > small"))
}

test "both teams are told that a party that has left must not board, until each acknowledges" {
  play(() => {
    Island { desk, dive_center, sato, rossi } = after_sato_left()
    (office, jetty) = (desk.open_tab("/"), dive_center.open_tab("/dives"))
    log_dive_at(dive_center, [sato, rossi], march_at(1, "12:00"))
    warning: List<Text> = [
      "They've left. They can't fly until Tue 2 Mar 12:00. They must not board EK653, Mon 1 Mar 23:25. "
        + "Their seats on TMA 303, Mon 1 Mar 16:00, were inside the wait.",
      "Bo logged a dive that ended Mon 1 Mar 12:00 Today 16:30",
      "Dived too late, and had already left",
    ]
    expect becomes_true(5s, () => concerns(office) == warning and concerns(jetty) == warning)
    for tab in [office, jetty] {
      expect tab.texts(css(".concern.broken h3")) == ["Sato"]
        and tab.texts(css("tbody a")) == ["Rossi"]
    }

    wait(1s)
    jetty.click("Acknowledge")
    expect not jetty.is_visible("Needs attention")
    jetty.visit("/parties/{sato}")
    expect concerns(jetty).is_empty()
    jetty.visit("/left")
    expect jetty.texts(css("tbody a")) == ["Sato"]

    skip_to(desk, 1, "23:30")
    for address in ["/", "/dives", "/parties/{sato}"] {
      office.visit(address)
      expect concerns(office) == warning
    }

    skip_to(desk, 2, "12:00")
    expect becomes_true(5s, () => concerns(office)[0].contains("so their wait is over."))
    expect not office.screen().contains("must not board")
  })
}

test "a wait that ran past only the seaplane doesn't stop the flight, unless it's made longer" {
  play(() => {
    Island { desk, dive_center, sato, .. } = after_sato_left()
    log_dive_at(dive_center, [sato], march_at(1, "16:01") - 24h)
    tabs = [desk.open_tab("/"), dive_center.open_tab("/dives")]
    for tab in tabs {
      expect concerns(tab)[0]
        == "They've left. They may fly from Mon 1 Mar 16:01, so their wait is over. "
          + "Their seats on TMA 303, Mon 1 Mar 16:00, were inside the wait."
      expect tab.count(css(".concern.broken")) == 0
    }

    set_wait(dive_center, 48)
    expect becomes_true(5s, () => tabs.all(tab => tab.screen().contains("must not board EK653")))
  })
}

test "a party that left with no seats is warned about its flight alone, to the minute" {
  play(() => {
    (desk, bo) = (desk_with_timetable(), invited("Bo", :dive_center))
    id = add_party(desk, "Okafor", 1, "23:25")
    move_to(desk, id, :left)
    log_dive_at(bo, [id], march_at(1, "23:25") - 24h)
    tabs = [desk.open_tab("/"), bo.open_tab("/dives")]
    expect tabs.all(tab => not tab.is_visible("Needs attention"))

    log_dive_at(bo, [id], march_at(1, "23:26") - 24h)
    words = "They've left. They can't fly until Mon 1 Mar 23:26. They must not board EK653, Mon 1 Mar 23:25."
    expect becomes_true(5s, () => tabs.all(tab => tab.texts(css(".problem")) == [words]))
  })
}

test "all isn't well while a warning says that a party that has left must not board" {
  play(() => {
    Island { desk, dive_center, sato, .. } = after_sato_left()
    log_dive_at(dive_center, [sato], march_at(1, "16:01") - 24h)
    tab = desk.open_tab("/")
    expect tab.is_visible("Needs attention") and broken_plans(tab) == ["0", "all is well"]

    log_dive(dive_center, sato, 1, "12:00")
    expect becomes_true(5s, () => tab.screen().contains("must not board"))
    expect broken_plans(tab) == ["1", "to sort out"]

    skip_to(desk, 2, "12:00")
    expect becomes_true(5s, () => not tab.screen().contains("must not board"))
    expect broken_plans(tab) == ["0", "all is well"]
  })
}

test "a party that has left is offered until its flight departs, and is then refused by name" {
  play(() => {
    Island { desk, dive_center, sato, rossi } = after_sato_left()
    skip_to(desk, 1, "23:24")
    tab = dive_center.open_tab("/dives")
    pick(tab, "Who dived", "Sato", remark: " (has left)")
    pick(tab, "Who dived", "Rossi")
    tab.type("Ended at", "12:00")
    tab.click("Log the dive")
    expect tab.texts(css(".dives a")) == ["Rossi", "Sato"]

    pick(tab, "Who dived", "Sato", remark: " (has left)")
    pick(tab, "Who dived", "Rossi")
    tab.type("Ended at", "12:00")
    skip_to(desk, 1, "23:25")
    expect becomes_true(5s, () => tab.texts(css(".dives a")) == ["Rossi"])
    tab.click("Log the dive")
    expect tab.is_visible(
      "Sato has left, and their flight has departed, so their dive log can't be changed."
    )
    for id in [sato, rossi] { expect desk.send(Server.dives.of_party(id)).size == 1 }

    tab.visit("/parties/{sato}")
    expect tab.count(css(".dives li")) == 1 and tab.count(css(".dives button")) == 0
  })
}

test "a form that's open stops offering a party at the minute that its flight departs" {
  play(() => {
    Island { desk, dive_center, .. } = after_sato_left()
    skip_to(desk, 1, "23:24")
    tab = dive_center.open_tab("/dives")
    tab.type("Who dived", "villa")
    expect tab.texts(role(:option)) == ["Rossi, villa 12", "Sato, villa 12 (has left)"]
    skip_to(desk, 1, "23:25")
    expect becomes_true(5s, () => tab.texts(role(:option)) == ["Rossi, villa 12"])
  })
}

test "only a dive warns about a party that has left, and removing it lets them board" {
  set_time_limit(120s)
  play(() => {
    Island { desk, dive_center, sato, .. } = after_sato_left()
    set_wait(dive_center, 48)
    cancel(desk, "TMA 303", 1)
    (office, jetty) = (desk.open_tab("/"), dive_center.open_tab(each("/dives", "/parties/{sato}")))
    expect office.texts(css(".concern h3")) == ["Rossi"]

    log_dive(dive_center, sato, 1, "12:00")
    words = "They've left. They can't fly until Wed 3 Mar 12:00. They must not board EK653, Mon 1 Mar 23:25."
    expect becomes_true(5s, () => [office, jetty].all(tab => tab.texts(css(".problem")) == [words]))
    expect office.texts(css(".concern h3")) == ["Sato", "Rossi"]

    jetty.click("Remove Sato's dive of Today 12:00")
    jetty.click("Remove")
    for address in ["/", "/dives", "/timetable", "/left", "/parties/{sato}"] {
      office.visit(address)
      expect not office.screen().contains("must not board")
    }

    expect office.texts(css(".problem"))
      == ["They've left. They now have no dives in the log, so they may fly."]
    expect office.count(css(".dives li")) == 0
    expect office.texts(css(".history .change"))[..2] == [
      "Bo removed the dive that ended Mon 1 Mar 12:00 Today 16:30",
      "Bo logged a dive that ended Mon 1 Mar 12:00 Today 16:30",
    ]
  })
}
