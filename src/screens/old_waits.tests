// What a warning and the history say of a wait that has since ended or changed.
import test_tabs { BrowserTab, css }
import server/scenarios { becomes_true }
import ../departures { confirm_on }
import ../dives { log_dive }
import ../main { play }
import ../parties { add_party, move_flight, skip_to }
import ../people { invited }
import ../scheduling { desk_with_timetable, set_wait }

with scenarios, test_tabs

// The lines about the wait in the warnings, and then in the history.
fn labels(tab: BrowserTab) -> List<Text> { about_the_wait(tab.texts(css(".effects li"))) }

fn red_labels(tab: BrowserTab) -> List<Text> { about_the_wait(tab.texts(css(".effects .danger"))) }

fn about_the_wait(lines: [Text]) -> List<Text> {
  lines.filter(it => it.contains("fly") or it.contains("wait"))
}

test "a wait that was raised and put back is given only as what its end was then" {
  play(() => {
    (desk, bo) = (desk_with_timetable(), invited("Bo", :dive_center))
    id = add_party(desk, "Sato", 2, "18:00")
    log_dive(bo, id, 1, "12:00")
    set_wait(bo, 48)
    tab = desk.open_tab("/parties/{id}")
    expect red_labels(tab) == List<Text>.filled(2, "Can't fly until Wed 3 Mar 12:00")

    set_wait(bo, 24)
    then = List<Text>.filled(2, "Their wait was then due to end Wed 3 Mar 12:00")
    expect becomes_true(5s, () => labels(tab) == then) and red_labels(tab).is_empty()

    move_flight(desk, id, 2, "22:00")
    confirm_on(desk, id, "TMA 303", 2)
    skip_to(desk, 2, "14:00")
    for address in ["/", "/dives", "/timetable", "/parties/{id}"] {
      tab.visit(address)
      expect not tab.screen().lower_ascii().contains("n't fly")
    }

    expect labels(tab) == then and tab.count(css(".history .change")) == 6
  })
}

test "the wait after a dive that was removed is given only as what its end was then" {
  play(() => {
    (desk, bo) = (desk_with_timetable(), invited("Bo", :dive_center))
    id = add_party(desk, "Sato", 2, "18:00")
    for ended in ["12:00", "13:00"] { log_dive(bo, id, 1, ended) }
    tab = bo.open_tab("/parties/{id}")
    tab.click("Remove Sato's dive of Today 13:00")
    tab.click("Remove")
    expect labels(tab) == List<Text>.filled(2, "Their wait was then due to end Tue 2 Mar 13:00")
    expect red_labels(tab).is_empty()
  })
}
