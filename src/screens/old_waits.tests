// What a warning and the history say of a wait that has since ended or changed.
import test_tabs { BrowserTab, css }
import server/scenarios { becomes_true }
import ../../share/resort_time { full, march_at, near }
import ../dives
import ../helpers/actions {
  add_party, confirm_on, log_dive, log_dive_at, move_flight, move_to, set_wait, skip_to,
}
import ../helpers/resorts { desk_with_timetable }
import ../history
import ../main { play }
import ../people { invited }

with scenarios, test_tabs

// The lines about the wait in the warnings, and then in the history.
fn labels(tab: BrowserTab) -> List<Text> { about_the_wait(tab.texts(css(".effects li"))) }

fn red_labels(tab: BrowserTab) -> List<Text> { about_the_wait(tab.texts(css(".effects .danger"))) }

fn about_the_wait(lines: [Text]) -> List<Text> {
  lines.filter(it => it.contains("fly") or it.contains("wait"))
}

test "a wait that was raised and put back is given only as what its end was then" {
  play(() => {
    (desk, bo) = (desk_with_timetable(), invited("Bo", :dive_center))
    id = add_party(desk, "Sato", 2, "18:00")
    log_dive(bo, id, 1, "12:00")
    set_wait(bo, 48)
    tab = desk.open_tab("/parties/{id}")
    expect red_labels(tab) == List<Text>.filled(2, "Can't fly until Wed 3 Mar 12:00")

    set_wait(bo, 24)
    then = List<Text>.filled(2, "Their wait was then due to end Wed 3 Mar 12:00")
    expect becomes_true(5s, () => labels(tab) == then) and red_labels(tab).is_empty()

    move_flight(desk, id, 2, "22:00")
    confirm_on(desk, id, "TMA 303", 2)
    skip_to(desk, 2, "14:00")
    for address in ["/", "/dives", "/timetable", "/parties/{id}"] {
      tab.visit(address)
      expect not tab.screen().lower_ascii().contains("n't fly")
    }

    expect labels(tab) == then and tab.count(css(".history .change")) == 6
  })
}

test "the wait after a dive that was removed is given only as what its end was then" {
  play(() => {
    (desk, bo) = (desk_with_timetable(), invited("Bo", :dive_center))
    id = add_party(desk, "Sato", 2, "18:00")
    for ended in ["12:00", "13:00"] { log_dive(bo, id, 1, ended) }
    tab = bo.open_tab("/parties/{id}")
    tab.click("Remove Sato's dive of Today 13:00")
    tab.click("Remove")
    expect labels(tab) == List<Text>.filled(2, "Their wait was then due to end Tue 2 Mar 13:00")
    expect red_labels(tab).is_empty()
  })
}

// ## Whatever happens to the wait

type Step = raise_wait | lower_wait | dive_later | remove_latest_dive | let_a_day_pass | leave
type Steps = List<Step> where it.size <= 5

test "a screen says that a party can't fly only until the end of its wait, and only before then" (
  steps: Steps,
) {
  set_time_limit(120s)
  play(() => {
    (desk, bo) = (desk_with_timetable(), invited("Bo", :dive_center))
    id = add_party(desk, "Sato", 9, "18:00")
    confirm_on(desk, id, "TMA 101", 2)
    var dives: List<Moment> = [march_at(1, "08:00"), march_at(1, "08:30")], hours = 24, day = 1
    for ended in dives { log_dive_at(bo, [id], ended) }
    for step in steps {
      match step {
        :raise_wait | :lower_wait => {
          hours = if step is :raise_wait { min(hours + 12, 72) } else { max(hours - 12, 12) }
          set_wait(bo, hours)
        }
        :dive_later => {
          dives.push((dives.last() else march_at(1, "08:00")) + 30m)
          log_dive_at(bo, [id], dives[dives.size - 1])
        }
        :remove_latest_dive => if dives.pop() is not none {
          bo.send(Server.dives.remove(id, bo.send(Server.dives.of_party(id))[0].id))
        }
        :let_a_day_pass => {
          day += 1
          skip_to(desk, day, "14:00")
        }
        :leave => move_to(desk, id, :left)
      }
    }

    now = march_at(day, "14:00")
    ends = dives.max().map(latest => latest + 1h * hours)
    tab = desk.open_tab("/")
    for address in ["/", "/dives", "/parties/{id}"] {
      tab.visit(address)
      for words in tab.screen().split_text("an't fly").list()[1..] {
        expect ends is some(end)
          and now < end
          and [full(end), near(end, now)].any(it => words.starts_with(" until {it}"))
      }
    }

    // No entry loses its time, and it's red just if that's still to be waited for.
    recorded = desk.send(Server.history.of_party(id))
      .flat_map(change => change.effect.setbacks)
      .filter_map(it => if it is :grounded_longer(until) { some(until) } else { none })
    shown = about_the_wait(tab.texts(css(".history .effects li")))
    expect shown.size == recorded.size
    for i, until in recorded { expect shown[i].ends_with(full(until)) }
    expect about_the_wait(tab.texts(css(".history .effects .danger")))
      == recorded.filter(it => it == ends and now < it).map(it => "Can't fly until {full(it)}")
  })
}
