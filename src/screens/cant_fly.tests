// When a screen says that a party can't fly, and what it says once the wait has ended or changed.
import test_tabs { BrowserTab, css }
import server/scenarios { becomes_true }
import ../../share/resort_time { full, march_at, near }
import ../dives
import ../helpers/actions {
  acknowledging_all, add_party, confirm_on, log_dive, log_dive_at, move_flight, move_to, set_wait,
  skip_to,
}
import ../helpers/pages { deadlines, problems, status, unread }
import ../helpers/resorts { desk_with_timetable }
import ../history
import ../main { play }
import ../people { invited }

with scenarios, test_tabs

test "every screen says that a party can't fly while its wait runs, and none does afterward" {
  set_time_limit(120s)
  play(() => {
    (desk, bo) = (desk_with_timetable(), invited("Bo", :dive_center))
    id = add_party(desk, "Sato", 2, "18:00")
    if each(true, false) {
      confirm_on(desk, id, "TMA 202", 2)
    } else {
      move_flight(desk, id, 2, "11:00")
    }

    for ended in ["11:45", "12:00"] { log_dive(bo, id, 1, ended) }
    (time, is_over) = each(("11:59", false), ("12:00", true))
    skip_to(desk, 2, time)
    tab = desk.open_tab("/")
    for address in ["/", "/dives", "/parties/{id}"] {
      tab.visit(address)
      words = tab.screen().lower_ascii()
      expect words.contains("can't fly") != is_over
      expect words.contains("wait is over") == is_over and words.contains("dived too late")
    }
  })
}

test "once the wait is over, a party that's confirmed inside it is told so, and keeps its problem" {
  play(() => {
    desk = desk_with_timetable()
    id = add_party(desk, "Sato", 2, "18:00")
    confirm_on(desk, id, "TMA 202", 2)
    log_dive(invited("Bo", :dive_center), id, 1, "12:00")
    move_flight(desk, id, 4, "18:00")
    skip_to(desk, 2, "11:59")
    tab = desk.open_tab("/parties/{id}")
    rest = "until Tue 2 Mar 12:00, which is 30 min after the takeoff. TMA 202 on Thu 4 Mar 11:30 would work."
    expect deadlines(tab)[0] == "Dived too late can't fly until Today 12:00"
    expect problems(tab) == ["Dived too late. They can't fly {rest}"]

    skip_to(desk, 2, "12:00")
    expect becomes_true(
      5s,
      () => problems(tab) == ["Dived too late. Their wait is over. It ran {rest}"],
    )
    expect deadlines(tab)[0] == "Dived too late their wait is over"
    expect status(tab) == "Dived too late"
  })
}

test "a second late dive warns both teams again, since the new flight has to be later still" {
  play(() => {
    (desk, bo) = (desk_with_timetable(), invited("Bo", :dive_center))
    id = add_party(desk, "Sato", 2, "11:00")
    log_dive(bo, id, 1, "08:00")
    for team in [desk, bo] { team.send(acknowledging_all(team)) }
    log_dive(bo, id, 1, "13:00")
    for team in [desk, bo] {
      expect unread(team.open_tab("/")) == [
        "Bo logged a dive that ended Mon 1 Mar 13:00 Today 14:00",
        "Can't fly until Tue 2 Mar 13:00",
      ]
    }
  })
}

// ## A wait that has changed

// The lines about the wait in the warnings, and then in the history.
fn labels(tab: BrowserTab) -> List<Text> { about_the_wait(tab.texts(css(".effects li"))) }

fn red_labels(tab: BrowserTab) -> List<Text> { about_the_wait(tab.texts(css(".effects .danger"))) }

fn about_the_wait(lines: [Text]) -> List<Text> {
  lines.filter(it => it.contains("fly") or it.contains("wait"))
}

test "a wait that was raised and put back is given only as what its end was then" {
  play(() => {
    (desk, bo) = (desk_with_timetable(), invited("Bo", :dive_center))
    id = add_party(desk, "Sato", 2, "18:00")
    log_dive(bo, id, 1, "12:00")
    set_wait(bo, 48)
    tab = desk.open_tab("/parties/{id}")
    expect red_labels(tab) == List<Text>.filled(2, "Can't fly until Wed 3 Mar 12:00")

    set_wait(bo, 24)
    then = List<Text>.filled(2, "Their wait was then due to end Wed 3 Mar 12:00")
    expect becomes_true(5s, () => labels(tab) == then) and red_labels(tab).is_empty()

    move_flight(desk, id, 2, "22:00")
    confirm_on(desk, id, "TMA 303", 2)
    skip_to(desk, 2, "14:00")
    for address in ["/", "/dives", "/timetable", "/parties/{id}"] {
      tab.visit(address)
      expect not tab.screen().lower_ascii().contains("n't fly")
    }

    expect labels(tab) == then and tab.count(css(".history .change")) == 6
  })
}

test "the wait after a dive that was removed is given only as what its end was then" {
  play(() => {
    (desk, bo) = (desk_with_timetable(), invited("Bo", :dive_center))
    id = add_party(desk, "Sato", 2, "18:00")
    for ended in ["12:00", "13:00"] { log_dive(bo, id, 1, ended) }
    tab = bo.open_tab("/parties/{id}")
    tab.click("Remove Sato's dive of Today 13:00")
    tab.click("Remove")
    expect labels(tab) == List<Text>.filled(2, "Their wait was then due to end Tue 2 Mar 13:00")
    expect red_labels(tab).is_empty()
  })
}

test "the wait's form says that a party can't fly only if the new end is yet to come" {
  play(() => {
    (desk, bo) = (desk_with_timetable(), invited("Bo", :dive_center))
    id = add_party(desk, "Sato", 2, "18:00")
    confirm_on(desk, id, "TMA 202", 2)
    log_dive(bo, id, 1, "12:00")
    move_flight(desk, id, 4, "18:00")
    skip_to(desk, 2, "15:00")
    tab = bo.open_tab("/dives")
    tab.click("Change the wait")
    tab.type("Hours from the end of a dive to takeoff", "26")
    expect labels(tab) == ["Their wait was then due to end Tue 2 Mar 14:00"]
    expect red_labels(tab).is_empty()

    tab.type("Hours from the end of a dive to takeoff", "28")
    expect red_labels(tab) == ["Can't fly until Tue 2 Mar 16:00"]
  })
}

// ## Whatever happens to the wait

type Step = raise_wait | lower_wait | dive_later | remove_latest_dive | let_a_day_pass | leave
type Steps = List<Step> where it.size <= 5

test "a screen says that a party can't fly only until the end of its wait, and only before then" (
  steps: Steps,
) {
  set_time_limit(120s)
  play(() => {
    (desk, bo) = (desk_with_timetable(), invited("Bo", :dive_center))
    id = add_party(desk, "Sato", 9, "18:00")
    confirm_on(desk, id, "TMA 101", 2)
    var dives: List<Moment> = [march_at(1, "08:00"), march_at(1, "08:30")], hours = 24, day = 1
    for ended in dives { log_dive_at(bo, [id], ended) }
    for step in steps {
      match step {
        :raise_wait | :lower_wait => {
          hours = if step is :raise_wait { min(hours + 12, 72) } else { max(hours - 12, 12) }
          set_wait(bo, hours)
        }
        :dive_later => {
          dives.push((dives.last() else march_at(1, "08:00")) + 30m)
          log_dive_at(bo, [id], dives[dives.size - 1])
        }
        :remove_latest_dive => if dives.pop() is not none {
          bo.send(Server.dives.remove(id, bo.send(Server.dives.of_party(id))[0].id))
        }
        :let_a_day_pass => {
          day += 1
          skip_to(desk, day, "14:00")
        }
        :leave => move_to(desk, id, :left)
      }
    }

    now = march_at(day, "14:00")
    ends = dives.max().map(latest => latest + 1h * hours)
    tab = desk.open_tab("/")
    for address in ["/", "/dives", "/parties/{id}"] {
      tab.visit(address)
      for words in tab.screen().split_text("an't fly").list()[1..] {
        expect ends is some(end)
          and now < end
          and [full(end), near(end, now)].any(it => words.starts_with(" until {it}"))
      }
    }

    // No entry loses its time, and it's red just if that's still to be waited for.
    recorded = desk.send(Server.history.of_party(id))
      .flat_map(change => change.effect.setbacks)
      .filter_map(it => if it is :grounded_longer(until) { some(until) } else { none })
    shown = about_the_wait(tab.texts(css(".history .effects li")))
    expect shown.size == recorded.size
    for i, until in recorded { expect shown[i].ends_with(full(until)) }
    expect about_the_wait(tab.texts(css(".history .effects .danger")))
      == recorded.filter(it => it == ends and now < it).map(it => "Can't fly until {full(it)}")
  })
}
