// The example in README.md, from its third step on.
import test_tabs
import server/scenarios
import ../../share/resort_time { day_text, march }
import ../helpers/actions { skip_to }
import ../helpers/pages { countdowns, pick, problems, rows }
import ../main { play }
import ../people { invited }

with scenarios, test_tabs

test "the README's example reads as it says, at any hour" {
  set_time_limit(120s)
  play(() => {
    (aisha, bo) = (invited("Aisha", :front_desk), invited("Bo", :dive_center))
    (today, time) = each((2, "00:00"), (3, "12:00"), (6, "23:50"))
    skip_to(aisha, today, time)
    office = aisha.open_tab("/timetable")
    office.click("Add a seaplane")
    office.type("Name", "TMA 202")
    office.type("Takeoff", "11:30")
    office.type("Lands in Malé", "12:15")
    office.click("Add")

    office.visit("/")
    office.click("Add a party")
    office.type("Party name", "Sato")
    office.type("Villa", "12")
    office.type("Flight from Malé", "EK653")
    office.type("Date", "{march(today + 2)}")
    office.type("Departs", "18:00")
    office.click("Add")
    day = day_text(march(today + 2))
    expect rows(office)[0].contains("end by Tomorrow 11:30")
    expect rows(office)[0].contains("by {day} 10:30 {day} 11:30 TMA 202")

    jetty = bo.open_tab("/dives")
    jetty.click("Change the wait")
    jetty.type("Hours from the end of a dive to takeoff", "72")
    jetty.click("Save")
    expect rows(jetty)[0].contains("since Yesterday 11:30")
    pick(jetty, "Who dived", "Sato")
    jetty.type("Date", "{march(today - 1)}")
    jetty.type("Ended at", "14:00")
    jetty.click("Log the dive")

    office.reload()
    for tab in [office, jetty] {
      expect problems(tab)[0].starts_with(
        "Dived too late. They can't fly until {day} 14:00, which is 2 h 30 min after the takeoff. "
          + "The first seaplane they may take is TMA 202"
      )
    }

    expect countdowns(office) == ["Dived too late", "On hold"]
  })
}
