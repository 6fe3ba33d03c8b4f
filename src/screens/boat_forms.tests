// Booking a boat, and editing, canceling and logging one.
import test_tabs { BrowserTab, css }
import server/scenarios { becomes_true, wait }
import ../../share/resort_time { clock }
import ../helpers/actions {
  add_party, book_boat, cancel_boat, edit_boat, move_to, set_wait, skip_to,
}
import ../helpers/lookups { boats_of, dive_ends, the_boat, warned_of }
import ../helpers/pages { boats_on, preview, problems, start_booking }
import ../helpers/resorts { Island, island, island_with_boat }
import ../main { play }
import ../people { invited }

with scenarios, test_tabs

const its_name = "the boat to Manta Point, Tue 2 Mar 09:00 to 11:30"

fn refusals(tab: BrowserTab) -> List<Text> {
  tab.texts(css("dialog .form-error, dialog .field-error"))
}

test "the booking form says beforehand who can't go, and the boat is saved once all can" {
  play(() => {
    Island { desk, dive_center, .. } = island()
    tab = dive_center.open_tab("/dives")
    start_booking(tab, ["Sato", "Rossi"], ends: "11:31")
    tab.type("Site", "Manta Point")
    reason = "Sato has to end their last dive by Tue 2 Mar 11:30."
    expect preview(tab) == ["This can't be saved.", reason]
    tab.click("Book")
    expect refusals(tab) == ["The boat wasn't saved. {reason}"] and boats_of(desk).is_empty()

    tab.type("Last dive ends", "11:30")
    expect preview(tab).is_empty()
    tab.click("Book")
    expect boats_on(tab) == ["Tomorrow 09:00 to 11:30 Manta Point", "Sato", "Rossi"]
  })
}

test "a boat needs a party, and an end that's after its leaving and is yet to come" {
  set_time_limit(120s)
  play(() => {
    Island { desk, dive_center, .. } = island()
    tab = dive_center.open_tab("/dives")
    (count, day, leaves, ends, reason) = each(
      (0, 2, "09:00", "10:00", "Choose who is on the boat."),
      (1, 2, "09:00", "09:00", "Its last dive has to end after it leaves, on the same day."),
      (
        1,
        1,
        "13:00",
        "14:00",
        "The boat's end has to be in the future. It's now Mon 1 Mar 14:00 here.",
      ),
    )

    start_booking(tab, ["Rossi"][..count], day: day, leaves: leaves, ends: ends)
    tab.click("Book")
    expect refusals(tab) == [reason] and boats_of(desk).is_empty()
  })
}

test "the booking form gives each party its own reason" {
  play(() => {
    Island { desk, dive_center, sato, .. } = island()
    _ = add_party(desk, "Okafor", 1, "16:00")
    move_to(desk, sato, :checked_out)
    tab = dive_center.open_tab("/dives")
    start_booking(tab, ["Okafor", "Rossi", "Sato"], ends: "10:00")
    expect preview(tab)[1..]
      == ["Okafor has no seaplane, and so no last-dive time.", "Sato has checked out."]
  })
}

test "the edit form objects only to a later end, and takes a party off the boat" {
  play(() => {
    Island { dive_center, .. } = island_with_boat()
    set_wait(dive_center, 25)
    tab = dive_center.open_tab("/dives")
    tab.click("Edit {its_name}")
    tab.type("Site", "")
    tab.type("Last dive ends", "11:00")
    expect preview(tab).is_empty()
    tab.click("Save")
    expect boats_on(tab) == ["Tomorrow 09:00 to 11:00", "Sato (too late)", "Rossi"]
      and problems(tab).size == 1

    tab.click("Edit the boat, Tue 2 Mar 09:00 to 11:00")
    tab.type("Last dive ends", "11:15")
    expect preview(tab)[1..] == ["Sato has to end their last dive by Tue 2 Mar 10:30."]
    tab.click("Remove: Sato, villa 12")
    expect preview(tab).is_empty()
    tab.click("Save")
    expect boats_on(tab) == ["Tomorrow 09:00 to 11:15", "Rossi"] and problems(tab).is_empty()
  })
}

test "an edit from an old form doesn't replace a colleague's, and the form says if the boat has gone" {
  play(() => {
    Island { desk, dive_center, .. } = island_with_boat()
    (tab, colleague) = (dive_center.open_tab("/dives"), invited("Cy", :dive_center))
    tab.click("Edit {its_name}")
    tab.type("Last dive ends", "11:00")
    edit_boat(colleague, it => it.end_time = clock("10:00"))
    wait(2s)
    tab.click("Save")
    expect the_boat(desk).booking.end_time == clock("10:00") and tab.is_visible("Keep mine")

    tab.click("Keep mine")
    cancel_boat(colleague)
    wait(2s)
    expect tab.is_visible("That boat has just been logged or canceled, so it can't be changed.")
    tab.click("Close")
    expect tab.is_visible("No boat is booked.")
  })
}

test "a boat is canceled after a question" {
  play(() => {
    tab = island_with_boat().dive_center.open_tab("/dives")
    tab.click("Cancel {its_name}")
    tab.click("Go back")
    expect boats_on(tab).size == 3
    wait(1s)
    tab.click("Cancel {its_name}")
    tab.click("Cancel the boat")
    expect tab.is_visible("No boat is booked.")
  })
}

test "only the dive center has buttons for the boats" {
  play(() => {
    skip_to(island_with_boat().desk, 2, "12:00")
    tab = invited("Cy", each(:front_desk, :observer, :manager)).open_tab("/dives")
    expect boats_on(tab).size == 3 and tab.count(css(".boats button")) == 0
    expect not tab.is_visible("Book a boat")
  })
}

// ## Logging

// The parties, date, time and site that the form offers.
fn offered(tab: BrowserTab) -> List<Text> {
  fields = ["day", "time", "site"].map(name => tab.value(css("dialog [name={name}]")))
  [tab.texts(css("dialog fieldset"))[0].replace(" ×", "")] + fields
}

test "a boat is logged as it's corrected, and a second person's save is refused" {
  set_time_limit(120s)
  play(() => {
    Island { desk, dive_center, sato, rossi } = island_with_boat()
    colleague = invited("Cy", :dive_center)
    skip_to(desk, 2, "12:00")
    (first, second) = (dive_center.open_tab("/dives"), colleague.open_tab("/dives"))
    for tab in [first, second] {
      tab.click("Log this boat")
      expect offered(tab)
        == ["Who dived Sato, villa 12 Rossi, villa 12", "2027-03-02", "11:30", "Manta Point"]
    }

    first.click("Remove: Rossi, villa 12")
    first.type("Site", "House reef")
    first.type("Ended at", "12:30")
    first.click("Log the boat")
    expect refusals(first) == ["Log a dive once it has ended. It's now Tue 2 Mar 12:00 here."]
    expect boats_of(desk).size == 1

    first.type("Ended at", "11:40")
    first.click("Log the boat")
    expect first.is_visible("No boat is booked.")
    expect first.texts(css(".dives li")) == ["Sato · Ended Today 11:40 House reef · logged by Bo"]
    expect problems(first)[0].starts_with("Dived too late. They can't fly until Wed 3 Mar 11:40,")
    expect not first.screen().contains("logged yet")
    for team in [desk, dive_center] { expect warned_of(team).size == 1 }

    wait(each(0s, 5s))
    second.click("Log the boat")
    expect refusals(second) == ["That boat has already been logged or canceled."]
    expect dive_ends(desk, sato) == ["Tue 2 Mar 11:40"] and dive_ends(desk, rossi).is_empty()
  })
}

test "a boat that has changed since its form was opened is logged only from a new form" {
  play(() => {
    Island { desk, dive_center, sato, rossi } = island()
    _ = book_boat(dive_center, [sato])
    skip_to(desk, 2, "12:00")
    tab = dive_center.open_tab("/dives")
    tab.click("Log this boat")
    edit_boat(invited("Cy", :dive_center), it => it.party_ids = [sato, rossi])
    wait(2s)
    for _ in 0..2 {
      tab.click("Log the boat")
      expect refusals(tab)[0].ends_with("Close it, and open it again.")
      wait(1s)
    }

    tab.click("Cancel")
    tab.click("Log this boat")
    tab.click("Log the boat")
    expect [sato, rossi].all(id => dive_ends(desk, id) == ["Tue 2 Mar 11:30"])
  })
}

test "each boat that's out has a form of its own, which offers a party that has left" {
  play(() => {
    Island { desk, dive_center, sato, rossi } = island_with_boat()
    _ = book_boat(dive_center, [rossi], leaves: "12:00", ends: "15:00", site: "")
    move_to(desk, sato, :left)
    skip_to(desk, 2, "11:59")
    tab = dive_center.open_tab("/dives")
    tab.click("Log this boat")
    expect offered(tab)[0] == "Who dived Sato, villa 12 (has left) Rossi, villa 12"
    tab.type("Ended at", "11:10")
    tab.type("Site", "House reef")
    tab.reload()

    skip_to(desk, 2, "12:00")
    later = css(".boats li:last-child button", text: "Log this boat")
    expect becomes_true(5s, () => tab.is_visible(later))
    tab.click(later)
    expect offered(tab) == ["Who dived Rossi, villa 12", "2027-03-02", "15:00", ""]
  })
}
