// The fields in which parties are picked, in the forms that log a dive and book a boat.
import test_tabs { BrowserTab, css, role }
import server/scenarios { wait }
import ../boats { Island, boats_of, book_boat, dive_ends, island, the_boat }
import ../history { warned_of }
import ../main { play }
import ../parties { add_party, skip_to }
import ../people { invited }
import ../scheduling { desk_with_timetable }
import ./party { problems }

with scenarios, test_tabs

fn pick(tab: BrowserTab, field: Str, name: Str) {
  tab.type(field, name)
  tab.click(role(:option, "{name}, villa 12"))
}

fn leave_typed(tab: BrowserTab, field: Str, text: Str) {
  tab.type(field, text)
  tab.press("tab")
}

// What's said beside a field for parties.
fn objections(tab: BrowserTab) -> List<Text> { tab.texts(css(".labeled .field-error")) }

fn unpicked(text: Str) -> List<Text> { ["“{text}” has to be picked from the list, or cleared."] }

test "a name that's typed but not picked stops the dive log, and both get the dive once it's picked" {
  play(() => {
    (desk, bo) = (desk_with_timetable(), invited("Bo", :dive_center))
    ids = [add_party(desk, "Sato", 4, "18:00"), add_party(desk, "Rossi", 2, "18:00")]
    tab = bo.open_tab("/dives")
    pick(tab, "Who dived", "Sato")
    leave_typed(tab, "Who dived", "Rossi")
    tab.click("Log the dive")
    expect ids.all(id => dive_ends(desk, id).is_empty()) and objections(tab) == unpicked("Rossi")
    expect tab.is_visible("Remove: Sato, villa 12") and tab.value("Ended at") == "14:00"

    wait(1s)
    tab.type("Who dived", "Rosi")
    tab.press("enter")
    expect ids.all(id => dive_ends(desk, id).is_empty()) and objections(tab) == unpicked("Rosi")

    pick(tab, "Who dived", "Rossi")
    expect objections(tab).is_empty()
    tab.click("Log the dive")
    expect ids.all(id => dive_ends(desk, id) == ["Mon 1 Mar 14:00"])
    expect tab.texts(css(".concern h3")) == ["Rossi"]
    expect problems(tab)[0].starts_with("Dived too late.")
    for team in [desk, bo] {
      expect warned_of(team) == ["Bo logged a dive that ended Mon 1 Mar 14:00"]
    }
  })
}

test "a name that's typed but not picked stops a boat from being booked, edited or logged" {
  play(() => {
    Island { desk, dive_center, sato, rossi } = island()
    tab = dive_center.open_tab("/dives")
    tab.click("Book a boat")
    tab.type("Date", "2027-03-02")
    tab.type("Leaves at", "09:00")
    tab.type("Last dive ends", "11:30")
    pick(tab, "Who is on it", "Sato")
    leave_typed(tab, "Who is on it", "Rossi")
    tab.click("Book")
    expect boats_of(desk).is_empty() and objections(tab) == unpicked("Rossi")

    leave_typed(tab, "Who is on it", " ")
    tab.click("Book")
    booked = the_boat(desk)
    expect booked.booking.party_ids == [sato]

    tab.click("Edit the boat, Tue 2 Mar 09:00 to 11:30")
    leave_typed(tab, "Who is on it", "Rossi")
    tab.click("Save")
    expect boats_of(desk) == [booked] and objections(tab) == unpicked("Rossi")
    tab.click(css("dialog button", text: "Cancel"))

    skip_to(desk, 2, "12:00")
    wait(2s)
    tab.click("Log this boat")
    leave_typed(tab, css("#boat-divers"), "Rossi")
    tab.click("Log the boat")
    expect boats_of(desk) == [booked] and objections(tab) == unpicked("Rossi")
    expect [sato, rossi].all(id => dive_ends(desk, id).is_empty())
  })
}
