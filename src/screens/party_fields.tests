// The fields in which parties are picked, in the forms that log a dive and book a boat.
import test_tabs { BrowserTab, css, role }
import unicode
import server/scenarios { wait }
import ../boats
import ../helpers/actions { add_party, book_boat, skip_to }
import ../helpers/lookups { boats_of, dive_ends, the_boat, warned_of }
import ../helpers/pages { pick, problems, start_booking }
import ../helpers/resorts { Island, desk_with_timetable, island }
import ../main { play }
import ../people { invited }

with scenarios, test_tabs

fn leave_typed(tab: BrowserTab, field: Str, text: Str) {
  tab.type(field, text)
  tab.press("tab")
}

// What's said beside a field for parties.
fn objections(tab: BrowserTab) -> List<Text> { tab.texts(css(".labeled .field-error")) }

fn unpicked(text: Str) -> List<Text> { ["“{text}” has to be picked from the list, or cleared."] }

test "a name that's typed but not picked stops the dive log, and both get the dive once it's picked" {
  play(() => {
    (desk, bo) = (desk_with_timetable(), invited("Bo", :dive_center))
    ids = [add_party(desk, "Sato", 4, "18:00"), add_party(desk, "Rossi", 2, "18:00")]
    tab = bo.open_tab("/dives")
    pick(tab, "Who dived", "Sato")
    leave_typed(tab, "Who dived", "Rossi")
    tab.click("Log the dive")
    expect ids.all(id => dive_ends(desk, id).is_empty()) and objections(tab) == unpicked("Rossi")
    expect tab.is_visible("Remove: Sato, villa 12") and tab.value("Ended at") == "14:00"

    wait(1s)
    tab.type("Who dived", "Rosi")
    tab.press("enter")
    expect ids.all(id => dive_ends(desk, id).is_empty()) and objections(tab) == unpicked("Rosi")

    pick(tab, "Who dived", "Rossi")
    expect objections(tab).is_empty()
    tab.click("Log the dive")
    expect ids.all(id => dive_ends(desk, id) == ["Mon 1 Mar 14:00"])
    expect tab.texts(css(".concern h3")) == ["Rossi"]
    expect problems(tab)[0].starts_with("Dived too late.")
    for team in [desk, bo] {
      expect warned_of(team) == ["Bo logged a dive that ended Mon 1 Mar 14:00"]
    }
  })
}

test "a name that's typed but not picked stops a boat from being booked, edited or logged" {
  play(() => {
    Island { desk, dive_center, sato, rossi } = island()
    tab = dive_center.open_tab("/dives")
    start_booking(tab, ["Sato"])
    leave_typed(tab, "Who is on it", "Rossi")
    tab.click("Book")
    expect boats_of(desk).is_empty() and objections(tab) == unpicked("Rossi")

    leave_typed(tab, "Who is on it", " ")
    tab.click("Book")
    booked = the_boat(desk)
    expect booked.booking.party_ids == [sato]

    tab.click("Edit the boat, Tue 2 Mar 09:00 to 11:30")
    leave_typed(tab, "Who is on it", "Rossi")
    tab.click("Save")
    expect boats_of(desk) == [booked] and objections(tab) == unpicked("Rossi")
    tab.click(css("dialog button", text: "Cancel"))

    skip_to(desk, 2, "12:00")
    wait(2s)
    tab.click("Log this boat")
    leave_typed(tab, css("#boat-divers"), "Rossi")
    tab.click("Log the boat")
    expect boats_of(desk) == [booked] and objections(tab) == unpicked("Rossi")
    expect [sato, rossi].all(id => dive_ends(desk, id).is_empty())
  })
}

// ## Whatever is done in the field

type Form = log_dive | log_boat | book_boat | edit_boat

table Typed | text: Str {
  sato      | "Sato"
  rossi     | " ross"
  label     | "Rossi, villa 12"
  nobody    | "Rosi"
  spaces    | " \u{a0} "
  nothing   | ""
}

type Step = enter(Typed) | pick_first | remove_first | leave | close_list
type Steps = List<Step> where it.size <= 6

// Returns the field for parties, and the label of the button that saves.
fn open_form(tab: BrowserTab, form: Form) -> (Text, Str) {
  match form {
    :log_dive => (css("#divers"), "Log the dive")
    :log_boat => {
      tab.click("Log this boat")
      (css("#boat-divers"), "Log the boat")
    }
    :book_boat => {
      start_booking(tab, [])
      (css("#aboard"), "Book")
    }
    :edit_boat => {
      tab.click(css(".boats button", text: "Edit"))
      tab.type("Last dive ends", "11:00")
      (css("#aboard"), "Save")
    }
  }
}

fn take_step(tab: BrowserTab, field: Str, step: Step) {
  match step {
    :enter(typed) => tab.type(field, typed.text)
    :pick_first => if tab.texts(role(:option)).first() is some(label) {
      tab.click(role(:option, label))
    }
    :remove_first => if chosen(tab).first() is some(name) { tab.click(remover(name)) }
    :leave => tab.press_in(field, "tab")
    :close_list => if tab.count(role(:option)) > 0 { tab.press_in(field, "escape") }
  }
}

fn remover(name: Str) -> Text { "Remove: {name}, villa 12" }

fn chosen(tab: BrowserTab) -> List<Str> {
  ["Sato", "Rossi"].filter(it => tab.is_visible(remover(it)))
}

test "a form saves just the parties that it shows, or nothing while it shows other text" (
  form: Form,
  steps: Steps,
) {
  set_time_limit(120s)
  play(() => {
    Island { desk, dive_center, sato, rossi } = island()
    if form is :log_boat | :edit_boat { _ = book_boat(dive_center, [sato]) }
    if form is :log_boat { skip_to(desk, 2, "12:00") }
    (tab, boats) = (dive_center.open_tab("/dives"), boats_of(desk))
    (field, save) = open_form(tab, form)
    if form is :log_dive | :book_boat { pick(tab, field, "Sato") }
    for step in steps { take_step(tab, field, step) }

    (shown, text) = (chosen(tab), tab.value(field))
    tab.press_in(field, "tab")
    tab.click(save)
    changed = boats_of(desk).filter(it => not boats.has(it))
    saved = [("Sato", sato), ("Rossi", rossi)]
      .filter(
        ((_, id)) => dive_ends(desk, id).size == 1
          or changed.any(it => it.booking.party_ids.has(id))
      )
      .map(it => it.0)
    if unicode.trim(text).is_empty() {
      expect saved == shown
    } else {
      expect saved.is_empty() and boats_of(desk) == boats
      expect objections(tab) == unpicked(unicode.trim(text))
      expect chosen(tab) == shown and tab.value(field) == text
    }
  })
}
