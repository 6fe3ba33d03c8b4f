// The seaplane timetable, and the front desk's two margins.
import calls
import fields
import icons { Icon }
import extra/data_table
import widgets/dialog
import ../../share/resort_time { clock_text, day_text }
import ../../share/timetable { Listing, Service, Weekday }
import ../../src/account
import ../../src/scheduling
import ./layout { Shell }
import ./margins { TransferCard }
import ./service_form { EditService, NewService }

view TimetableScreen() at "/timetable" in Shell {
  live me = await Server.account.me()
  live schedule = await Server.scheduling.current()
  live may_change = @me.allowed.has(:change_timetable)
  var is_adding = false
  var editing_id: Text? = none

  <title>"Timetable"</title>
  <header>
    <hgroup><h1>"Timetable"</h1><p>"Seaplanes from the resort to Malé."</p></hgroup>
    if @may_change {
      <button class="primary" on.click={@is_adding = true}>
        <Icon name={icons.plus}/>"Add a seaplane"
      </button>
    }
  </header>
  <div class="with-aside">
    <ServiceTable
      listings={@schedule.listings}
      may_change={@may_change}
      on.edit={@editing_id = value}
    />
    <TransferCard transfer={@schedule.transfer} may_change={@may_change}/>
  </div>
  if @is_adding { <NewService on.close={@is_adding = false}/> }
  if @schedule.listings.first_where(it => it.id == @editing_id) is some(listing) {
    <EditService listing={listing} on.close={@editing_id = none}/>
  }
}

data ServiceLine { id: Text, name: Text, takeoff: Text, landing: Text, days: Text }

ServiceLine is fields.Fields

fn line_of(listing: Listing) -> ServiceLine {
  service = listing.service
  ServiceLine {
    id: listing.id,
    name: service.name,
    takeoff: clock_text(service.takeoff),
    landing: clock_text(service.landing),
    days: days_text(service),
  }
}

fn days_text(service: Service) -> Text {
  flown = Weekday.all.filter(it => service.weekdays.has(it))
  days = if flown.size == 7 { "Every day" } else { flown.map(it => Text(it.title)).join(" ") }
  match (service.first_day, service.last_day) {
    (some(first), some(last)) if first == last => "Only {day_text(first)}"
    (some(first), some(last)) => "{days}, {day_text(first)} to {day_text(last)}"
    (some(first), none) => "{days}, from {day_text(first)}"
    (none, some(last)) => "{days}, until {day_text(last)}"
    (none, none) => days
  }
}

view ServiceTable(listings: List<Listing>, may_change: Bool, on.edit: Text) {
  live columns = [
    data_table.column("name", "Seaplane"),
    data_table.column("takeoff", "Takeoff"),
    data_table.column("landing", "Lands"),
    data_table.column("days", "Days", sortable: false, cell_class: "wrap"),
    data_table.Column { ..data_table.actions_column("Change", width: 96), hidden: not may_change },
  ]
  live lines = listings.map(line_of)
  live table =
    data_table.table(@lines, it => it.id, @columns, default_sort: "takeoff", is_paged: false)

  <data_table.Table
    table={@table}
    label="Seaplanes"
    empty="There are no seaplanes in the timetable yet."
  >
    view cell(line, field) {
      if field != "actions" {
        "{@table.cell_text(line, field)}"
      } else if listings.first_where(it => it.id == line.id) is some(listing) {
        <ServiceButtons listing={listing} on.edit={on.edit(line.id)}/>
      }
    }
  </data_table.Table>
}

view ServiceButtons(listing: Listing, on.edit) {
  live decision = calls.deciding_on(listing)
  live name = listing.service.name

  <button class="ghost icon small" aria-label="Edit {@name}" on.click={on.edit()}>
    <Icon name={icons.pencil}/>
  </button>
  <button
    class="ghost icon small"
    aria-label="Remove {@name}"
    on.click={
      detail = "It will no longer fly on any day."
      if await dialog.confirm(
        "Remove {@name}?",
        detail: detail,
        accept: "Remove",
        is_destructive: true,
      ) {
        await Server.scheduling.remove_service(@decision.seen)
      }
    }
  >
    <Icon name={icons.trash_2}/>
  </button>
}
