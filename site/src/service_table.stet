// The services in the timetable, each with the days that it flies.
import calls
import fields
import icons { Icon }
import extra/data_table
import ../../share/resort_time { clock_text, day_text }
import ../../share/timetable { Listing, Service, Weekday }
import ../../src/scheduling
import ./previews { ConfirmSchedule, Resort }
import ./service_form { EditService }

data ServiceLine { id: Text, name: Text, takeoff: Text, landing: Text, days: Text }

ServiceLine is fields.Fields

fn line_of(listing: Listing) -> ServiceLine {
  service = listing.service
  ServiceLine {
    id: listing.id,
    name: service.name,
    takeoff: clock_text(service.takeoff),
    landing: clock_text(service.landing),
    days: days_text(service),
  }
}

fn days_text(service: Service) -> Text {
  flown = Weekday.all.filter(it => service.weekdays.has(it))
  days = if flown.size == 7 { "Every day" } else { flown.map(it => Text(it.title)).join(" ") }
  match (service.first_day, service.last_day) {
    (some(first), some(last)) if first == last and service.is_scheduled_on(first) =>
      "Only {day_text(first)}"
    (some(first), some(last)) => "{days}, {day_text(first)} to {day_text(last)}"
    (some(first), none) => "{days}, from {day_text(first)}"
    (none, some(last)) => "{days}, until {day_text(last)}"
    (none, none) => days
  }
}

pub view ServiceTable(resort: Resort, may_change: Bool) {
  live columns = [
    data_table.column("name", "Seaplane"),
    data_table.column("takeoff", "Takeoff"),
    data_table.column("landing", "Lands"),
    data_table.column("days", "Days", sortable: false, cell_class: "wrap"),
    data_table.Column { ..data_table.actions_column("Change", width: 96), hidden: not may_change },
  ]
  live lines = resort.schedule.listings.map(line_of)
  live table =
    data_table.table(@lines, it => it.id, @columns, default_sort: "takeoff", is_paged: false)

  <data_table.Table
    table={@table}
    label="Seaplanes"
    empty="There are no seaplanes in the timetable yet."
  >
    view cell(line, field) {
      if field != "actions" {
        "{@table.cell_text(line, field)}"
      } else if resort.schedule.listings.first_where(it => it.id == line.id) is some(listing) {
        <ServiceButtons listing={listing} resort={resort}/>
      }
    }
  </data_table.Table>
}

view ServiceButtons(listing: Listing, resort: Resort) {
  live decision = calls.deciding_on(listing)
  live name = listing.service.name
  var is_editing = false
  var is_removing = false

  <div class="service-buttons">
    <button class="ghost icon small" aria-label="Edit {@name}" on.click={@is_editing = true}>
      <Icon name={icons.pencil}/>
    </button>
    <button class="ghost icon small" aria-label="Remove {@name}" on.click={@is_removing = true}>
      <Icon name={icons.trash_2}/>
    </button>
  </div>
  if @is_editing {
    <EditService listing={listing} resort={resort} on.close={@is_editing = false}/>
  }
  if @is_removing {
    <ConfirmSchedule
      question="Remove {@name} from every day?"
      accept="Remove"
      resort={resort}
      proposed={resort.schedule.without(listing.id)}
      on.accept={await Server.scheduling.remove_service(@decision.seen)}
      on.close={@is_removing = false}
    />
  }
}
