// The table of parties, whose columns run in the order that things happen.
import fields
import extra/data_table
import ../../share/resort_time { near }
import ./outlook { Outlook }
import ./readings { Countdown, PartyLink, StatusBadge, TwoLines }

// What the table sorts and searches by.
data Line {
  id: Text,
  name: Text,
  villa: Text,
  last_dive: Moment?,
  checkout: Moment?,
  takeoff: Moment,
  seaplane: Text,
  flight: Moment,
  flight_number: Text,
  status: Text,
}

Line is fields.Fields

fn line_of(outlook: Outlook) -> Line {
  (party, departure) = (outlook.party, outlook.plan.departure)
  Line {
    id: party.id,
    name: party.guests.name,
    villa: party.guests.villa,
    last_dive: departure?.last_dive,
    checkout: departure?.checkout,
    takeoff: outlook.leaves(),
    seaplane: departure?.seaplane.name else "",
    flight: party.trip.flight.departs(),
    flight_number: party.trip.flight.number,
    status: outlook.status().label,
  }
}

pub view BoardTable(outlooks: List<Outlook>) {
  live columns = [
    data_table.column("name", "Party", cell_class: "wrap", also_shows: [
      "villa", "seaplane", "flight_number",
    ]),
    data_table.column("last_dive", "Last dive", searchable: false),
    data_table.column("checkout", "Checkout", searchable: false),
    data_table.column("takeoff", "Seaplane", searchable: false),
    data_table.column("flight", "Flight home", searchable: false),
    data_table.column("status", "Status", filter: true, cell_class: "card-top"),
  ]
  live lines = outlooks.map(line_of)
  live table = data_table.table(@lines, it => it.id, @columns, default_sort: "takeoff")

  <div class="stack board">
    <div class="row">
      <data_table.Search table={@table} label="Name, villa or flight"/>
      <data_table.Filter table={@table} field="status"/>
      <a class="end" href="/left">"Parties that have left"</a>
    </div>
    <data_table.Table table={@table} label="Departures" empty="No parties have been entered.">
      view cell(line, field) {
        if outlooks.first_where(it => it.id == line.id) is some(outlook) {
          <Cell outlook={outlook} field={field}/>
        }
      }
    </data_table.Table>
    if @table.page_count > 1 { <data_table.Footer table={@table}/> }
  </div>
}

view Cell(outlook: Outlook, field: Str) {
  flight = outlook.party.trip.flight

  match field {
    "name" => <PartyLink outlook={outlook}/>
    "last_dive" => <Countdown reading={outlook.last_dive()}/>
    "checkout" => <Countdown reading={outlook.checkout()}/>
    "takeoff" => <SeaplaneCell outlook={outlook}/>
    "flight" => <TwoLines first={near(flight.departs(), outlook.now)} second={flight.number}/>
    else => <StatusBadge outlook={outlook}/>
  }
}

// A seaplane that's inside the wait after diving is never shown as one to take.
view SeaplaneCell(outlook: Outlook) {
  if outlook.plan.departure is some(departure) {
    seaplane = departure.seaplane
    if outlook.plan.wait.covers(seaplane.takeoff) {
      <div class="reading">
        <del>{near(seaplane.takeoff, outlook.now)}</del>" "<small>"too soon after diving"</small>
      </div>
    } else {
      <TwoLines first={near(seaplane.takeoff, outlook.now)} second={seaplane.name}/>
    }
  } else {
    <TwoLines first="None" second="connects in time"/>
  }
}
