// The parties that have left, to look one up or to bring one back.
import fields
import extra/data_table
import ../../share/party { recently_left_count }
import ../../share/resort_time { near }
import ../../src/parties
import ./clock
import ./layout { Shell }

data Line { id: Text, name: Text, villa: Text, flight_number: Text, flight: Moment }

Line is fields.Fields

view LeftScreen() at "/left" in Shell {
  live left = await Server.parties.recently_left()
  live lines = @left.map(party => Line {
    id: party.id,
    name: party.guests.name,
    villa: party.guests.villa,
    flight_number: party.trip.flight.number,
    flight: party.trip.flight.departs(),
  })

  live columns = [
    data_table.column("name", "Party", cell_class: "wrap"),
    data_table.column("villa", "Villa"),
    data_table.column("flight_number", "Flight"),
    data_table.column("flight", "Departs", searchable: false),
  ]
  live table = data_table.table(@lines, it => it.id, @columns, default_sort: "-flight")

  <title>"Parties that have left"</title>
  <header>
    <hgroup>
      <h1>"Parties that have left"</h1>
      <p>"The latest {recently_left_count}, by the time of their flight."</p>
    </hgroup>
  </header>
  <data_table.DataTable table={@table} label="Parties that have left" empty="Nobody has left yet.">
    view cell(line, field) {
      match field {
        "name" => <a class="row-link" href="/parties/{line.id}">{line.name}</a>
        "flight" => "{near(line.flight, clock.now)}"
        else => "{@table.cell_text(line, field)}"
      }
    }
  </data_table.DataTable>
}
