// The dive center's screen: the boats, who may still dive, and the log.
import fields
import extra/data_table
import ../../share/resort_time { near, span }
import ../../src/account
import ../../src/boats
import ../../src/dives
import ../../src/history
import ../../src/leavers
import ../../src/parties
import ../../src/scheduling
import ./attention { Attention }
import ./boat_list { BoatList }
import ./clock
import ./dive_log { DiveRow, LogDiveForm }
import ./layout { Shell }
import ./margins { DiveWaitCard }
import ./outlook { Outlook }
import ./previews { Resort }
import ./readings { Countdown, PartyLink, TwoLines }
import ./roster { Roster }

view DivesScreen() at "/dives" in Shell {
  live me = await Server.account.me()
  live schedule = await Server.scheduling.current()
  live on_island = await Server.parties.on_island()
  live in_transit = await Server.leavers.in_transit()
  live on_boats = await Server.leavers.on_boats()
  live warned_about = await Server.leavers.warned_about()
  live recent = await Server.dives.recent()
  live warnings = await Server.history.warnings()
  live booked = await Server.boats.booked()
  live islanders = outlook.of_all(@schedule, @on_island, clock.now)
  live roster = Roster(
    @islanders,
    @schedule,
    clock.now,
    in_transit: @in_transit,
    on_boats: @on_boats,
    warned_about: @warned_about,
  )
  live divers = @roster.divers()
  live may_log = @me.allowed.has(:log_dives)

  <title>"Diving"</title>
  <header>
    <hgroup>
      <h1>"Diving"</h1>
      <p>
        "A last dive has to end {span(@schedule.wait())} before the party's seaplane takes off."
      </p>
    </hgroup>
  </header>
  <Attention watched={@roster.watched()} warnings={@warnings} schedule={@schedule} me={@me}/>
  <BoatList
    booked={@booked}
    schedule={@schedule}
    may_change={@me.allowed.has(:change_boats)}
    boaters={@roster.boaters()}
  />
  <div class="with-aside aside-first">
    <DiveWindows on_island={@islanders}/>
    <div class="stack">
      if @may_log { <LogDiveForm divers={@divers}/> }
      <DiveWaitCard
        resort={Resort { schedule: @schedule, on_island: @on_island }}
        may_change={@me.allowed.has(:set_dive_wait)}
      />
    </div>
  </div>
  <section class="card stack">
    <h2>"Latest dives"</h2>
    if @recent.is_empty() {
      <p class="muted">"Nobody who is on the island has dived."</p>
    }
    <ul class="list dives">
      for dive in @recent {
        party = @divers.first_where(it => it.id == dive.party_id)?.party else continue
        <DiveRow
          dive={dive}
          party_name={party.guests.name}
          names_party={true}
          may_remove={@may_log}
        />
      }
    </ul>
  </section>
}

data Line { id: Text, name: Text, villa: Text, last_dive: Moment, latest_dive: Moment? }

Line is fields.Fields

// A party with no seaplane may not dive at all, so it sorts first.
fn line_of(outlook: Outlook) -> Line {
  Line {
    id: outlook.id,
    name: outlook.party.guests.name,
    villa: outlook.party.guests.villa,
    last_dive: outlook.plan.departure?.last_dive else Moment.epoch(),
    latest_dive: outlook.party.trip.dive_ends.max(),
  }
}

view DiveWindows(on_island: List<Outlook>) {
  live columns = [
    data_table.column("name", "Party", cell_class: "wrap", also_shows: ["villa"]),
    data_table.column("last_dive", "Time left to dive", searchable: false),
    data_table.column("latest_dive", "Latest dive ended", searchable: false),
  ]
  live lines = on_island.map(line_of)
  live table = data_table.table(@lines, it => it.id, @columns, default_sort: "last_dive")

  <div class="stack board">
    <data_table.Search table={@table} label="Search by name or villa"/>
    <data_table.Table
      table={@table}
      label="Time left to dive"
      empty="No parties have been entered."
    >
      view cell(line, field) {
        if on_island.first_where(it => it.id == line.id) is some(outlook) {
          match field {
            "name" => <PartyLink outlook={outlook}/>
            "last_dive" => <Countdown reading={outlook.last_dive()}/>
            else => <LatestDive outlook={outlook}/>
          }
        }
      }
    </data_table.Table>
    if @table.page_count > 1 { <data_table.Footer table={@table}/> }
  </div>
}

view LatestDive(outlook: Outlook) {
  if outlook.plan.wait.ends() is some(clear) {
    latest = if outlook.party.trip.dive_ends.max() is some(ended)
        and outlook.unlogged_boat() is none {
      near(ended, outlook.now)
    } else {
      "Boat not logged yet"
    }
    wait = if outlook.is_waiting() {
      "may fly from {near(clear, outlook.now)}"
    } else {
      "clear to fly"
    }
    <TwoLines first={latest} second={wait}/>
  } else {
    <span class="muted">"No dives"</span>
  }
}
