// The seaplanes around a party's flight, with why each does or doesn't work.
import calls
import ../../share/planner { Verdict }
import ../../share/resort_time { near, short, span }
import ../../share/schedule { Schedule }
import ../../share/timetable { Seaplane }
import ../../src/departures
import ./outlook { Outlook }

data Choice { seaplane: Seaplane, verdict: Verdict }

const shown_at_first = 4

// The latest comes first. One that just misses the connection is kept, to answer "why not that?"
fn choices_for(outlook: Outlook, schedule: Schedule) -> List<Choice> {
  trip = outlook.party.trip
  ahead = planner.candidates(schedule, trip)
    .map(seaplane => Choice {
      seaplane,
      verdict: planner.judge(schedule, trip, seaplane, outlook.now),
    })
    .filter(choice => choice.verdict is not :gone)
  in_time =
    ahead.find_last_where(choice => choice.verdict is not :lands_too_late).map(at => at + 1) else 0
  ahead[..min(in_time + 1, ahead.size)].reversed()
}

pub view SeaplaneChoices(outlook: Outlook, schedule: Schedule, may_change: Bool) {
  live decision = calls.deciding_on(outlook.party)
  live choices = choices_for(outlook, schedule)
  live held = planner.held_seaplane(schedule, outlook.party.trip)
  var shows_all = false

  <section class="card stack">
    <header class="row">
      <h2>"Seaplanes"</h2>
      if may_change and outlook.party.trip.confirmed is not none {
        <button class="small end" on.click={await Server.departures.release(@decision.seen)}>
          "Release their seats"
        </button>
      }
    </header>
    if @choices.is_empty() {
      <p class="muted">"None is left to take off before their flight."</p>
    }
    <ul class="list choices">
      for place, choice in @choices key (choice.seaplane.service_id, choice.seaplane.day) {
        seaplane = choice.seaplane
        if place >= shown_at_first and not @shows_all and seaplane != @held { continue }
        <li>
          <Description choice={choice} outlook={outlook} schedule={schedule}/>
          if seaplane == outlook.plan.suggestion {
            <span class="badge primary">"Latest that works"</span>
          }
          if seaplane == @held {
            <span class="badge" class.success={choice.verdict is :works}>"Confirmed"</span>
          } else if may_change and choice.verdict is :works {
            <button
              class="small"
              class.primary={seaplane == outlook.plan.suggestion}
              aria-label="Confirm {seaplane.name}, {resort_time.full(seaplane.takeoff)}"
              on.click={await Server.departures.confirm(@decision.seen, seaplane)}
            >
              "Confirm seats"
            </button>
          }
        </li>
      }
    </ul>
    if @choices.size > shown_at_first {
      <button class="link" on.click={@shows_all = not @shows_all}>
        if @shows_all { "Show fewer" } else { "Show earlier seaplanes" }
      </button>
    }
  </section>
}

view Description(choice: Choice, outlook: Outlook, schedule: Schedule) {
  seaplane = choice.seaplane
  to_connect = outlook.party.trip.flight.departs() - seaplane.landing

  <div class.muted={choice.verdict is not :works}>
    "{near(seaplane.takeoff, outlook.now)} → {short(seaplane.landing)} · {seaplane.name} "
    <small class.danger={choice.verdict is not :works}>
      match choice.verdict {
        :works => "{span(to_connect)} to connect · last dive by {near(planner.last_dive_for(schedule, seaplane), outlook.now)}"
        :lands_too_late => "Lands {span(schedule.connection() - to_connect)} too late to connect"
        :too_soon_after_dive => "Too soon after their latest dive"
        :gone => "Has taken off"
      }
    </small>
  </div>
}
