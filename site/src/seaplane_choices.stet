// The seaplanes around a party's flight, with why each does or doesn't work.
import calls
import widgets/dialog
import ../../share/outing { Outing }
import ../../share/planner { Verdict }
import ../../share/resort_time { full, near, short, span }
import ../../share/schedule { Schedule }
import ../../share/timetable { Seaplane }
import ../../src/departures
import ./outlook { Outlook }

// `clashes` has the boats that would be too late for a party that took this seaplane.
data Choice { seaplane: Seaplane, verdict: Verdict, clashes: List<Outing> }

const shown_at_first = 4
const too_soon = "Too soon after their latest dive"

fn Choice.new(outlook: Outlook, schedule: Schedule, seaplane: Seaplane) -> Choice {
  trip = outlook.party.trip
  Choice {
    seaplane,
    verdict: planner.judge(schedule, trip, seaplane, outlook.now),
    clashes: planner.late_boats(trip, planner.last_dive_for(schedule, seaplane), outlook.now),
  }
}

// The latest comes first. One that just misses the connection is kept, to answer "why not that?",
// and so are seats inside the wait, however far they are from the flight.
fn choices_for(outlook: Outlook, schedule: Schedule) -> List<Choice> {
  var ahead = planner.candidates(schedule, outlook.party.trip)
    .map(seaplane => Choice(outlook, schedule, seaplane))
    .filter(choice => choice.verdict is not :gone)
  in_time =
    ahead.find_last_where(choice => choice.verdict is not :lands_too_late).map(at => at + 1) else 0
  ahead.truncate(in_time + 1)
  if outlook.seats_inside_wait is some(seats) and seats.takeoff > outlook.now {
    if ahead.all(choice => choice.seaplane != seats) {
      ahead.push(Choice(outlook, schedule, seats))
    }
  }

  ahead.sorted_by(choice => choice.seaplane.takeoff).reversed()
}

pub view SeaplaneChoices(outlook: Outlook, schedule: Schedule, may_change: Bool) {
  live decision = calls.deciding_on(outlook.party)
  live choices = choices_for(outlook, schedule)
  live held = planner.held_seaplane(schedule, outlook.party.trip)
  var shows_all = false

  fn confirm(take choice: Choice) {
    if await may_confirm(choice, schedule) {
      await Server.departures.confirm(@decision.seen, choice.seaplane)
    }
  }

  <section class="card stack">
    <header class="row">
      <h2>"Seaplanes"</h2>
      if may_change and outlook.party.trip.confirmed is not none {
        <button class="small end" on.click={await Server.departures.release(@decision.seen)}>
          "Release their seats"
        </button>
      }
    </header>
    if @choices.is_empty() {
      <p class="muted">"None is left to take off before their flight."</p>
    }
    <ul class="list choices">
      for place, choice in @choices key (choice.seaplane.service_id, choice.seaplane.day) {
        seaplane = choice.seaplane
        if place >= shown_at_first and not @shows_all and seaplane != @held { continue }
        <li>
          <Description choice={choice} outlook={outlook} schedule={schedule}/>
          if seaplane == outlook.plan.suggestion {
            <span class="badge primary">"Latest that works"</span>
          }
          if seaplane == @held {
            <span class="badge" class.success={choice.verdict is :works}>"Confirmed"</span>
          } else if may_change and choice.verdict is :works {
            <button
              class="small"
              class.primary={seaplane == outlook.plan.suggestion}
              aria-label="Confirm {seaplane.name}, {full(seaplane.takeoff)}"
              on.click={await confirm(choice)}
            >
              "Confirm seats"
            </button>
          }
        </li>
      }
    </ul>
    if @choices.size > shown_at_first {
      <button class="link" on.click={@shows_all = not @shows_all}>
        if @shows_all { "Show fewer" } else { "Show earlier seaplanes" }
      </button>
    }
  </section>
}

fn may_confirm(choice: Choice, schedule: Schedule) -> Bool {
  if choice.clashes.is_empty() { return true }
  (seaplane, boats) = (choice.seaplane, outing.describe_all(choice.clashes))
  last_dive = full(planner.last_dive_for(schedule, seaplane))
  await dialog.confirm(
    "They'd be booked too late",
    detail: "They're booked on {boats}. For {seaplane.name}, {full(seaplane.takeoff)}, their last dive has to end by {last_dive}.",
    accept: "Confirm anyway",
    is_destructive: true,
  )
}

view Description(choice: Choice, outlook: Outlook, schedule: Schedule) {
  seaplane = choice.seaplane
  to_connect = outlook.party.trip.flight.departs() - seaplane.landing

  <div class.muted={choice.verdict is not :works}>
    "{near(seaplane.takeoff, outlook.now)} → {short(seaplane.landing)} · {seaplane.name} "
    if choice.verdict is :lands_too_late and seaplane == outlook.seats_inside_wait {
      <small class="danger">"{too_soon} "</small>
    }
    <small class.danger={choice.verdict is not :works}>
      match choice.verdict {
        :works => "{span(to_connect)} to connect · last dive by {near(planner.last_dive_for(schedule, seaplane), outlook.now)}"
        :lands_too_late => "Lands {span(schedule.connection() - to_connect)} too late to connect"
        :too_soon_after_dive => "{too_soon}"
        :gone => "Has taken off"
      }
    </small>
    if choice.verdict is :works and not choice.clashes.is_empty() {
      <small class="clash">"Clashes with {outing.describe_all(choice.clashes)}"</small>
    }
  </div>
}
