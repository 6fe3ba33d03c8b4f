// The seaplanes around a party's flight, with why each does or doesn't work.
import calls
import widgets/dialog
import ../../share/outing { Outing }
import ../../share/planner { Verdict }
import ../../share/resort_time { full, near, short, span }
import ../../share/schedule { Schedule }
import ../../share/timetable { Seaplane }
import ../../src/departures
import ./outlook { Outlook }

// `verdicts` has what's said of the seaplane, and `clashes` the boats that would be too late for a
// party that took it.
data Choice { seaplane: Seaplane, verdicts: List<Verdict>, clashes: List<Outing> }

const shown_at_first = 4

fn Choice.new(outlook: Outlook, schedule: Schedule, seaplane: Seaplane) -> Choice {
  trip = outlook.party.trip
  verdict = planner.judge(schedule, trip, seaplane, outlook.now)

  // The party could board its own seats even though they don't connect, so those get both.
  has_both = verdict is :lands_too_late and seaplane == outlook.plan.seats_inside_wait()
  Choice {
    seaplane,
    verdicts: if has_both { [:too_soon_after_dive, verdict] } else { [verdict] },
    clashes: planner.late_boats(trip, planner.last_dive_for(schedule, seaplane), outlook.now),
  }
}

fn Choice.works(self) -> Bool { @verdicts.has(:works) }

// The latest comes first. The list runs to the first seaplane that misses the connection, to answer
// "why not that?", and has seats inside the wait however far they are from the flight.
fn choices_for(outlook: Outlook, schedule: Schedule) -> List<Choice> {
  var seaplanes = planner.candidates(schedule, outlook.party.trip)
  if outlook.plan.seats_inside_wait() is some(seats) and not seaplanes.has(seats) {
    seaplanes.push(seats)
  }

  ahead = seaplanes
    .sorted_by(it => it.takeoff)
    .map(it => Choice(outlook, schedule, it))
    .filter(it => not it.verdicts.has(:gone))
  near_miss =
    ahead.find_last_where(it => not it.verdicts.has(:lands_too_late)).map(at => at + 1) else 0
  var choices = List<Choice>()
  for place, choice in reverse ahead {
    if place <= near_miss or choice.verdicts.has(:too_soon_after_dive) { choices.push(choice) }
  }

  choices
}

pub view SeaplaneChoices(outlook: Outlook, schedule: Schedule, may_change: Bool) {
  live decision = calls.deciding_on(outlook.party)
  live choices = choices_for(outlook, schedule)
  var shows_all = false

  fn confirm(take choice: Choice) {
    if await may_confirm(choice, schedule) {
      await Server.departures.confirm(@decision.seen, choice.seaplane)
    }
  }

  <section class="card stack">
    <header class="row">
      <h2>"Seaplanes"</h2>
      if may_change and outlook.party.trip.confirmed is not none {
        <button class="small end" on.click={await Server.departures.release(@decision.seen)}>
          "Release their seats"
        </button>
      }
    </header>
    if @choices.is_empty() {
      <p class="muted">"None is left to take off before their flight."</p>
    }
    <ul class="list choices">
      for place, choice in @choices key (choice.seaplane.service_id, choice.seaplane.day) {
        seaplane = choice.seaplane
        if place >= shown_at_first and not @shows_all and seaplane != outlook.plan.seats {
          continue
        }
        <li>
          <Description choice={choice} outlook={outlook} schedule={schedule}/>
          if seaplane == outlook.plan.suggestion {
            <span class="badge primary">"Latest that works"</span>
          }
          if seaplane == outlook.plan.seats {
            <span class="badge" class.success={choice.works()}>"Confirmed"</span>
          } else if may_change and choice.works() {
            <button
              class="small"
              class.primary={seaplane == outlook.plan.suggestion}
              aria-label="Confirm {seaplane.name}, {full(seaplane.takeoff)}"
              on.click={await confirm(choice)}
            >
              "Confirm seats"
            </button>
          }
        </li>
      }
    </ul>
    if @choices.size > shown_at_first {
      <button class="link" on.click={@shows_all = not @shows_all}>
        if @shows_all { "Show fewer" } else { "Show earlier seaplanes" }
      </button>
    }
  </section>
}

fn may_confirm(choice: Choice, schedule: Schedule) -> Bool {
  if choice.clashes.is_empty() { return true }
  (seaplane, boats) = (choice.seaplane, outing.describe_all(choice.clashes))
  last_dive = full(planner.last_dive_for(schedule, seaplane))
  await dialog.confirm(
    "They'd be booked too late",
    detail: "They're booked on {boats}. For {seaplane.name}, {full(seaplane.takeoff)}, their last dive has to end by {last_dive}.",
    accept: "Confirm anyway",
    is_destructive: true,
  )
}

view Description(choice: Choice, outlook: Outlook, schedule: Schedule) {
  seaplane = choice.seaplane
  to_connect = outlook.party.trip.flight.departs() - seaplane.landing

  <div class.muted={not choice.works()}>
    "{near(seaplane.takeoff, outlook.now)} → {short(seaplane.landing)} · {seaplane.name} "
    for place, verdict in choice.verdicts key place {
      if place > 0 { " " }
      <small class.danger={verdict is not :works}>
        match verdict {
          :works => "{span(to_connect)} to connect · last dive by {near(planner.last_dive_for(schedule, seaplane), outlook.now)}"
          :lands_too_late => "Lands {span(schedule.connection() - to_connect)} too late to connect"
          :too_soon_after_dive => "Too soon after their latest dive"
          :gone => "Has taken off"
        }
      </small>
    }
    if choice.works() and not choice.clashes.is_empty() {
      <small class="clash">"Clashes with {outing.describe_all(choice.clashes)}"</small>
    }
  </div>
}
