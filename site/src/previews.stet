// What a change would do, shown while it can still be thought better of.
import widgets/dialog
import ../../share/effects { Effect }
import ../../share/party { Flight, Trip }
import ../../share/planner { Plan, Wait }
import ../../share/resort_time { full }
import ../../share/schedule { Schedule }
import ../../src/parties { ListedParty }
import ./change_views { EffectLines }
import ./clock
import ./layout { FormButtons }

// The plan that a party would have on another flight, and how that differs from its plan now.
data Forecast { plan: Plan, effect: Effect }

// `saved` is none for a party that's being added.
fn Forecast.new(schedule: Schedule, saved: read Trip?, flight: Flight, now: Moment) -> Forecast {
  plan = planner.plan(schedule, Trip { ..(saved else Trip { flight }), flight }, now)
  Forecast { plan, effect: effects.between(saved.map(it => planner.plan(schedule, it, now)), plan) }
}

fn Forecast.is_bad(self) -> Bool { @effect.is_warning() or not @plan.problems.is_empty() }

view ForecastLines(forecast: Forecast) {
  Forecast { plan, effect } = forecast

  <p>
    if plan.departure is some(departure) and departure.is_confirmed {
      "They'd keep their seats on {departure.seaplane.name}, {full(departure.seaplane.takeoff)}."
    } else if plan.suggestion is some(seaplane) {
      "The latest seaplane that works is {seaplane.name}, {full(seaplane.takeoff)}."
    } else {
      "No seaplane works for this flight."
    }
    if effect.is_warning() { " Both teams will be warned." }
  </p>
  <EffectLines effect={Effect { ..effect, new_problems: plan.problems }} wait={plan.wait}/>
}

pub view FlightPreview(schedule: Schedule, saved: read Trip?, flight: Flight) {
  if saved?.flight.departs() == flight.departs() { return }

  forecast = Forecast(schedule, saved, flight, clock.now)

  <div class="preview" class.hurts={forecast.is_bad()} role="status">
    <ForecastLines forecast={forecast}/>
  </div>
}

// The broken plans come first, and then those that it would bring forward.
pub view MovePreview(schedule: Schedule, moving: List<ListedParty>, flight: Flight) {
  live forecasts = moving
    .map(
      party => (
        party,
        Forecast(schedule, party.trip, party.trip.flight.at_time_of(flight), clock.now),
      )
    )
    .sorted_by(((_, it)) => (it.plan.problems.is_empty(), not it.effect.is_warning()))

  <div class="preview whole" class.hurts={@forecasts.any(((_, it)) => it.is_bad())} role="status">
    <p>"This moves {moving.size} parties to {full(flight.departs())}."</p>
    for (party, forecast) in @forecasts key party.id {
      <div><strong>{party.guests.name}</strong><ForecastLines forecast={forecast}/></div>
    }
  </div>
}

// The facts that a change to the timetable or a margin is weighed against.
pub data Resort { schedule: Schedule, on_island: List<ListedParty> }

data Affected { key id: Text, name: Text, effect: Effect, wait: Wait }

// The plans that it would break come first, and then those that it would bring forward.
fn affected_by(resort: Resort, proposed: Schedule, now: Moment) -> List<Affected> {
  resort.on_island
    .map(party => {
      before = planner.plan(resort.schedule, party.trip, now)
      after = planner.plan(proposed, party.trip, now)
      effect = effects.between(before, after)
      Affected { id: party.id, name: party.guests.name, effect, wait: after.wait }
    })
    .filter(it => not it.effect.is_nothing())
    .sorted_by(it => (it.effect.new_problems.is_empty(), not it.effect.is_warning()))
}

pub view SchedulePreview(resort: Resort, proposed: Schedule) {
  live affected = affected_by(resort, proposed, clock.now)
  live hurts = @affected.any(it => it.effect.is_warning())

  if proposed == resort.schedule { return }
  <div class="preview" class.hurts={@hurts} role="status">
    <p>
      if @affected.is_empty() {
        "This changes no party's plan."
      } else {
        "This changes the plan of {@affected.size.with_noun("party", "parties")}."
      }
      if @hurts { " Both teams will be warned." }
    </p>
    for party in @affected {
      <div>
        <strong>{party.name}</strong>
        <EffectLines effect={party.effect} wait={party.wait}/>
      </div>
    }
  </div>
}

pub view ConfirmSchedule(
  question: Str,
  accept: Str,
  resort: Resort,
  proposed: Schedule,
  on.accept,
  on.close,
) {
  <dialog.Dialog aria-label={question} on.close={on.close()}>
    <form
      on.submit={
        await on.accept()
        on.close()
      }
    >
      <h2>{question}</h2>
      <SchedulePreview resort={resort} proposed={proposed}/>
      <FormButtons label={accept} back="Go back" on.cancel={on.close()}/>
    </form>
  </dialog.Dialog>
}
