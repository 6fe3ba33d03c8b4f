// A party's way home, from its last dive to its flight, with each margin that it keeps.
import icons { Icon }
import time
import ../../share/planner { Departure }
import ../../share/resort_time { day_of, day_text, short, span }
import ./outlook { Outlook }

data Stop { key title: Text, icon: icons.Drawing, at: Moment, remark: Text }

fn stops(outlook: Outlook, departure: Departure) -> List<Stop> {
  (seaplane, flight) = (departure.seaplane, outlook.party.trip.flight)
  before_takeoff = [
    ("Last dive ends", icons.waves, departure.last_dive),
    ("Checkout", icons.luggage, departure.checkout),
  ].map(((title, icon, at)) => Stop {
    title,
    icon,
    at,
    remark: "{span(seaplane.takeoff - at)} before takeoff",
  })

  in_the_air = [
    Stop {
      title: "Seaplane takes off",
      icon: icons.plane_takeoff,
      at: seaplane.takeoff,
      remark: "{seaplane.name}, {if departure.is_confirmed { "confirmed" } else { "not confirmed" }}",
    },
    Stop {
      title: "Lands in Malé",
      icon: icons.plane_landing,
      at: seaplane.landing,
      remark: "{span(flight.departs() - seaplane.landing)} to connect",
    },
    Stop { title: "Flight home", icon: icons.plane, at: flight.departs(), remark: flight.number },
  ]

  before_takeoff.sorted_by(stop => stop.at) + in_the_air
}

// Nothing is drawn for a party that has dived too late. If only its seats are inside the wait, that
// hides a seaplane that works, until the front desk confirms it or releases the seats.
pub view Journey(outlook: Outlook) {
  departure = outlook.plan.departure else return

  if outlook.plan.problems.has(:dived_too_late) { return }

  nights = time.days_between(departure.seaplane.day, outlook.party.trip.flight.day)

  <section class="card stack way-home">
    <header class="row">
      <h2>"The way home"</h2>
      if nights > 0 {
        <span class="badge warning">"{nights.with_noun("night", "nights")} in Malé"</span>
      }
      if departure.is_confirmed and outlook.plan.problems.is_empty() {
        <button class="small end staff-only" on.click={Window.print()}>
          <Icon name={icons.printer}/>"Print for the guests"
        </button>
      }
    </header>
    <ol class="journey">
      for stop in stops(outlook, departure) {
        <li class.passed={stop.at <= outlook.now}>
          <span class="stop"><Icon name={stop.icon}/></span>
          <div>
            <span>"{stop.title} "</span>
            <strong>"{short(stop.at)} "</strong>
            <span>"{day_text(day_of(stop.at))} "</span>
            <small>{stop.remark}</small>
          </div>
        </li>
      }
    </ol>
  </section>
}
