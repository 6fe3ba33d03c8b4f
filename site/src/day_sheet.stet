// One day's seaplanes, with who is on each. This is where one is canceled, as for the weather.
import calls
import icons { Icon }
import time { Date }
import ../../share/planner { Plan }
import ../../share/resort_time { clock_text, day_of, day_text, near_day_text }
import ../../share/timetable { Listing, Seaplane }
import ../../src/scheduling
import ./clock
import ./outlook { Outlook }
import ./previews { ConfirmSchedule, Resort }

pub view DaySheet(resort: Resort, may_change: Bool) {
  var chosen: Date? = none
  live day = @chosen else day_of(clock.now)
  live outlooks = outlook.of_all(resort.schedule, resort.on_island, clock.now)
  live scheduled = resort.schedule.listings
    .filter(it => it.service.is_scheduled_on(@day))
    .sorted_by(it => it.service.takeoff)

  <section class="card stack">
    <header class="row">
      <h2>{near_day_text(@day, clock.now)}</h2>
      <div class="row end day-picker">
        <button class="icon" aria-label="The day before" on.click={@chosen = @day.plus_days(-1)}>
          <Icon name={icons.chevron_left}/>
        </button>
        <input type="date" aria-label="Day" value={@day} on.change={@chosen = value}/>
        <button class="icon" aria-label="The day after" on.click={@chosen = @day.plus_days(1)}>
          <Icon name={icons.chevron_right}/>
        </button>
      </div>
    </header>
    if @scheduled.is_empty() { <p class="muted">"No seaplane flies on this day."</p> }
    <ul class="list day-sheet" key={@day}>
      for listing in @scheduled {
        <SeaplaneRow
          listing={listing}
          day={@day}
          planned={@outlooks.filter(it => is_listed_under(it.plan, listing.seaplane_on(@day)))}
          resort={resort}
          may_change={may_change and @day >= day_of(clock.now)}
        />
      }
    </ul>
  </section>
}

// Seats that no longer connect are listed only to say that they mustn't be taken.
fn is_listed_under(plan: Plan, seaplane: Seaplane) -> Bool {
  plan.departure?.seaplane == seaplane or plan.seats_inside_wait() == seaplane
}

view SeaplaneRow(
  listing: Listing,
  day: Date,
  planned: List<Outlook>,
  resort: Resort,
  may_change: Bool,
) {
  live decision = calls.deciding_on(listing)
  live service = listing.service
  live seaplane = listing.seaplane_on(day)
  live aboard = planned.filter(it => not it.plan.wait.covers(@seaplane.takeoff))
  var is_canceling = false

  <li class.canceled={not listing.flies_on(day)}>
    <strong class="takeoff">"{clock_text(@service.takeoff)} "</strong>
    <div>
      "{@service.name} "
      <small>
        "Lands {clock_text(@service.landing)}"
        if not @aboard.is_empty() { " · {outlook.guests_in(@aboard)}" }
      </small>
      <div class="aboard">
        for party in planned { <Passengers outlook={party} seaplane={@seaplane}/> }
      </div>
    </div>
    if not listing.flies_on(day) {
      <span class="badge danger">"Canceled"</span>
      if may_change {
        <button
          class="small"
          aria-label="Restore {@service.name}"
          on.click={await Server.scheduling.set_canceled(@decision.seen, day, false)}
        >
          "Restore"
        </button>
      }
    } else if may_change {
      <button class="small" aria-label="Cancel {@service.name}" on.click={@is_canceling = true}>
        "Cancel"
      </button>
    }
  </li>
  if @is_canceling {
    canceled = Listing { ..listing, canceled_on: listing.canceled_on + [day] }
    <ConfirmSchedule
      question="Cancel {@service.name} on {day_text(day)}?"
      accept="Cancel the seaplane"
      resort={resort}
      proposed={resort.schedule.with_listing(canceled)}
      on.accept={await Server.scheduling.set_canceled(@decision.seen, day, true)}
      on.close={@is_canceling = false}
    />
  }
}

view Passengers(outlook: Outlook, seaplane: Seaplane) {
  (remark, color): (Str, Literal) = if outlook.plan.wait.covers(seaplane.takeoff) {
    (" (must not board)", "danger")
  } else if outlook.plan.departure?.is_confirmed == true {
    ("", "success")
  } else {
    (" (to confirm)", "neutral")
  }

  <a class="badge {color}" href="/parties/{outlook.id}">"{outlook.party.guests.name}{remark}"</a>
}
