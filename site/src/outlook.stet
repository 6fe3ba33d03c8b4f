// What a party's plan comes to, in the words and colors that the screens share.
import ../../share/outing { Outing }
import ../../share/planner { Plan, Problem }
import ../../share/resort_time { near, span }
import ../../share/schedule { Schedule }
import ../../src/parties { ListedParty }

pub data Outlook { key id: Text, party: ListedParty, plan: Plan, now: Moment }

pub fn Outlook.new(schedule: Schedule, party: ListedParty, now: Moment) -> Outlook {
  claim result.plan == planner.plan(schedule, party.trip, now)
  claim result.party == party and result.now == now

  // While it says that they may dive, a dive that ends now has had its full wait at takeoff.
  claim if result.may_dive() {
    result.plan.departure is some(it) and planner.has_waited(schedule, now, it.seaplane)
  }

  // A boat is too late just if it has yet to leave, and their plan doesn't allow its dive.
  claim every boat: Outing {
    result.late_boats().has(boat)
      == (party.trip.stage is not :left
        and party.trip.boats.has(boat)
        and now < boat.leaves
        and not planner.allows_dive(schedule, result.plan, boat.ends))
  }

  // It says not to board just while the wait after some dive is running, and runs past the flight.
  claim result.must_not_fly_home() == any ended: Moment {
    planner.counts_as_dive(party.trip, ended, now)
      and now < ended + 1h * schedule.dive_wait.hours
      and not planner.has_waited_for_flight(schedule, ended, party.trip)
  }

  Outlook { id: party.id, party, plan: planner.plan(schedule, party.trip, now), now }
}

// They're in the order that they leave the island.
pub fn of_all(schedule: Schedule, listed: [ListedParty], now: Moment) -> List<Outlook> {
  claim is_permutation(result, listed.map(party => Outlook(schedule, party, now)))

  listed.map(party => Outlook(schedule, party, now)).sorted_by(it => it.leaves())
}

// A party that has no seaplane goes by its flight.
pub fn Outlook.leaves(self) -> Moment {
  @plan.departure?.seaplane.takeoff else @party.trip.flight.departs()
}

pub fn Outlook.is_waiting(self) -> Bool { @plan.wait.is_running(@now) }

// The boat that their wait runs from, if one that's out ends after every dive in the log.
pub fn Outlook.unlogged_boat(self) -> Outing? {
  latest = try @party.trip.boats_out(@now).max_by(it => it.ends)
  if @party.trip.dive_ends.all(ended => ended < latest.ends) { latest } else { none }
}

// The boats that make them "Booked too late".
pub fn Outlook.late_boats(self) -> List<Outing> {
  planner.late_boats(@party.trip, @plan.departure?.last_dive, @now)
}

pub fn Outlook.has_left(self) -> Bool { @party.trip.stage is :left }

// A party that has left has no plan to mend.
pub fn Outlook.problems(self) -> List<Problem> {
  if @has_left() { [] } else { @plan.problems }
}

// Their wait isn't over, and runs past their flight.
pub fn Outlook.must_not_fly_home(self) -> Bool {
  @is_waiting() and @plan.wait.covers(@party.trip.flight.departs())
}

pub fn Outlook.is_alarming(self) -> Bool { not @problems().is_empty() or @must_not_fly_home() }

pub fn guests_in(outlooks: [Outlook]) -> Text {
  outlooks.sum(it => Int(it.party.guests.headcount)).with_noun("guest", "guests")
}

pub fn Outlook.may_dive(self) -> Bool {
  @plan.departure is some(departure)
    and @now < departure.last_dive
    and @party.trip.stage is :staying
    and not @plan.problems.has(:dived_too_late)
}

pub fn Outlook.subtitle(self) -> Text {
  "Villa {@party.guests.villa} · {@party.guests.headcount.with_noun("guest", "guests")}"
}

// ## Countdowns

pub type Tone = calm | soon | over | broken
pub data Reading { headline: Text, detail: Text, tone: Tone }

const nearly_due = 3h

fn counting_to(by: Str, deadline: Moment, now: Moment) -> Reading {
  Reading {
    headline: span(deadline - now),
    detail: "{by} {near(deadline, now)}",
    tone: if deadline - now <= nearly_due { :soon } else { :calm },
  }
}

pub fn Outlook.last_dive(self) -> Reading {
  // It counts down only while they may dive, and then to the plan's own time.
  claim if result.tone is :calm | :soon {
    @may_dive() and @plan.departure is some(it) and result.headline == span(it.last_dive - @now)
  }

  if @plan.grounding is some(grounding) {
    return Reading {
      headline: "Dived too late",
      detail: if @is_waiting() {
        "can't fly until {near(grounding.wait_ends, @now)}"
      } else {
        "their wait is over"
      },
      tone: :broken,
    }
  }

  departure = @plan.departure
    else return Reading { headline: "No diving", detail: "until there's a seaplane", tone: :broken }
  if @may_dive() { return counting_to("end by", departure.last_dive, @now) }
  detail = if departure.last_dive <= @now {
    "since {near(departure.last_dive, @now)}"
  } else {
    "checked out"
  }

  Reading { headline: "Diving closed", detail, tone: :over }
}

pub fn Outlook.checkout(self) -> Reading {
  // Nobody is counted down to a seaplane that they mustn't board.
  claim if result.tone is :calm | :soon {
    not @plan.problems.has(:dived_too_late)
      and @plan.departure is some(it)
      and result.headline == span(it.checkout - @now)
  }

  if @party.trip.stage is not :staying {
    return Reading { headline: "Checked out", detail: "", tone: :over }
  }

  on_hold = Reading { headline: "On hold", detail: "until a seaplane works", tone: :over }
  departure = @plan.departure else return on_hold
  if @plan.problems.has(:dived_too_late) { return on_hold }
  if departure.checkout >= @now { return counting_to("by", departure.checkout, @now) }
  Reading {
    headline: "{span(@now - departure.checkout)} late",
    detail: "was due {near(departure.checkout, @now)}",
    tone: :broken,
  }
}

// ## Status

pub data Status { label: Text, color: Literal }

pub fn Outlook.status(self) -> Status {
  claim (result.color == "danger")
    == (@party.trip.stage is not :left and not @plan.problems.is_empty())

  if @party.trip.stage is :left { return Status { label: "Left", color: "neutral" } }
  if @plan.problems.first() is some(problem) {
    return Status { label: title_of(problem), color: "danger" }
  }

  departure = @plan.departure else panic("a plan with no departure has a problem")
  if not departure.is_confirmed { return Status { label: "To confirm", color: "neutral" } }
  if departure.seaplane.takeoff <= @now {
    return Status { label: "Past takeoff", color: "primary" }
  }

  // This is what a flight that's put back by days looks like, and they'd leave too early.
  if @plan.suggestion is some(later) and later.day > departure.seaplane.day {
    return Status { label: "Leaves early", color: "warning" }
  }

  Status { label: "Confirmed", color: "success" }
}

pub table title_of(problem: Problem) -> Str {
  :no_connection    => "No seaplane"
  :seats_lost       => "Seaplane canceled"
  :misses_flight    => "Won't connect"
  :dived_too_late   => "Dived too late"
  :left_behind      => "Seaplane has gone"
  :checkout_overdue => "Checkout overdue"
  :booked_too_late  => "Booked too late"
}
