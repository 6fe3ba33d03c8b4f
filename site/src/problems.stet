// What's wrong with a plan, and what would mend it.
import ../../share/outing
import ../../share/planner { Grounding, Problem, Ride }
import ../../share/resort_time { full, span }
import ../../share/schedule { Schedule }
import ./outlook { Outlook, title_of }

pub view ProblemText(problem: Problem, outlook: Outlook, schedule: Schedule) {
  <p class="problem">
    <strong>"{title_of(problem)}. "</strong>{explanation(problem, outlook, schedule)}
  </p>
}

fn explanation(problem: Problem, outlook: Outlook, schedule: Schedule) -> Text {
  (confirmed, buffer) = (outlook.party.trip.confirmed?.name else "", span(schedule.connection()))
  match problem {
    :no_connection => "Nothing that has yet to take off leaves {buffer} to connect. Add a seaplane or change the flight, or if they've gone, mark them as left."
    :seats_lost =>
      "They were confirmed on {confirmed}, which no longer flies that day.{instead(outlook)}"
    :misses_flight => "They're confirmed on {confirmed}, which no longer leaves {buffer} to connect.{instead(outlook)}"
    :dived_too_late => after_late_dive(outlook, schedule)
    :left_behind => {
      not_done = if outlook.party.trip.stage is :staying {
        "checked out"
      } else {
        "been marked as left"
      }

      "{confirmed} was due to take off, and they haven't {not_done}. If they were on it, mark them as left.{instead(outlook)}"
    }
    :checkout_overdue => "They haven't checked out, and their seaplane takes off in {span(outlook.leaves() - outlook.now)}."
    :booked_too_late => late_booking(outlook)
  }
}

fn late_booking(outlook: Outlook) -> Text {
  last_dive = outlook.plan.departure?.last_dive
  boats = outing.describe_all(outlook.late_boats())
  limit = last_dive.map(it => "their last dive has to end by {full(it)}")
    else "they have no last-dive time, since they have no seaplane"
  "They're booked on {boats}, but {limit}. Change the booking, or their seaplane or flight."
}

fn instead(outlook: Outlook) -> Text {
  seaplane = outlook.plan.suggestion else return ""
  " {seaplane.name} on {full(seaplane.takeoff)} would work."
}

// This follows the time that their wait ends.
pub fn boat_remark(outlook: Outlook) -> Text {
  boat = outlook.unlogged_boat() else return ""
  " That counts {boat.description()}, which isn't logged yet."
}

fn after_late_dive(outlook: Outlook, schedule: Schedule) -> Text {
  Grounding { ride, takeoff, wait_ends } =
    outlook.plan.grounding else panic("`plan` claims that this problem has a grounding")
  wait = if outlook.is_waiting() { "They can't fly" } else { "Their wait is over. It ran" }
  danger = "{wait} until {full(wait_ends)}, which is {span(wait_ends - takeoff)} after {name_of(ride)}.{boat_remark(outlook)}"
  if outlook.plan.suggestion is not none { return "{danger}{instead(outlook)}" }
  way = planner.first_after_wait(schedule, outlook.party.trip, outlook.now) else return danger
  (first, needed) = (way.seaplane, full(way.earliest_flight))
  "{danger} The first seaplane they may take is {first.name} on {full(first.takeoff)}, for a flight from {needed} on."
}

fn name_of(ride: Ride) -> Text {
  match ride {
    :departure => "the takeoff"
    :flight => "their flight"
    :seats(name) => "the takeoff of {name}"
  }
}

// This goes by the log as it is now, so it's still true after a dive is removed or the wait
// changes.
pub view LeaverText(outlook: Outlook) {
  <p class="problem"><strong>"They've left. "</strong>{wait_of_leaver(outlook)}</p>
}

fn wait_of_leaver(outlook: Outlook) -> Text {
  clear = outlook.plan.wait.ends() else return "They now have no dives in the log, so they may fly."
  trip = outlook.party.trip
  var words: Text = if outlook.is_waiting() {
    "They can't fly until {full(clear)}."
  } else {
    "They may fly from {full(clear)}, so their wait is over."
  }

  if outlook.must_not_fly_home() {
    words.add(" They must not board {trip.flight.number}, {full(trip.flight.departs())}.")
  }

  if outlook.plan.seats_inside_wait() is some(held) {
    words.add(" Their seats on {held.name}, {full(held.takeoff)}, were inside the wait.")
  }

  words
}
