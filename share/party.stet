// A party is the guests who leave together. A form shows the message that follows each `where`.
import time { Date }
import unicode
import ./outing { Outing }
import ./resort_time { ClockTime }
import ./timetable { Seaplane }

pub type PartyName = Text
  where not it.is_blank() and it.char_count() <= 80, "Enter a name of up to 80 characters."

pub type Villa = Text
  where not it.is_blank() and it.char_count() <= 20, "Enter a villa, in up to 20 characters."

pub type Headcount = Int where 1 <= it <= 99, "Enter a number from 1 to 99."
pub type Note = Text where it.char_count() <= 500, "Keep the note to 500 characters."

pub data Guests { name: PartyName, villa: Villa, headcount: Headcount = 2, note: Note = "" }

pub type FlightNumber = Text
  where not it.is_blank() and it.char_count() <= 30, "Enter a flight, in up to 30 characters."

// The international flight from Malé.
pub data Flight { number: FlightNumber, day: Date, time: ClockTime }

pub fn Flight.departs(self) -> Moment {
  claim resort_time.day_of(result) == @day and resort_time.clock_of(result) == @time

  resort_time.at(@day, @time)
}

// Numbers match whatever their capitals and spaces.
pub fn Flight.has_number_of(self, other: Flight) -> Bool {
  number_key(@number) == number_key(other.number)
}

fn number_key(number: Str) -> Text { unicode.fold_simple(unicode.words(number).join("")) }

// Two flights have one number and date once either has slipped past midnight, so the time counts
// too.
pub fn Flight.is_same_as(self, other: Flight) -> Bool {
  @day == other.day and @time == other.time and @has_number_of(other)
}

// It keeps its number as that was typed.
pub fn Flight.at_time_of(self, other: Flight) -> Flight {
  Flight { ..self, day: other.day, time: other.time }
}

// A change to another flight's number is a rebooking, which is that party's alone.
fn is_retiming(was: Flight, changed: Flight) -> Bool {
  changed.departs() != was.departs() and changed.has_number_of(was)
}

// Whether a party on this flight can be moved along with one whose flight `was` is `changed`.
pub fn Flight.moves_with(self, was: Flight, changed: Flight) -> Bool {
  @is_same_as(was) and is_retiming(was, changed)
}

// It has the number and date of `was`, but neither its time nor the new one, so it won't move.
pub fn Flight.is_passed_over(self, was: Flight, changed: Flight) -> Bool {
  @day == was.day
    and @time != was.time
    and @departs() != changed.departs()
    and @has_number_of(was)
    and is_retiming(was, changed)
}

pub type Stage = staying | checked_out | left

// All that a party's plan depends on, apart from the resort's schedule. `confirmed` is the seaplane
// as it was when the front desk got their seats, and the lists are in no particular order.
pub data Trip {
  flight: Flight,
  confirmed: Seaplane? = none,
  stage: Stage = :staying,
  dive_ends: List<Moment> = [],
  boats: List<Outing> = [],
}

// A dive can be logged or removed after a party has left, until its flight departs.
pub fn Trip.takes_dives(self, now: Moment) -> Bool {
  @stage is not :left or now < @flight.departs()
}

// The boats that count as dives. None does for a party that has left.
pub fn Trip.boats_out(self, now: Moment) -> List<Outing> {
  @boats.filter(it => @stage is not :left and it.is_out(now))
}

pub type DiveSite = Text where it.char_count() <= 60, "Keep the site to 60 characters."

// How many of the parties that have left are listed.
pub const recently_left_count = 300
