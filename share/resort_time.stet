// Every time that people enter or read is Maldives time, which has no daylight saving.
import time { Date, TimeOfDay }
import zone

const utc_offset = 5h

pub type ClockTime = TimeOfDay
  where it.second == 0 and it.ms == 0, "Enter a time in hours and minutes."

pub fn at(day: Date, clock: TimeOfDay) -> Moment {
  // Midnight here is 19:00 on the day before in UTC.
  claim result.micros()
    == (((day.day_number() - 1) * 24 + 19) * 3_600_000 + clock.ms_since_midnight()) * 1000

  day.at(clock) - utc_offset
}

pub fn day_of(moment: Moment) -> Date { time.date(moment + utc_offset) }
pub fn clock_of(moment: Moment) -> TimeOfDay { time.time_of_day(moment + utc_offset) }

// This stops at either end of the calendar.
pub fn plus_days(day: Date, count: Int) -> Date {
  require -7 <= count <= 7
  claim result.day_number() == (day.day_number() + count).clamp(-719_528, 2_932_896)

  time.date(day.start_of_day() + 24h * count)
}

pub proof fn a_day_and_time_read_back_as_entered(day: Date, clock: TimeOfDay) {
  claim day_of(at(day, clock)) == day and clock_of(at(day, clock)) == clock
}

// ## In words

pub fn clock_text(clock: TimeOfDay) -> Text {
  "{clock.hour.zero_pad(2)}:{clock.minute.zero_pad(2)}"
}

pub fn day_text(day: Date) -> Text { zone.format("%a %-d %b", day.start_of_day()) }
pub fn long_day_text(day: Date) -> Text { zone.format("%A %-d %B %Y", day.start_of_day()) }

// Such as "14:30".
pub fn short(moment: Moment) -> Text { clock_text(clock_of(moment)) }

// Such as "Tue 2 Mar 14:30". This is for words that may be read on another day.
pub fn full(moment: Moment) -> Text { "{day_text(day_of(moment))} {short(moment)}" }

// Such as "Today 14:30".
pub fn near(moment: Moment, now: Moment) -> Text {
  "{near_day_text(day_of(moment), now)} {short(moment)}"
}

// It has the year if that isn't this one, so that a mistyped year stands out.
pub fn near_day_text(day: Date, now: Moment) -> Text {
  today = day_of(now)
  match time.days_between(today, day) {
    -1 => "Yesterday"
    0 => "Today"
    1 => "Tomorrow"
    else => if day.year == today.year { day_text(day) } else { "{day_text(day)} {day.year}" }
  }
}

// Such as "26 h 5 min", without a sign. Hours run up to 72, since that's how divers count a wait.
pub fn span(length: Duration) -> Text {
  minutes = length.abs() / 1m
  hours = minutes / 60
  if hours > 72 { return two_units(hours / 24, "d", hours % 24, "h") }
  if hours > 0 { two_units(hours, "h", minutes % 60, "min") } else { "{minutes} min" }
}

fn two_units(large: Int, large_unit: Str, small: Int, small_unit: Str) -> Text {
  if small == 0 { "{large} {large_unit}" } else { "{large} {large_unit} {small} {small_unit}" }
}
