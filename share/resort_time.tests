// A day in March 2027, which begins on a Monday. Scenes start on the 1st, at 14:00 resort time.
pub fn march(day: Int) -> Date { Date.of(2027, 3, day) else panic("not a day of March") }

pub fn clock(text: Str) -> ClockTime { TimeOfDay.parse(text) else panic("not a time") }
pub fn march_at(day: Int, text: Str) -> Moment { at(march(day), clock(text)) }

test "the resort's clock is five hours ahead of UTC, even across midnight" {
  expect some(march_at(2, "03:30")) == time.parse("2027-03-01T22:30:00Z")
  expect day_of(march_at(2, "00:00")) == march(2) and day_of(march_at(2, "23:59")) == march(2)
  expect full(march_at(2, "03:30")) == "Tue 2 Mar 03:30"
}

test "a nearby day is named by the resort's calendar" {
  now = march_at(2, "00:10")
  expect near(march_at(1, "23:50"), now) == "Yesterday 23:50"
  expect near(march_at(2, "23:50"), now) == "Today 23:50"
  expect near(march_at(3, "00:00"), now) == "Tomorrow 00:00"
  expect near(march_at(4, "09:05"), now) == "Thu 4 Mar 09:05"
  expect near(march_at(1, "09:05") + 366 * 24h, now) == "Wed 1 Mar 2028 09:05"
}

test "a length of time is rounded down" {
  expect [0s, 59s, 1h, 26h + 5m, -90m].map(span)
    == ["0 min", "0 min", "1 h", "26 h 5 min", "1 h 30 min"]
  expect [72h + 59m, 73h + 59m, 96h].map(span) == ["72 h 59 min", "3 d 1 h", "4 d"]
}
