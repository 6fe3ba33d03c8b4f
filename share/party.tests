import ./resort_time { clock, march }

fn flight(number: FlightNumber, day: Int, time: Str) -> Flight {
  Flight { number, day: march(day), time: clock(time) }
}

test "numbers match whatever their capitals and spaces, and in nothing else" {
  ek653 = flight("EK653", 3, "18:00")
  for number in ["ek 653", " E k  6 53 ", "EK\u{a0}653", "EK\t653"] {
    expect flight(number, 4, "09:00").has_number_of(ek653)
  }

  for number in ["EK65", "EK6530", "EK0653", "EK-653", "QR653"] {
    expect not flight(number, 3, "18:00").has_number_of(ek653)
  }
}

test "a party moves with another that has its number, date and time" {
  (was, changed) = (flight("EK653", 3, "18:00"), flight(each("EK653", "ek 653"), 3, "19:45"))
  expect flight("ek 653", 3, "18:00").moves_with(was, changed)
  expect not flight("ek 653", 3, each("00:00", "17:59", "19:45", "23:59")).moves_with(was, changed)
  expect not flight("EK653", each(2, 4), "18:00").moves_with(was, changed)
  expect not flight("QR673", 3, "18:00").moves_with(was, changed)

  // The new time on the old date isn't the new date and time.
  expect flight("EK653", 3, "18:00").moves_with(was, flight("EK653", 4, "18:00"))
}

test "a party is passed over if it has the number and date, and neither the old time nor the new" {
  (was, changed) = (flight("EK653", 3, "18:00"), flight(each("EK653", "ek 653"), 3, "19:45"))
  expect flight("ek 653", 3, each("00:00", "17:59", "23:59")).is_passed_over(was, changed)
  expect not flight("ek 653", 3, each("18:00", "19:45")).is_passed_over(was, changed)
  expect not flight("EK653", each(2, 4), "17:00").is_passed_over(was, changed)
  expect not flight("QR673", 3, "17:00").is_passed_over(was, changed)
  expect flight("EK653", 3, "19:45").is_passed_over(was, flight("EK653", 4, "19:45"))
}

test "nobody moves with a party that's rebooked, or whose date and time stay, or is passed over" {
  was = flight("EK653", 3, "18:00")
  other = flight(each("EK653", "QR673"), 3, each("17:00", "18:00"))
  for changed in [
    flight("QR673", 3, "19:45"), flight("EK653", 3, "18:00"), flight("ek 653", 3, "18:00"),
  ] {
    expect not other.moves_with(was, changed) and not other.is_passed_over(was, changed)
  }
}
