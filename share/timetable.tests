import ./resort_time { clock, march, march_at }

pub fn daily(name: Str, takeoff: Str, landing: Str) -> Service {
  Service { name, takeoff: clock(takeoff), landing: clock(landing), weekdays: Weekday.all }
}

// Its id is its name.
pub fn listed(service: Service, canceled_on: [Date] = []) -> Listing {
  Listing { id: service.name, revision: 1, service, canceled_on }
}

fn days_flown(listing: Listing) -> List<Int> {
  flying([listing], march(1), march(14)).map(seaplane => Int(seaplane.day.day))
}

test "a service flies on its weekdays, from its first day through its last" {
  weekly = Service { ..daily("A", "09:00", "09:40"), weekdays: [:sunday, :monday] }
  expect days_flown(listed(weekly)) == [1, 7, 8, 14]
  expect days_flown(listed(Service { ..weekly, first_day: march(7) })) == [7, 8, 14]
  expect days_flown(listed(Service { ..weekly, last_day: march(8) })) == [1, 7, 8]
  expect days_flown(listed(Service { ..weekly, first_day: march(8), last_day: march(8) })) == [8]
}

test "a cancellation takes out just that day's seaplane" {
  listing = listed(daily("A", "09:00", "09:40"), canceled_on: [march(2)])
  expect days_flown(listing)[..3] == [1, 3, 4]
  expect find([listing], "A", march(2)) is none and find([listing], "B", march(3)) is none
  expect find([listing], "A", march(3))?.landing == march_at(3, "09:40")
}

test "seaplanes come in the order of takeoff, however they were entered" {
  listings = [listed(daily("Late", "16:00", "16:40")), listed(daily("Early", "06:00", "06:40"))]
  expect flying(listings, march(1), march(2)).map(it => resort_time.full(it.takeoff))
    == ["Mon 1 Mar 06:00", "Mon 1 Mar 16:00", "Tue 2 Mar 06:00", "Tue 2 Mar 16:00"]
}
