import ../../share/party { Guests, Trip }
import ../../share/planner { flying_home, three_a_day }
import ../../share/resort_time { march_at }
import ./outlook { of_all }

test "a party that leaves between two calls is listed once, as having left" {
  (schedule, now, trip) = (three_a_day(), march_at(1, "16:30"), flying_home(1, "23:25"))
  sato = ListedParty { id: "sato", revision: 1, guests: Guests { name: "Sato", villa: "12" }, trip }
  on_island = of_all(schedule, [sato, ListedParty { ..sato, id: "rossi" }], now)
  left = ListedParty { ..sato, revision: 2, trip: Trip { ..trip, stage: :left } }
  roster =
    Roster(on_island, schedule, now, in_transit: [left], on_boats: [left], warned_about: [left])
  for listed in [roster.watched(), roster.divers(), roster.boaters()] {
    expect listed.map(it => (it.id, it.has_left())) == [("rossi", false), ("sato", true)]
  }
}
