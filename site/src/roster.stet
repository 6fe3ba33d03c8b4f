// Who is in each list on the board and the Diving screen. Every list has the parties on the island,
// and then those that have left and that it still needs.
import ../../share/schedule { Schedule }
import ../../src/parties { ListedParty }
import ./outlook { Outlook }

// The last three are parties that have left, as src/leavers.stet finds them.
pub type Roster {
  on_island: List<Outlook>,
  in_transit: List<Outlook>,
  on_boats: List<Outlook>,
  warned_about: List<Outlook>,
}

pub fn Roster.new(
  on_island: [Outlook],
  schedule: Schedule,
  now: Moment,
  in_transit: [ListedParty] = [],
  on_boats: [ListedParty] = [],
  warned_about: [ListedParty] = [],
) -> Roster {
  // A flight may have departed since the server last answered.
  yet_to_fly = in_transit.filter(it => it.trip.takes_dives(now))
  Roster {
    on_island,
    in_transit: outlook.of_all(schedule, yet_to_fly, now),
    on_boats: outlook.of_all(schedule, on_boats, now),
    warned_about: outlook.of_all(schedule, warned_about, now),
  }
}

// Those that may need attention.
pub fn Roster.watched(self) -> List<Outlook> { once_each(@on_island + @warned_about) }

// Those whose dives can be logged.
pub fn Roster.divers(self) -> List<Outlook> { once_each(@on_island + @in_transit) }

// Those that are on a boat, or may be put on one or logged with it.
pub fn Roster.boaters(self) -> List<Outlook> { once_each(@on_island + @in_transit + @on_boats) }

// The lists come from separate calls, so a party that has just left may be on the island too. Its
// last copy is the one that's kept.
fn once_each(outlooks: [Outlook]) -> List<Outlook> {
  var seen = Set<Text>()
  outlooks.reversed().filter(it => seen.add(it.id)).reversed()
}
