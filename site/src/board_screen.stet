// The first screen, which has every party that's still on the island.
import ../../src/parties
import ./layout { Shell }

view BoardScreen() at "/" in Shell {
  live on_island = await Server.parties.on_island()

  <h1>"Departures"</h1>
  <p>{@on_island.size.with_noun("party", "parties")}</p>
}
