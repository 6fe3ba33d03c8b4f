// The first screen, which has every party that's still on the island.
import ../../src/parties
import ./layout { Layout }

view BoardScreen() at "/" in Layout {
  live on_island = await Server.parties.on_island()

  <h1>"Departures"</h1>
  <p>{@on_island.size.with_noun("party", "parties")}</p>
  <button on.click={Server.sign_out("/")}>"Sign out"</button>
}
