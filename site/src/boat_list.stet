// The boats that are booked, on the Diving screen and on a party's own.
import ../../share/boat { Boat }
import ../../share/outing { Outing }
import ../../share/resort_time { near, short }
import ./clock
import ./outlook { Outlook }

// `outlooks` has the parties on the island, and those that have left and are still on a boat.
pub view BoatList(boats: List<Boat>, outlooks: List<Outlook>) {
  <section class="card stack">
    <h2>"Boats"</h2>
    if boats.is_empty() { <p class="muted">"No boat is booked."</p> }
    <ul class="list boats">
      for boat in boats { <BoatRow boat={boat} outlooks={outlooks}/> }
    </ul>
  </section>
}

view BoatRow(boat: Boat, outlooks: List<Outlook>) {
  live outing = boat.booking.outing(boat.id)

  <li>
    <div>
      <BoatTitle outing={@outing}/>
      <div class="aboard">
        for id in boat.booking.party_ids {
          outlook = outlooks.first_where(it => it.id == id) else continue
          <a class="badge" href="/parties/{id}">
            {outlook.party.guests.name}
            if outlook.has_left() { " (has left)" }
          </a>
        }
      </div>
    </div>
  </li>
}

pub view PartyBoats(outlook: Outlook) {
  outings = outlook.party.trip.boats.sorted_by(it => it.ends)

  if outings.is_empty() { return }
  <section class="card stack staff-only">
    <hgroup>
      <h2>"Boats"</h2>
      if outlook.has_left() {
        <p>"They've left, so a boat counts for nothing unless its dive is logged for them."</p>
      }
    </hgroup>
    <ul class="list boats">
      for outing in outings { <li><BoatTitle outing={outing}/></li> }
    </ul>
  </section>
}

view BoatTitle(outing: Outing) {
  <p class="boat-title">
    <strong>"{near(outing.leaves, clock.now)} to {short(outing.ends)} "</strong>
    if not outing.site.is_blank() { <span>"{outing.site} "</span> }
    if outing.ends <= clock.now {
      <span class="badge warning">"To log"</span>
    } else if outing.is_out(clock.now) {
      <span class="badge primary">"Out"</span>
    }
  </p>
}
