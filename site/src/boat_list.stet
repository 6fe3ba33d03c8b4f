// The boats that are booked, on the Diving screen and on a party's own.
import calls
import icons { Icon }
import widgets/dialog
import ../../share/boat { Boat }
import ../../share/outing { Outing }
import ../../share/resort_time { near, short }
import ../../share/schedule { Schedule }
import ../../src/boats
import ./boat_form { BoatIsGone, EditBoat, NewBoat }
import ./clock
import ./dive_log { LogBoat }
import ./outlook { Outlook }

// `boaters` has the parties on the island, and those that left and are in transit or on a boat.
pub view BoatList(
  booked: List<Boat>,
  boaters: List<Outlook>,
  schedule: Schedule,
  may_change: Bool,
) {
  var is_booking = false

  // The forms are kept here, so that one doesn't just vanish if a colleague ends its boat.
  var edited_id: Text? = none
  var being_logged: Boat? = none

  <section class="card stack">
    <header class="row">
      <h2>"Boats"</h2>
      if may_change {
        <button class="small end" on.click={@is_booking = true}>
          <Icon name={icons.plus}/>"Book a boat"
        </button>
      }
    </header>
    if booked.is_empty() { <p class="muted">"No boat is booked."</p> }
    <ul class="list boats">
      for boat in booked {
        <BoatRow
          boat={boat}
          boaters={boaters}
          may_change={may_change}
          on.edit={@edited_id = boat.id}
          on.log={@being_logged = boat}
        />
      }
    </ul>
  </section>
  if @is_booking {
    <NewBoat boaters={boaters} schedule={schedule} on.close={@is_booking = false}/>
  }
  if @being_logged is some(opened) {
    <LogBoat key={opened.id} boat={opened} boaters={boaters} on.close={@being_logged = none}/>
  }
  if @edited_id is some(id) {
    if booked.first_where(it => it.id == id) is some(saved) {
      <EditBoat saved={saved} boaters={boaters} schedule={schedule} on.close={@edited_id = none}/>
    } else {
      <BoatIsGone on.close={@edited_id = none}/>
    }
  }
}

view BoatRow(boat: Boat, boaters: List<Outlook>, may_change: Bool, on.edit, on.log) {
  live decision = calls.deciding_on(boat)
  live outing = boat.booking.outing(boat.id)

  fn cancel() {
    if await dialog.confirm(
      "Cancel {@outing.description()}?",
      detail: "It will count toward nobody's wait. If anyone dived from it, log it instead.",
      accept: "Cancel the boat",
      decline: "Go back",
      is_destructive: true,
    ) {
      await Server.boats.cancel(@decision.seen)
    }
  }

  <li>
    <div>
      <BoatTitle outing={@outing}/>
      <div class="aboard">
        for id in boat.booking.party_ids {
          outlook = boaters.first_where(it => it.id == id) else continue
          is_too_late = outlook.late_boats().any(it => it.boat_id == boat.id)
          <a class="badge" class.danger={is_too_late} href="/parties/{id}">
            {outlook.party.guests.name}
            if is_too_late { " (too late)" }
            if outlook.has_left() { " (has left)" }
          </a>
        }
      </div>
    </div>
    if may_change {
      <div class="row boat-buttons">
        if @outing.is_out(clock.now) {
          <button class="small" class.primary={@outing.ends <= clock.now} on.click={on.log()}>
            "Log this boat"
          </button>
        }
        <button class="small" aria-label="Edit {@outing.description()}" on.click={on.edit()}>
          "Edit"
        </button>
        <button class="small" aria-label="Cancel {@outing.description()}" on.click={await cancel()}>
          "Cancel"
        </button>
      </div>
    }
  </li>
}

pub view PartyBoats(outlook: Outlook) {
  outings = outlook.party.trip.boats.sorted_by(it => it.ends)

  if outings.is_empty() { return }
  <section class="card stack staff-only">
    <hgroup>
      <h2>"Boats"</h2>
      if outlook.has_left() {
        <p>"They've left, so a boat counts for nothing unless its dive is logged for them."</p>
      }
    </hgroup>
    <ul class="list boats">
      for outing in outings { <li><BoatTitle outing={outing}/></li> }
    </ul>
  </section>
}

view BoatTitle(outing: Outing) {
  <p class="boat-title">
    <strong>"{near(outing.leaves, clock.now)} to {short(outing.ends)} "</strong>
    if not outing.site.is_blank() { <span>"{outing.site} "</span> }
    if outing.ends <= clock.now {
      <span class="badge warning">"To log"</span>
    } else if outing.is_out(clock.now) {
      <span class="badge primary">"Out"</span>
    }
  </p>
}
