// The dialogs that add a party, and change one.
import calls
import editing { Draft }
import widgets/dialog
import widgets/toasts
import ../../share/party { Flight }
import ../../share/resort_time { clock_text, day_text }
import ../../share/schedule { Schedule }
import ../../src/parties { Details, ListedParty, Passenger }
import ./layout { Field, FormButtons }
import ./previews { FlightPreview, MovePreview }

pub view NewParty(schedule: Schedule, on.close) {
  var draft = Draft<Details>.blank()

  <dialog.Dialog aria-label="Add a party" on.close={on.close()}>
    <form
      edits={edit @draft}
      key={1}
      on.submit={
        _ = await Server.parties.add(form)
        toasts.show("The party has been added.", kind: :success)
        on.close()
      }
    >
      <h2>"Add a party"</h2>
      <PartyFields details={edit @draft}/>
      if @draft.flight.value() is some(flight) {
        <FlightPreview schedule={schedule} saved={none} flight={flight}/>
      }
      <FormButtons label="Add" on.cancel={on.close()}/>
    </form>
  </dialog.Dialog>
}

pub view EditParty(party: ListedParty, schedule: Schedule, on.close) {
  var draft =
    Draft.of(Details { revision: party.revision, guests: party.guests, flight: party.trip.flight })

  // If a colleague puts this party on another flight, the tick mustn't pass to that one's parties.
  var ticked_for: Flight? = none
  live is_ticked = @ticked_for?.is_same_as(party.trip.flight) == true
  live on_island = Server.parties.on_island()
  live others = @draft.flight.value().map(it => moving_with(party, it, @on_island else [])) else []
  live moves_others = @is_ticked and not @others.is_empty()
  live decision =
    calls.deciding_on(@others.map(it => Passenger { id: it.id, revision: it.revision }))

  <dialog.Dialog aria-label="Edit a party" on.close={on.close()}>
    <form
      edits={edit @draft}
      key={party.id}
      on.submit={
        if @moves_others {
          await Server.parties.update_with_others(party.id, @decision.seen, form)
        } else {
          await Server.parties.update(party.id, form)
        }
        on.close()
      }
    >
      <h2>"Edit {party.guests.name}"</h2>
      <PartyFields details={edit @draft}/>
      if not @others.is_empty() {
        <label class="move-others">
          <input
            type="checkbox"
            checked={@is_ticked}
            on.change={@ticked_for = if checked { party.trip.flight } else { none }}
          />
          "Also move the other parties on this flight: {names_of(@others)}"
        </label>
      }
      if @draft.flight.value() is some(flight) {
        <PassedOver party={party} changed={flight} on_island={@on_island else []}/>
        if @moves_others {
          <MovePreview schedule={schedule} moving={[copy party] + @others} flight={flight}/>
        } else {
          <FlightPreview schedule={schedule} saved={party.trip} flight={flight}/>
        }
      }
      <FormButtons label="Save" on.cancel={on.close()}/>
    </form>
  </dialog.Dialog>
}

fn moving_with(party: ListedParty, changed: Flight, on_island: [ListedParty]) -> List<ListedParty> {
  on_island.filter(
    it => it.id != party.id and it.trip.flight.moves_with(party.trip.flight, changed)
  )
}

// They may be on another flight, or on this one with its time entered differently.
view PassedOver(party: ListedParty, changed: Flight, on_island: List<ListedParty>) {
  was = party.trip.flight
  staying =
    on_island.filter(it => it.id != party.id and it.trip.flight.is_passed_over(was, changed))

  if staying.is_empty() { return }
  <div class="not-moving" role="status">
    <p>"Also on {was.number} on {day_text(was.day)}, but at another time:"</p>
    <ul>
      for at in Set.of(staying.map(it => clock_text(it.trip.flight.time))) {
        <li>
          "{names_of(staying.filter(it => clock_text(it.trip.flight.time) == at))}, at {at}, won't move."
        </li>
      }
    </ul>
  </div>
}

fn names_of(listed: [ListedParty]) -> Text { listed.map(it => Text(it.guests.name)).join(", ") }

view PartyFields(edit details: Draft<Details>) {
  <Field
    label="Party name"
    value={edit @details.guests.name}
    required
    autofocus
    autocomplete="off"
  />
  <div class="fields">
    <Field label="Villa" value={edit @details.guests.villa} required autocomplete="off"/>
    <Field label="Guests" inputmode="numeric" value={edit @details.guests.headcount} required/>
  </div>
  <div class="fields">
    <Field
      label="Flight from Malé"
      value={edit @details.flight.number}
      placeholder="EK653"
      required
    />
    <Field label="Date" type="date" value={edit @details.flight.day} required/>
    <Field label="Departs" type="time" value={edit @details.flight.time} required/>
  </div>
  <label>"Note" <textarea value={edit @details.guests.note}></textarea></label>
}
