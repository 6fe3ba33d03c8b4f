// The dialogs that add a party, and change one.
import editing { Draft }
import widgets/dialog
import widgets/toasts
import ../../share/schedule { Schedule }
import ../../src/parties { Details, ListedParty }
import ./layout { Field, FormButtons }
import ./previews { FlightPreview }

pub view NewParty(schedule: Schedule, on.close) {
  var draft = Draft<Details>.blank()

  <dialog.Dialog aria-label="Add a party" on.close={on.close()}>
    <form
      edits={edit @draft}
      key={1}
      on.submit={
        _ = await Server.parties.add(form)
        toasts.show("The party has been added.", kind: :success)
        on.close()
      }
    >
      <h2>"Add a party"</h2>
      <PartyFields details={edit @draft}/>
      if @draft.flight.value() is some(flight) {
        <FlightPreview schedule={schedule} saved={none} flight={flight}/>
      }
      <FormButtons label="Add" on.cancel={on.close()}/>
    </form>
  </dialog.Dialog>
}

pub view EditParty(party: ListedParty, schedule: Schedule, on.close) {
  var draft =
    Draft.of(Details { revision: party.revision, guests: party.guests, flight: party.trip.flight })

  <dialog.Dialog aria-label="Edit a party" on.close={on.close()}>
    <form
      edits={edit @draft}
      key={party.id}
      on.submit={
        await Server.parties.update(party.id, form)
        on.close()
      }
    >
      <h2>"Edit {party.guests.name}"</h2>
      <PartyFields details={edit @draft}/>
      if @draft.flight.value() is some(flight) {
        <FlightPreview schedule={schedule} saved={party.trip} flight={flight}/>
      }
      <FormButtons label="Save" on.cancel={on.close()}/>
    </form>
  </dialog.Dialog>
}

view PartyFields(edit details: Draft<Details>) {
  <Field
    label="Party name"
    value={edit @details.guests.name}
    required
    autofocus
    autocomplete="off"
  />
  <div class="fields">
    <Field label="Villa" value={edit @details.guests.villa} required autocomplete="off"/>
    <Field label="Guests" inputmode="numeric" value={edit @details.guests.headcount} required/>
  </div>
  <div class="fields">
    <Field
      label="Flight from Malé"
      value={edit @details.flight.number}
      placeholder="EK653"
      required
    />
    <Field label="Date" type="date" value={edit @details.flight.day} required/>
    <Field label="Departs" type="time" value={edit @details.flight.time} required/>
  </div>
  <label>"Note" <textarea value={edit @details.guests.note}></textarea></label>
}
