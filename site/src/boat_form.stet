// The dialogs that book a boat, and change one.
import editing { Draft }
import widgets/combobox { Option }
import widgets/dialog
import widgets/toasts
import ../../share/boat { Boat, Booking }
import ../../share/schedule { Schedule }
import ../../src/boats
import ./layout { Field, FormButtons }
import ./outlook { Outlook }
import ./party_picker { PartyPicker, options_for }

pub view NewBoat(boaters: List<Outlook>, schedule: Schedule, on.close) {
  var draft = Draft<Booking>.blank()

  <dialog.Dialog aria-label="Book a boat" on.close={on.close()}>
    <form
      edits={edit @draft}
      key={1}
      on.submit={
        _ = await Server.boats.book(form)
        toasts.show("The boat has been booked.", kind: :success)
        on.close()
      }
    >
      <h2>"Book a boat"</h2>
      <BookingFields booking={edit @draft} boaters={boaters}/>
      if @draft.value() is some(booking) {
        <Obstacles
          party_ids={booking.party_ids}
          ends={booking.ends()}
          boaters={boaters}
          schedule={schedule}
        />
      }
      <FormButtons label="Book" on.cancel={on.close()}/>
    </form>
  </dialog.Dialog>
}

pub view EditBoat(saved: Boat, boaters: List<Outlook>, schedule: Schedule, on.close) {
  var draft = Draft.of(saved)

  <dialog.Dialog aria-label="Edit a boat" on.close={on.close()}>
    <form
      edits={edit @draft}
      key={saved.id}
      on.submit={
        await Server.boats.update(saved.id, form)
        on.close()
      }
    >
      <h2>"Edit the boat"</h2>
      <BookingFields booking={edit @draft.booking} boaters={boaters}/>
      if @draft.booking.value() is some(booking) {
        <Obstacles
          party_ids={booking.parties_to_check(saved.booking)}
          ends={booking.ends()}
          boaters={boaters}
          schedule={schedule}
        />
      }
      <FormButtons label="Save" on.cancel={on.close()}/>
    </form>
  </dialog.Dialog>
}

pub view BoatIsGone(on.close) {
  <dialog.Dialog aria-label="Edit a boat" on.close={on.close()}>
    <form on.submit={on.close()}>
      <h2>"Edit the boat"</h2>
      <p>"That boat has just been logged or canceled, so it can't be changed."</p>
      <footer><button>"Close"</button></footer>
    </form>
  </dialog.Dialog>
}

view BookingFields(edit booking: Draft<Booking>, boaters: List<Outlook>) {
  fn choose(chosen: [Option]) {
    @booking.party_ids.clear()
    for option in chosen { @booking.party_ids.add().set(option.value) }
  }

  <div class="fields">
    <Field label="Date" type="date" value={edit @booking.day} required autofocus/>
    <Field label="Leaves at" type="time" value={edit @booking.leaving_time} required/>
    <Field label="Last dive ends" type="time" value={edit @booking.end_time} required/>
  </div>
  <Field label="Site" value={edit @booking.site} placeholder="Optional"/>
  <div class="labeled" form-part={edit @booking.party_ids}>
    <PartyPicker
      id="aboard"
      label="Who is on it"
      offered={boaters.filter(it => not it.has_left())}
      chosen={options_for(@booking.party_ids.map(it => Text(it.text())), boaters)}
      form-part={edit @booking.party_ids}
      on.change={choose(value)}
    />
  </div>
}

// What the server would refuse the booking for.
view Obstacles(party_ids: List<Text>, ends: Moment, boaters: List<Outlook>, schedule: Schedule) {
  live reasons = party_ids.filter_map(id => {
    outlook = try boaters.first_where(it => it.id == id)
    obstacle = try boat.obstacle(schedule, outlook.party.trip, ends, outlook.now)
    some("{outlook.party.guests.name} {obstacle}.")
  })

  if @reasons.is_empty() { return }
  <div class="preview hurts" role="status">
    <p><strong>"This can't be saved."</strong></p>
    for place, reason in @reasons key place { <p>{reason}</p> }
  </div>
}
