// The dialogs that add a seaplane to the timetable, and change one.
import editing { Draft }
import widgets/dialog
import ../../share/timetable { Listing, Service, Weekday }
import ../../src/scheduling
import ./layout { Field, FormButtons }
import ./previews { Resort, SchedulePreview }

pub view NewService(resort: Resort, on.close) {
  var draft = Draft<Service>.blank().preset((edit new) => new.weekdays.set(Weekday.all))

  <dialog.Dialog aria-label="Add a seaplane" on.close={on.close()}>
    <form
      edits={edit @draft}
      key={1}
      on.submit={
        await Server.scheduling.add_service(form)
        on.close()
      }
    >
      <h2>"Add a seaplane"</h2>
      <ServiceFields service={edit @draft}/>
      if @draft.value() is some(service) {
        added = Listing { id: "new", revision: 1, service }
        <SchedulePreview resort={resort} proposed={resort.schedule.with_listing(added)}/>
      }
      <FormButtons label="Add" on.cancel={on.close()}/>
    </form>
  </dialog.Dialog>
}

pub view EditService(listing: Listing, resort: Resort, on.close) {
  var draft = Draft.of(listing)

  <dialog.Dialog aria-label="Edit a seaplane" on.close={on.close()}>
    <form
      edits={edit @draft}
      key={listing.id}
      on.submit={
        await Server.scheduling.update_service(listing.id, form)
        on.close()
      }
    >
      <h2>"Edit {listing.service.name}"</h2>
      <ServiceFields service={edit @draft.service}/>
      if @draft.value() is some(changed) {
        <SchedulePreview resort={resort} proposed={resort.schedule.with_listing(changed)}/>
      }
      <FormButtons label="Save" on.cancel={on.close()}/>
    </form>
  </dialog.Dialog>
}

view ServiceFields(edit service: Draft<Service>) {
  <div class="fields">
    <Field label="Name" value={edit @service.name} placeholder="TMA 202" required autofocus/>
    <Field label="Takeoff" type="time" value={edit @service.takeoff} required/>
    <Field label="Lands in Malé" type="time" value={edit @service.landing} required/>
  </div>
  <fieldset class="weekdays">
    <legend>"Flies on"</legend>
    for weekday in Weekday.all {
      <label>
        <input type="checkbox" value={weekday} checked={edit @service.weekdays}/>{weekday.title}
      </label>
    }
  </fieldset>
  <div class="fields">
    <Field label="First day" type="date" value={edit @service.first_day}/>
    <Field label="Last day" type="date" value={edit @service.last_day}/>
  </div>
  <small class="muted">
    "Leave the days blank if it flies all year. For an extra flight, enter the same day in both."
  </small>
}
