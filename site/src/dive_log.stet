// Logging a dive, and showing one that's been logged.
import calls
import icons { Icon }
import widgets/combobox { Option }
import widgets/dialog
import widgets/toasts
import ../../share/boat { Boat }
import ../../share/resort_time { near }
import ../../src/boats
import ../../src/dives { LoggedDive }
import ./clock
import ./layout { Field, FormButtons }
import ./outlook { Outlook }
import ./party_picker { PartyPicker, options_for }

pub view LogDiveForm(divers: List<Outlook>) {
  var chosen: List<Option> = []

  // allow(unchecked-edit): the form only adds a dive, and suggests the time now.
  <form
    class="card"
    on.submit={
      await Server.dives.log(form)
      form.reset()
      @chosen = []
      toasts.show("The dive has been logged.", kind: :success)
    }
  >
    <h2>"Log a dive"</h2>
    <DiveFields id="divers" listed={divers} chosen={edit @chosen} ended={clock.now} site=""/>
    <button class="primary">"Log the dive"</button>
  </form>
}

// `boat` is as it was when the form was filled in from it, so any change since has the save
// refused.
pub view LogBoat(boat: Boat, boaters: List<Outlook>, on.close) {
  live decision = calls.deciding_on(boat)
  var chosen = options_for(boat.booking.party_ids, boaters)

  <dialog.Dialog aria-label="Log this boat" on.close={on.close()}>
    <form
      key={(boat.id, boat.revision)}
      on.submit={
        await Server.boats.log(@decision.seen, form)
        toasts.show("The boat has been logged.", kind: :success)
        on.close()
      }
    >
      <h2>"Log this boat"</h2>
      <DiveFields
        id="boat-divers"
        listed={boaters}
        chosen={edit @chosen}
        ended={boat.booking.ends()}
        site={boat.booking.site}
      />
      <FormButtons label="Log the boat" on.cancel={on.close()}/>
    </form>
  </dialog.Dialog>
}

// `ended` and `site` are only what the fields start with.
view DiveFields(
  id: Literal,
  listed: List<Outlook>,
  edit chosen: List<Option>,
  ended: Moment,
  site: Str,
) {
  <fieldset name="party_ids" class="labeled">
    <PartyPicker
      id={id}
      name="party_ids"
      label="Who dived"
      offered={listed.filter(it => it.party.trip.takes_dives(clock.now))}
      chosen={@chosen}
      on.change={@chosen = value}
    />
  </fieldset>
  for outlook in listed if @chosen.any(it => it.value == outlook.id) and not outlook.may_dive() {
    <p class="alert warning">
      "{outlook.party.guests.name} may no longer dive. If they did, log it all the same."
    </p>
  }
  <div class="fields">
    <Field label="Date" name="day" type="date" value={resort_time.day_of(ended)} required/>
    <Field label="Ended at" name="time" type="time" value={resort_time.short(ended)} required/>
  </div>
  <Field label="Site" name="site" placeholder="Optional" value={site}/>
}

pub view DiveRow(dive: LoggedDive, party_name: Str, names_party: Bool, may_remove: Bool) {
  live ended = near(dive.ended, clock.now)

  <li tabindex="-1">
    <div>
      if names_party { <a href="/parties/{dive.party_id}">{party_name}</a> " · " }
      "Ended {@ended} "
      <small>
        if not dive.site.is_blank() { "{dive.site} · " }
        "logged by {dive.logged_by}"
      </small>
    </div>
    if may_remove {
      <button
        class="ghost icon small"
        aria-label="Remove {party_name}'s dive of {@ended}"
        on.click={
          detail = "Do this only if it was logged by mistake, since it will no longer count toward {party_name}'s wait."
          if await dialog.confirm(
            "Remove this dive?",
            detail: detail,
            accept: "Remove",
            is_destructive: true,
          ) {
            await Server.dives.remove(dive.party_id, dive.id)
          }
        }
      >
        <Icon name={icons.trash_2}/>
      </button>
    }
  </li>
}
