// Logging a dive, and showing one that's been logged.
import icons { Icon }
import text_search
import widgets/combobox { Option }
import widgets/dialog
import widgets/toasts
import ../../share/resort_time { near }
import ../../src/dives { LoggedDive }
import ./clock
import ./layout { Field }
import ./outlook { Outlook }

pub view LogDiveForm(outlooks: List<Outlook>) {
  var chosen: List<Option> = []
  var typed = ""
  live options = outlooks.map(option_for).filter(it => text_search.contains(it.label, @typed))

  // allow(unchecked-edit): the form only adds a dive, and suggests the time now.
  <form
    class="card"
    on.submit={
      await Server.dives.log(form)
      form.reset()
      @chosen = []
      toasts.show("The dive has been logged.", kind: :success)
    }
  >
    <h2>"Log a dive"</h2>
    <fieldset name="party_ids" class="labeled">
      <label for="divers">"Who dived"</label>
      <combobox.MultiSelect
        id="divers"
        name="party_ids"
        placeholder="Name or villa"
        chosen={@chosen}
        options={@options}
        on.search={@typed = value}
        on.change={@chosen = value}
      />
    </fieldset>
    for outlook in outlooks
        if @chosen.any(it => it.value == outlook.id) and not outlook.may_dive() {
      <p class="alert warning">
        "{outlook.party.guests.name} may no longer dive. If they did, log it all the same."
      </p>
    }
    <div class="fields">
      <Field label="Date" name="day" type="date" value={resort_time.day_of(clock.now)} required/>
      <Field
        label="Ended at"
        name="time"
        type="time"
        value={resort_time.short(clock.now)}
        required
      />
    </div>
    <Field label="Site" name="site" placeholder="Optional"/>
    <button class="primary">"Log the dive"</button>
  </form>
}

// No id is dropped, so what's chosen is always what's sent.
pub fn options_for(party_ids: [Text], outlooks: [Outlook]) -> List<Option> {
  party_ids.map(id => {
    outlooks.first_where(it => it.id == id).map(option_for)
      else Option { value: id, label: "A party that's no longer listed" }
  })
}

pub fn option_for(outlook: Outlook) -> Option {
  guests = outlook.party.guests
  remark = if outlook.has_left() { " (has left)" } else { "" }
  Option { value: outlook.id, label: "{guests.name}, villa {guests.villa}{remark}" }
}

pub view DiveRow(dive: LoggedDive, party_name: Str, names_party: Bool, may_remove: Bool) {
  live ended = near(dive.ended, clock.now)

  <li tabindex="-1">
    <div>
      if names_party { <a href="/parties/{dive.party_id}">{party_name}</a> " · " }
      "Ended {@ended} "
      <small>
        if not dive.site.is_blank() { "{dive.site} · " }
        "logged by {dive.logged_by}"
      </small>
    </div>
    if may_remove {
      <button
        class="ghost icon small"
        aria-label="Remove {party_name}'s dive of {@ended}"
        on.click={
          detail = "Do this only if it was logged by mistake, since it will no longer count toward {party_name}'s wait."
          if await dialog.confirm(
            "Remove this dive?",
            detail: detail,
            accept: "Remove",
            is_destructive: true,
          ) {
            await Server.dives.remove(dive.party_id, dive.id)
          }
        }
      >
        <Icon name={icons.trash_2}/>
      </button>
    }
  </li>
}
