// The margins that every plan keeps. Everyone sees them, and the team that owns one can change it.
import editing { Draft }
import widgets/dialog
import ../../share/resort_time { span }
import ../../share/schedule { Schedule }
import ../../src/scheduling
import ./layout { Field, FormButtons }
import ./previews { Resort, SchedulePreview }

pub view TransferCard(resort: Resort, may_change: Bool) {
  var is_editing = false

  <section class="card stack">
    <header class="row">
      <h2>"Margins"</h2>
      if may_change {
        <button class="small end" aria-label="Change the margins" on.click={@is_editing = true}>
          "Change"
        </button>
      }
    </header>
    <Margin
      length={resort.schedule.connection()}
      meaning="to connect, from landing in Malé to the flight"
    />
    <Margin
      length={resort.schedule.checkout_lead()}
      meaning="from checkout to the seaplane's takeoff"
    />
  </section>
  if @is_editing {
    <EditTransfer resort={resort} on.close={@is_editing = false}/>
  }
}

pub view DiveWaitCard(resort: Resort, may_change: Bool) {
  var is_editing = false

  <section class="card stack">
    <header class="row">
      <h2>"Wait after diving"</h2>
      if may_change {
        <button class="small end" aria-label="Change the wait" on.click={@is_editing = true}>
          "Change"
        </button>
      }
    </header>
    <Margin length={resort.schedule.wait()} meaning="from the end of the latest dive to takeoff"/>
  </section>
  if @is_editing {
    <EditDiveWait resort={resort} on.close={@is_editing = false}/>
  }
}

view Margin(length: Duration, meaning: Str) {
  <p class="margin"><strong>{span(length)}</strong>" {meaning}"</p>
}

view EditTransfer(resort: Resort, on.close) {
  var draft = Draft.of(resort.schedule.transfer)

  <dialog.Dialog aria-label="Margins" on.close={on.close()}>
    <form
      edits={edit @draft}
      key={1}
      on.submit={
        await Server.scheduling.set_transfer(form)
        on.close()
      }
    >
      <h2>"Margins"</h2>
      <Field
        label="Minutes to connect in Malé"
        inputmode="numeric"
        value={edit @draft.connection_minutes}
        required
      />
      <Field
        label="Minutes from checkout to takeoff"
        inputmode="numeric"
        value={edit @draft.checkout_minutes}
        required
      />
      if @draft.value() is some(transfer) {
        <SchedulePreview resort={resort} proposed={Schedule { ..copy resort.schedule, transfer }}/>
      }
      <FormButtons label="Save" on.cancel={on.close()}/>
    </form>
  </dialog.Dialog>
}

view EditDiveWait(resort: Resort, on.close) {
  var draft = Draft.of(resort.schedule.dive_wait)

  <dialog.Dialog aria-label="Wait after diving" on.close={on.close()}>
    <form
      edits={edit @draft}
      key={1}
      on.submit={
        await Server.scheduling.set_dive_wait(form)
        on.close()
      }
    >
      <h2>"Wait after diving"</h2>
      <Field
        label="Hours from the end of a dive to takeoff"
        inputmode="numeric"
        value={edit @draft.hours}
        required
      />
      if @draft.value() is some(dive_wait) {
        <SchedulePreview resort={resort} proposed={Schedule { ..copy resort.schedule, dive_wait }}/>
      }
      <FormButtons label="Save" on.cancel={on.close()}/>
    </form>
  </dialog.Dialog>
}
