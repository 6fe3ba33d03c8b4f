// The margins that every plan keeps. Everyone sees them, and the team that owns one can change it.
import editing { Draft }
import widgets/dialog
import ../../share/resort_time { span }
import ../../share/schedule { DiveWait, Transfer }
import ../../src/scheduling
import ./layout { Field, FormButtons }

pub view TransferCard(transfer: Transfer, may_change: Bool) {
  var is_editing = false

  <section class="card stack">
    <header class="row">
      <h2>"Margins"</h2>
      if may_change {
        <button class="small end" aria-label="Change the margins" on.click={@is_editing = true}>
          "Change"
        </button>
      }
    </header>
    <Margin
      length={1m * transfer.connection_minutes}
      meaning="to connect, from landing in Malé to the flight"
    />
    <Margin
      length={1m * transfer.checkout_minutes}
      meaning="from checkout to the seaplane's takeoff"
    />
  </section>
  if @is_editing {
    <EditTransfer transfer={transfer} on.close={@is_editing = false}/>
  }
}

pub view DiveWaitCard(dive_wait: DiveWait, may_change: Bool) {
  var is_editing = false

  <section class="card stack">
    <header class="row">
      <h2>"Wait after diving"</h2>
      if may_change {
        <button class="small end" aria-label="Change the wait" on.click={@is_editing = true}>
          "Change"
        </button>
      }
    </header>
    <Margin length={1h * dive_wait.hours} meaning="from the end of the latest dive to takeoff"/>
  </section>
  if @is_editing {
    <EditDiveWait dive_wait={dive_wait} on.close={@is_editing = false}/>
  }
}

view Margin(length: Duration, meaning: Str) {
  <p class="margin"><strong>{span(length)}</strong>" {meaning}"</p>
}

view EditTransfer(transfer: Transfer, on.close) {
  var draft = Draft.of(transfer)

  <dialog.Dialog aria-label="Margins" on.close={on.close()}>
    <form
      edits={edit @draft}
      key={1}
      on.submit={
        await Server.scheduling.set_transfer(form)
        on.close()
      }
    >
      <h2>"Margins"</h2>
      <Field
        label="Minutes to connect in Malé"
        inputmode="numeric"
        value={edit @draft.connection_minutes}
        required
      />
      <Field
        label="Minutes from checkout to takeoff"
        inputmode="numeric"
        value={edit @draft.checkout_minutes}
        required
      />
      <FormButtons label="Save" on.cancel={on.close()}/>
    </form>
  </dialog.Dialog>
}

view EditDiveWait(dive_wait: DiveWait, on.close) {
  var draft = Draft.of(dive_wait)

  <dialog.Dialog aria-label="Wait after diving" on.close={on.close()}>
    <form
      edits={edit @draft}
      key={1}
      on.submit={
        await Server.scheduling.set_dive_wait(form)
        on.close()
      }
    >
      <h2>"Wait after diving"</h2>
      <Field
        label="Hours from the end of a dive to takeoff"
        inputmode="numeric"
        value={edit @draft.hours}
        required
      />
      <FormButtons label="Save" on.cancel={on.close()}/>
    </form>
  </dialog.Dialog>
}
