// What the front desk can do to a party as a whole.
import calls
import icons { Icon }
import router
import widgets/dialog
import widgets/menus
import ../../share/party { Stage }
import ../../share/questions
import ../../share/resort_time { full }
import ../../share/schedule { Schedule }
import ../../src/departures
import ../../src/parties
import ./outlook { Outlook }
import ./party_form { EditParty }

pub view PartyButtons(outlook: Outlook, schedule: Schedule) {
  live party = outlook.party
  live decision = calls.deciding_on(@party)
  var is_editing = false

  // The server is told what the question said, since the wait may change before it's answered.
  fn move_to(stage: Stage) {
    asked = questions.due(schedule, @party.trip, stage, outlook.now)
    if asked is some(clear) {
      goes_on = if stage is :left {
        await may_leave(outlook, clear)
      } else {
        await may_check_out(outlook, clear)
      }

      if not goes_on { return }
    }

    await Server.departures.set_stage(@decision.seen, stage, asked)
  }

  fn delete() {
    detail = "This is for a party that was entered by mistake, and can't be undone."
    if await dialog.confirm(
      "Delete {@party.guests.name}?",
      detail: detail,
      accept: "Delete",
      is_destructive: true,
    ) {
      await Server.parties.delete(@decision.seen)
      router.push("/")
    }
  }

  <div class="row staff-only">
    if @party.trip.stage is :left {
      <button on.click={await move_to(:checked_out)}>"Bring back to the board"</button>
    } else {
      <button on.click={@is_editing = true}>
        <Icon name={icons.pencil}/>"Edit party or flight"
      </button>
      if @party.trip.stage is :staying {
        <button on.click={await move_to(:checked_out)}>"Check out"</button>
      } else {
        <button on.click={await move_to(:left)}>"Mark as left"</button>
      }
      <menus.Menu class="ghost icon" aria-label="More">
        view label() { <Icon name={icons.ellipsis}/> }
        if @party.trip.stage is :staying {
          <menus.MenuItem on.click={await move_to(:left)}>"Mark as left"</menus.MenuItem>
        } else {
          <menus.MenuItem on.click={await move_to(:staying)}>"Undo the checkout"</menus.MenuItem>
        }
        <menus.MenuItem on.click={await delete()}>"Delete the party"</menus.MenuItem>
      </menus.Menu>
    }
  </div>
  if @is_editing {
    <EditParty party={@party} schedule={schedule} on.close={@is_editing = false}/>
  }
}

fn may_check_out(outlook: Outlook, clear: Moment) -> Bool {
  runs = if outlook.is_waiting() { "runs" } else { "is over. It ran" }
  await dialog.confirm(
    "They dived too late",
    detail: "Their wait after diving {runs} until {full(clear)}. Their checkout is on hold until a seaplane works.",
    accept: "Check them out",
    is_destructive: true,
  )
}

// Leaving ends a party's warnings, so the front desk is asked first if its wait isn't over.
fn may_leave(outlook: Outlook, clear: Moment) -> Bool {
  advice: Text = if outlook.must_not_fly_home() {
    "Even if they've left by boat, they must not board {outlook.party.trip.flight.number}."
  } else {
    "Go on only if they've left by boat."
  }

  await dialog.confirm(
    "They may not fly yet",
    detail: "Their wait after diving runs until {full(clear)}. {advice}",
    accept: "They've left",
    is_destructive: true,
  )
}
