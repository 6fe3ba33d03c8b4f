// One party: its countdowns, the way home, and what the front desk can do about it.
import icons { Icon }
import ../../share/resort_time { full }
import ../../src/account
import ../../src/dives { LoggedDive }
import ../../src/history
import ../../src/parties
import ../../src/scheduling
import ./attention { Concerns, has_concerns }
import ./boat_list { PartyBoats }
import ./change_views { History }
import ./clock
import ./dive_log { DiveRow }
import ./journey { Journey }
import ./layout { Shell }
import ./outlook { Outlook, Reading }
import ./party_buttons { PartyButtons }
import ./problems { boat_remark }
import ./readings { Countdown, StatusBadge }
import ./seaplane_choices { SeaplaneChoices }

view PartyScreen(id: Text) at "/parties/{id}" in Shell {
  live me = await Server.account.me()
  live schedule = await Server.scheduling.current()
  live party = await Server.parties.one(id)
  live logged = await Server.dives.of_party(id)
  live changes = await Server.history.of_party(id)
  live warnings = await Server.history.warnings()
  live outlook = Outlook(@schedule, @party, clock.now)
  live has_left = @outlook.has_left()
  live may_change = @me.allowed.has(:change_parties)

  <title>{@party.guests.name}</title>
  <header>
    <hgroup>
      <h1>{@party.guests.name}</h1>
      <p class="row">
        "{@outlook.subtitle()} · {@party.trip.flight.number}, {full(@party.trip.flight.departs())} "
        <StatusBadge outlook={@outlook}/>
      </p>
    </hgroup>
    if @may_change { <PartyButtons outlook={@outlook} schedule={@schedule}/> }
  </header>
  if not @party.guests.note.is_blank() { <p class="note">{@party.guests.note}</p> }
  if has_concerns(@outlook, @warnings) {
    <div class="concern staff-only" class.broken={@outlook.is_alarming()}>
      <Concerns outlook={@outlook} warnings={@warnings} schedule={@schedule} me={@me}/>
    </div>
  }
  if not @has_left {
    <div class="big-countdowns">
      <BigCountdown label="Last dive" icon={icons.waves} reading={@outlook.last_dive()}/>
      <BigCountdown label="Checkout" icon={icons.luggage} reading={@outlook.checkout()}/>
    </div>
    <Journey outlook={@outlook}/>
  }
  <PartyBoats outlook={@outlook}/>
  <div class="with-aside staff-only">
    if not @has_left {
      <SeaplaneChoices outlook={@outlook} schedule={@schedule} may_change={@may_change}/>
    }
    <Dives
      outlook={@outlook}
      logged={@logged}
      may_remove={@me.allowed.has(:log_dives) and @party.trip.takes_dives(clock.now)}
    />
    <History changes={@changes} wait={@outlook.plan.wait}/>
  </div>
}

view BigCountdown(label: Str, icon: icons.Drawing, reading: Reading) {
  <section class="card big-countdown tone-{reading.tone.name}">
    <h2><Icon name={icon}/>{label}</h2>
    <Countdown reading={reading}/>
  </section>
}

view Dives(outlook: Outlook, logged: List<LoggedDive>, may_remove: Bool) {
  <section class="card stack">
    <hgroup>
      <h2>"Dives"</h2>
      <p>
        if logged.is_empty() { "None have been logged. " }
        if outlook.plan.wait.ends() is some(clear) {
          if outlook.is_waiting() {
            "They may fly from {full(clear)}."
          } else {
            "Their wait is over, so they're clear to fly."
          }
          {boat_remark(outlook)}
        }
      </p>
    </hgroup>
    <ul class="list dives">
      for dive in logged {
        <DiveRow
          dive={dive}
          party_name={outlook.party.guests.name}
          names_party={false}
          may_remove={may_remove}
        />
      }
    </ul>
  </section>
}
