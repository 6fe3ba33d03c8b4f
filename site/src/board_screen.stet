// The first screen, which has every party that's still on the island.
import icons { Icon }
import ../../share/resort_time
import ../../src/account
import ../../src/history
import ../../src/leavers
import ../../src/parties
import ../../src/scheduling
import ./attention { Attention }
import ./board_table { BoardTable }
import ./clock
import ./layout { Shell }
import ./outlook { Outlook }
import ./party_form { NewParty }
import ./roster { Roster }

view BoardScreen() at "/" in Shell {
  live me = await Server.account.me()
  live schedule = await Server.scheduling.current()
  live on_island = await Server.parties.on_island()
  live warnings = await Server.history.warnings()
  live warned_about = await Server.leavers.warned_about()
  live outlooks = outlook.of_all(@schedule, @on_island, clock.now)
  live watched = Roster(@outlooks, @schedule, clock.now, warned_about: @warned_about).watched()
  var is_adding = false

  <title>"Departures"</title>
  <div class="lagoon dark">
    <header class="row">
      <hgroup>
        <h1>"Departures"</h1>
        <p>{resort_time.long_day_text(resort_time.day_of(clock.now))}</p>
      </hgroup>
      if @me.allowed.has(:change_parties) {
        <button class="end" on.click={@is_adding = true}>
          <Icon name={icons.plus}/>"Add a party"
        </button>
      }
    </header>
    <Totals outlooks={@outlooks} troubled={@watched.count(it => it.is_alarming())}/>
  </div>
  if @schedule.listings.is_empty() { <FirstSteps me={@me}/> }
  <Attention watched={@watched} warnings={@warnings} schedule={@schedule} me={@me}/>
  <BoardTable outlooks={@outlooks}/>
  if @is_adding {
    <NewParty schedule={@schedule} on.close={@is_adding = false}/>
  }
}

view FirstSteps(me: account.Me) {
  <div class="alert primary">
    <p>
      if me.allowed.has(:change_timetable) {
        "Start by "
        <a href="/timetable">"entering the seaplane timetable"</a>
        ", and then add each party's flight."
      } else if me.role is :manager {
        "Start by "
        <a href="/people">"inviting the front desk and the dive center"</a>
        ". The front desk then enters the timetable and the flights."
      } else {
        "The front desk hasn't entered the seaplane timetable yet."
      }
    </p>
  </div>
}

// `troubled` also counts a party that has left, while a warning says that it must not board.
view Totals(outlooks: List<Outlook>, troubled: Int) {
  <dl class="stats">
    <Leaving label="Leaving today" outlooks={outlooks} on_day_of={clock.now}/>
    <Leaving label="Leaving tomorrow" outlooks={outlooks} on_day_of={clock.now + 24h}/>
    <div>
      <dt>"May still dive"</dt>
      <dd>{outlooks.count(it => it.may_dive())}</dd>
      <dd>"of {outlooks.size.with_noun("party", "parties")}"</dd>
    </div>
    <div>
      <dt>"Broken plans"</dt>
      <dd>{troubled}</dd>
      <dd>
        if troubled > 0 { "to sort out" } else { "all is well" }
      </dd>
    </div>
  </dl>
}

view Leaving(label: Str, outlooks: List<Outlook>, on_day_of: Moment) {
  day = resort_time.day_of(on_day_of)
  leaving = outlooks.filter(it => resort_time.day_of(it.leaves()) == day)

  <div>
    <dt>{label}</dt>
    <dd>{leaving.size}</dd>
    <dd>{outlook.guests_in(leaving)}</dd>
  </div>
}
