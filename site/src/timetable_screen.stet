// The seaplane timetable, and the front desk's two margins.
import icons { Icon }
import ../../src/account
import ../../src/parties
import ../../src/scheduling
import ./day_sheet { DaySheet }
import ./layout { Shell }
import ./margins { TransferCard }
import ./previews { Resort }
import ./service_form { NewService }
import ./service_table { ServiceTable }

view TimetableScreen() at "/timetable" in Shell {
  live me = await Server.account.me()
  live schedule = await Server.scheduling.current()
  live on_island = await Server.parties.on_island()
  live resort = Resort { schedule: @schedule, on_island: @on_island }
  live may_change = @me.allowed.has(:change_timetable)
  var is_adding = false

  <title>"Timetable"</title>
  <header>
    <hgroup><h1>"Timetable"</h1><p>"Seaplanes from the resort to Malé."</p></hgroup>
    if @may_change {
      <button class="primary" on.click={@is_adding = true}>
        <Icon name={icons.plus}/>"Add a seaplane"
      </button>
    }
  </header>
  <div class="with-aside">
    <DaySheet resort={@resort} may_change={@may_change}/>
    <TransferCard resort={@resort} may_change={@may_change}/>
  </div>
  <section class="card stack">
    <h2>"Every week"</h2>
    <ServiceTable resort={@resort} may_change={@may_change}/>
  </section>
  if @is_adding {
    <NewService resort={@resort} on.close={@is_adding = false}/>
  }
}
