// What needs someone's attention: the plans that are broken now, and the warnings that wait to be
// acknowledged. Acknowledging a warning doesn't hide a plan that's still broken.
import icons { Icon }
import widgets/dialog
import ../../share/effects
import ../../share/schedule { Schedule }
import ../../src/account { Me }
import ../../src/history { Change }
import ./change_views { ChangeText }
import ./outlook { Outlook }
import ./problems { LeaverText, ProblemText }

// Broken plans and flights that mustn't be boarded come first, and then the parties that leave
// soonest.
pub view Attention(watched: List<Outlook>, warnings: List<Change>, schedule: Schedule, me: Me) {
  live concerned = watched
    .filter(it => has_concerns(it, warnings))
    .sorted_by(it => (not it.is_alarming(), it.leaves()))

  fn acknowledge_all() {
    shown = warnings.map(change => change.entry)
    if await dialog.confirm("Acknowledge {shown.size} warnings?", accept: "Acknowledge them") {
      await Server.history.acknowledge(shown)
    }
  }

  if @concerned.is_empty() { return }
  <section class="attention" aria-label="Needs attention">
    <header class="row">
      <h2><Icon name={icons.triangle_alert}/>"Needs attention"</h2>
      if me.is_on_a_team and warnings.size > 1 {
        <button class="small end" on.click={await acknowledge_all()}>"Acknowledge all"</button>
      }
    </header>
    for outlook in @concerned {
      <article class="concern" class.broken={outlook.is_alarming()}>
        <hgroup>
          <h3><a href="/parties/{outlook.id}">{outlook.party.guests.name}</a></h3>
          <small class="muted">{outlook.subtitle()}</small>
        </hgroup>
        <Concerns outlook={outlook} warnings={warnings} schedule={schedule} me={me}/>
      </article>
    }
  </section>
}

pub fn has_concerns(outlook: Outlook, warnings: [Change]) -> Bool {
  not outlook.problems().is_empty() or not warnings_for(outlook, warnings).is_empty()
}

fn warnings_for(outlook: Outlook, warnings: [Change]) -> List<Change> {
  warnings.filter(change => change.entry.party_id == outlook.id)
}

pub view Concerns(outlook: Outlook, warnings: List<Change>, schedule: Schedule, me: Me) {
  <div class="concerns">
    if outlook.has_left() { <LeaverText outlook={outlook}/> }
    for problem in outlook.problems() {
      <ProblemText problem={problem} outlook={outlook} schedule={schedule}/>
    }
    for change in warnings_for(outlook, warnings) {
      <Warning change={change} outlook={outlook} may_acknowledge={me.is_on_a_team}/>
    }
  </div>
}

view Warning(change: Change, outlook: Outlook, may_acknowledge: Bool) {
  <div class="unread">
    <div>
      <ChangeText change={change} wait={outlook.plan.wait}/>
      if not outlook.has_left()
          and not effects.have_same_deadlines(change.effect.after, outlook.plan.departure) {
        <small class="muted">"Their times have changed again since."</small>
      }
    </div>
    if may_acknowledge {
      <button class="small" on.click={await Server.history.acknowledge([change.entry])}>
        "Acknowledge"
      </button>
    }
  </div>
}
