// How a change and its effect on a plan are shown, in a warning, a history or a form.
import ../../share/effects { Effect, Setback }
import ../../share/planner { Wait }
import ../../share/resort_time { full, near, span }
import ../../src/history { Change }
import ./clock
import ./outlook { title_of }

// An effect is as it was saved, and `wait` is the party's as it is now.
pub view EffectLines(effect: Effect, wait: Wait) {
  if effect.is_nothing() { return }
  <ul class="effects">
    for problem in effect.new_problems {
      <li><span class="badge danger">{title_of(problem)}</span></li>
    }
    for place, setback in effect.setbacks key place {
      <li><SetbackText setback={setback} wait={wait}/></li>
    }
    <Shift label="Last dive" before={effect.before?.last_dive} after={effect.after?.last_dive}/>
    <Shift label="Checkout" before={effect.before?.checkout} after={effect.after?.checkout}/>
  </ul>
}

view SetbackText(setback: Setback, wait: Wait) {
  match setback {
    :grounded_longer(until) => if until == wait.ends() and wait.is_running(clock.now) {
      <span class="badge danger">"Can't fly until {full(until)}"</span>
    } else {
      // The wait may be longer now, so this doesn't say that it's over.
      "Their wait was then due to end {full(until)}"
    }
    :no_other_seaplane => <span class="badge danger">"No other seaplane works now"</span>
    :left_inside_wait => <span class="badge danger">"Dived too late, and had already left"</span>
  }
}

view Shift(label: Str, before: Moment?, after: Moment?) {
  deadline = after else return

  if before == deadline { return }
  <li>
    "{label} by " <strong>{full(deadline)}</strong>
    if before is some(old_deadline) {
      is_earlier = deadline < old_deadline
      <span class.warning={is_earlier}>
        ", {span(deadline - old_deadline)} {if is_earlier { "earlier" } else { "later" }}"
      </span>
    }
  </li>
}

pub view ChangeText(change: Change, wait: Wait) {
  <p class="change">
    "{change.by} {change.what} " <small class="muted">{near(change.at, clock.now)}</small>
  </p>
  <EffectLines effect={change.effect} wait={wait}/>
}

pub view History(changes: List<Change>, wait: Wait) {
  <section class="card stack">
    <h2>"History"</h2>
    <ul class="list history">
      for change in changes {
        <li>
          <div>
            <ChangeText change={change} wait={wait}/>
            for acknowledgment in change.acknowledgments key acknowledgment.team {
              <small class="acknowledgment">
                "{acknowledgment.team.title}: "
                if acknowledgment.by is some(name) {
                  "acknowledged by {name}"
                } else {
                  "not acknowledged"
                }
              </small>
            }
          </div>
        </li>
      }
    </ul>
  </section>
}
