// How a change and its effect on a plan are shown, in a warning, a history or a form.
import ../../share/effects { Effect, Setback }
import ../../share/resort_time { full, near, span }
import ../../src/history { Change }
import ./clock
import ./outlook { title_of }

pub view EffectLines(effect: Effect) {
  if effect.is_nothing() { return }
  <ul class="effects">
    for problem in effect.new_problems {
      <li><span class="badge danger">{title_of(problem)}</span></li>
    }
    for place, setback in effect.setbacks key place {
      <li><span class="badge danger">{setback_text(setback, clock.now)}</span></li>
    }
    <Shift label="Last dive" before={effect.before?.last_dive} after={effect.after?.last_dive}/>
    <Shift label="Checkout" before={effect.before?.checkout} after={effect.after?.checkout}/>
  </ul>
}

fn setback_text(setback: Setback, now: Moment) -> Text {
  match setback {
    // A later dive may have made the wait longer still, so this doesn't say that it's over.
    :grounded_longer(until) if until <= now => "Couldn't fly until {full(until)}"
    :grounded_longer(until) => "Can't fly until {full(until)}"
    :no_other_seaplane => "No other seaplane works now"
    :left_inside_wait => "Dived too late, and had already left"
  }
}

view Shift(label: Str, before: Moment?, after: Moment?) {
  deadline = after else return

  if before == deadline { return }
  <li>
    "{label} by " <strong>{full(deadline)}</strong>
    if before is some(old_deadline) {
      is_earlier = deadline < old_deadline
      <span class.warning={is_earlier}>
        ", {span(deadline - old_deadline)} {if is_earlier { "earlier" } else { "later" }}"
      </span>
    }
  </li>
}

pub view ChangeText(change: Change) {
  <p class="change">
    "{change.by} {change.what} " <small class="muted">{near(change.at, clock.now)}</small>
  </p>
  <EffectLines effect={change.effect}/>
}

pub view History(changes: List<Change>) {
  <section class="card stack">
    <h2>"History"</h2>
    <ul class="list history">
      for change in changes {
        <li>
          <div>
            <ChangeText change={change}/>
            for acknowledgment in change.acknowledgments key acknowledgment.team {
              <small class="acknowledgment">
                "{acknowledgment.team.title}: "
                if acknowledgment.by is some(name) {
                  "acknowledged by {name}"
                } else {
                  "not acknowledged"
                }
              </small>
            }
          </div>
        </li>
      }
    </ul>
  </section>
}
