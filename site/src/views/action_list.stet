// The checklist of what the team has decided.
import ../rules/drill { Drill }
import ../rules/script { Action, Purpose }
import ../rules/seconds { clock_text }
import ../state/session

pub view ActionList(drill: Drill) {
  <section>
    <h2 class="eyebrow">"The team decides to"</h2>
    if drill.script.actions.is_empty() { <p class="muted">"This script has no actions."</p> }
    for purpose in Purpose.all if drill.script.actions.any(it => it.purpose == purpose) {
      <div class="panel" role="group" aria-label={purpose.label}>
        <h3>{purpose.label}</h3>
        for action in drill.script.actions if action.purpose == purpose {
          <ActionRow action={action} taken_at={drill.time_of(:acted(action.id))}/>
        }
      </div>
    }
  </section>
}

view ActionRow(action: Action, taken_at: Int?) {
  <label class="action" class.taken={taken_at is not none}>
    <input
      type="checkbox"
      aria-label={action.title}
      checked={taken_at is not none}
      on.change={if checked { session.play(:act(action.id)) } else { session.untick(action.id) }}
    />
    <span>{action.title}</span>
    if taken_at is some(at) { <time>{clock_text(at)}</time> }
  </label>
}
