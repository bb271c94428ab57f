// The checklist of what the team has decided.
import widgets/dialog
import ../rules/drill { Drill, Taking }
import ../rules/script { Action, Purpose }
import ../rules/seconds { clock_text }
import ../rules/wording { numbered }
import ../state/session

action ask_to_untick(taking: Taking, title: Text) {
  skip if running

  started_at = session.current_start else return
  if await dialog.confirm(
    "Untick “{title}”, taken at {clock_text(taking.at)}?",
    detail: "Its time will be lost, and Undo can't bring that back.",
    accept: "Untick it",
    decline: "Keep it",
    is_destructive: true,
  ) {
    session.untick(started_at, taking)
  }
}

pub view ActionList(drill: Drill) {
  <section>
    <h2 class="eyebrow">"The team decides to"</h2>
    if drill.script.actions.is_empty() { <p class="muted">"This script has no actions."</p> }
    for purpose in Purpose.all if drill.script.actions.any(it => it.purpose == purpose) {
      <div class="panel" role="group" aria-label={purpose.label}>
        <h3>{purpose.label}</h3>
        for action in drill.script.actions if action.purpose == purpose {
          <ActionRow action={action} takings={drill.takings(action.id)}/>
        }
      </div>
    }
  </section>
}

view ActionRow(action: Action, takings: [Taking]) {
  boxes = max(1, takings.size)

  <div class="takings">
    <div>
      for number in 1..=boxes {
        <Tick action={action} number={number} taking={takings.get(number - 1)}/>
      }
    </div>
    if 0 < takings.size < action.times_at_most {
      <button
        class="small"
        aria-label="Again: {action.title}"
        on.click={session.tick_off(action.id, takings.size + 1)}
      >
        "Again"
      </button>
    }
  </div>
}

view Tick(action: Action, number: Int, taking: Taking?) {
  title = numbered(action.title, number)

  <label class="action" class.taken={taking is not none}>
    <input
      type="checkbox"
      aria-label={title}
      checked={taking is not none}
      on.change={
        if taking is some(it) {
          ask_to_untick(it, title)
        } else {
          session.tick_off(action.id, number)
        }
      }
    />
    <span>{title}</span>
    if taking is some(it) { <time>{clock_text(it.at)}</time> }
  </label>
}
