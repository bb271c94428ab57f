// The clock, and the controls that pace the drill.
import icons { Icon }
import router
import widgets/dialog
import ../rules/drill { Drill }
import ../rules/seconds { clock_text }
import ../rules/wording { move_text }
import ../state/jotting
import ../state/session

action end_drill() {
  skip if running

  started_at = session.current_start else return
  var detail = "It can't be resumed afterward."
  if not jotting.text.is_blank() { detail += " The note that you're writing will be added." }
  if await dialog.confirm("End the drill?", detail: detail, accept: "End and debrief") {
    session.finish(started_at)
    router.push("/debrief")
  }
}

pub view ControlBar(drill: Drill) {
  <header class="control-bar dark">
    <div class="time" class.paused={not session.is_running}>
      <span class="clock" role="timer">{clock_text(drill.now)}</span>
      <span class="lamp">
        if session.is_running { "Running" } else { "Paused" }
      </span>
    </div>
    <div class="row">
      <button on.click={session.set_running(not session.is_running)}>
        if session.is_running {
          <Icon name={icons.pause}/>"Pause"
        } else {
          <Icon name={icons.play}/>"Resume"
        }
      </button>
      <button disabled={session.end_of_lull is none} on.click={session.skip()}>
        <Icon name={icons.fast_forward}/>"Skip ahead"
      </button>
      <button
        class="ghost"
        disabled={session.last_move is none}
        data-tip={session.last_move.map(it => "Undo {move_text(drill, it)}")}
        on.click={session.undo()}
      >
        <Icon name={icons.undo_2}/>"Undo"
      </button>
    </div>
    <TeamLoad drill={drill}/>
    <button class="end" on.click={end_drill()}><Icon name={icons.flag}/>"End drill"</button>
  </header>
}

view TeamLoad(drill: Drill) {
  open = drill.responses.awaited().size

  <div class="load" class.swamped={drill.is_swamped()}>
    <div class="pips" aria-hidden="true">
      for pip in 0..max(open, drill.script.capacity) { <i class.lit={pip < open}></i> }
    </div>
    <span role="status">
      if drill.is_swamped() { "Swamped" } else { "Coping" }
      ", {open.with_noun("clue", "clues")} open"
    </span>
  </div>
  <label>
    <input
      type="checkbox"
      role="switch"
      checked={drill.is_holding}
      on.change={session.play(:hold_news(checked))}
    />
    "Hold the news"
  </label>
}
