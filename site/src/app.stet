// The page's frame and its screens.
import calls { CallError }
import icons { Icon }
import router
import widgets/dialog
import widgets/toasts
import widgets/tooltips
import ./views/debriefs { Debriefs }
import ./views/room { Room }
import ./editor/script_editor { ScriptEditor }
import ./rules/run { Run }
import ./state/workshop
import ./state/session
import ./views/briefing { Briefing }
import ./views/console { DrillConsole }
import ./views/keys

// No control skips by a move of its own, so every skip stops at the end of the lull.
claim before session.play(move) { move is not :skip(_) }

// None of these can be undone.
claim before session.finish(_) { dialog.confirm returned true }
claim before session.forget(_) { dialog.confirm returned true }
claim before session.untick(_, _) { dialog.confirm returned true }

// Nothing goes round that question, and a move is otherwise taken back only by Undo.
claim never uses Run.untick except [session.untick]
claim never uses Run.undo except [session.undo]

task warn_of_damage {
  run while workshop.is_unreadable or session.is_unreadable

  lost = if workshop.is_unreadable { "script" } else { "drills" }
  toasts.show("The {lost} saved in this browser couldn't be read.", kind: :error, duration: 0s)
}

view Layout(children: view()) {
  live screen: Text = router.segments().first() else ""

  <div class="shell" on.keydown={keys.press(event)}>
    <header>
      <a class="brand" href="/"><Icon name={icons.siren}/>"Outage Drill"</a>
      <nav>
        <a href="/" aria-current={if @screen == "" { "page" }}>
          <Icon name={icons.timer}/>"Drill"
        </a>
        <a href="/script" aria-current={if @screen == "script" { "page" }}>
          <Icon name={icons.scroll_text}/>"Script"
        </a>
        <a href="/debrief" aria-current={if @screen == "debrief" { "page" }}>
          <Icon name={icons.chart_gantt}/>"Debrief"
        </a>
      </nav>
      <a
        class="button ghost"
        href="/room"
        target="_blank"
        data-tip="Opens a tab to put on a projector"
      >
        <Icon name={icons.presentation}/>"Room screen"
      </a>
    </header>
    children()
    <dialog.ConfirmDialog/>
    <toasts.ToastList on.pointerdown={keys.rest_focus()}/>
    <tooltips.Tooltips/>
  </div>
}

view DrillScreen() at "/" in Layout {
  <title>"Outage Drill Facilitator"</title>
  if session.drill is some(drill) {
    <DrillConsole drill={drill}/>
  } else {
    <Briefing script={workshop.draft} on.start={session.start(workshop.draft)}/>
  }
}

view ScriptScreen() at "/script" in Layout {
  <title>"Script · Outage Drill"</title>
  <ScriptEditor/>
}

view DebriefScreen() at "/debrief" in Layout {
  <title>"Debrief · Outage Drill"</title>
  <Debriefs/>
}

view RoomScreen() at "/room" {
  <title>"Room · Outage Drill"</title>
  <Room/>
}

view Lost(error: CallError) at else in Layout {
  <title>"Not found"</title>
  <main class="flow"><h1>{error.message}</h1><a href="/">"Back to the drill"</a></main>
}
