// The page's frame and its screens.
import calls { CallError }
import icons { Icon }
import widgets/toasts
import widgets/tooltips
import ./sample/friday
import ./state/session
import ./views/briefing { Briefing }
import ./views/console { DrillConsole }

view Layout(children: view()) {
  <div class="shell">
    <header>
      <a class="brand" href="/"><Icon name={icons.siren}/>"Outage Drill"</a>
    </header>
    children()
    <toasts.ToastList/>
    <tooltips.Tooltips/>
  </div>
}

view DrillScreen() at "/" in Layout {
  <title>"Outage Drill Facilitator"</title>
  if session.drill is some(drill) {
    <DrillConsole drill={drill}/>
  } else {
    <Briefing script={friday.sample} on.start={session.start(friday.sample)}/>
  }
}

view Lost(error: CallError) at else in Layout {
  <title>"Not found"</title>
  <main class="flow"><h1>{error.message}</h1><a href="/">"Back to the drill"</a></main>
}
