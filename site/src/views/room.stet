// The screen for a projector. It shows only what the team has already heard.
import ../rules/drill { Drill }
import ../rules/seconds { clock_text }
import ../state/session
import ../state/workshop
import ./parts { CueCard }

pub view Room() {
  <main class="room dark">
    if session.drill is some(drill) {
      <Heard drill={drill}/>
    } else {
      <h1>{workshop.draft.title}</h1>
      <p class="briefing">{workshop.draft.briefing}</p>
    }
  </main>
}

view Heard(drill: Drill) {
  <header class="row">
    <h1>{drill.script.title}</h1>
    <span class="badge warning">
      if session.is_running { "This is a drill" } else { "Paused" }
    </span>
    <span class="clock end" role="timer">{clock_text(drill.now)}</span>
  </header>
  if drill.responses.readings.is_empty() { <p class="briefing">"All quiet, so far."</p> }
  <div class="heard">
    for reading in drill.responses.readings.reversed() {
      inject = drill.script.inject(reading.card.inject) else continue
      <div>
        <CueCard inject={inject}><time class="muted">{clock_text(reading.at)}</time></CueCard>
      </div>
    }
  </div>
}
