// The debrief screen, which shows the latest drill unless an earlier one is picked.
import locale
import ../state/session
import ./debrief_sheet { DebriefSheet }

pub view Debriefs() {
  var picked: Moment? = none
  live shown = session.ended.last_where(it => it.started_at == @picked) else session.ended.last()

  <main class="flow">
    if @shown is some(sitting) {
      if session.ended.size > 1 {
        <div class="row screen-only" role="group" aria-label="Past drills">
          for position, other in session.ended.reversed() key position {
            <button
              class="small ghost"
              aria-pressed={other.started_at == sitting.started_at}
              on.click={@picked = other.started_at}
            >
              {locale.date_time(other.started_at)}
            </button>
          }
        </div>
      }
      <DebriefSheet sitting={sitting}/>
    } else {
      <div class="empty">
        <h1>"No drill has ended yet"</h1>
        <p>"When one does, its timeline and the team's response times will be here."</p>
        <a class="button primary" href="/">"Go to the drill"</a>
      </div>
    }
  </main>
}
