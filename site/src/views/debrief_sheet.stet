// What the team talks over once a drill has ended.
import locale
import ../rules/debrief
import ../rules/drill { Drill }
import ../rules/run { Run }
import ../rules/seconds { clock_text, clock_text_or_dash }
import ../rules/story
import ../rules/wording { card_title }
import ./clue_table { ClueTable }
import ./debrief_tools { DebriefTools }
import ./parts { DamageWarning }
import ./story_list { StoryList }
import ./timeline { Timeline }

pub view DebriefSheet(sitting: Run) {
  var shows_backstage = true
  live drill = sitting.final_drill()

  <header>
    <hgroup>
      <h1>{sitting.script.title}</h1>
      <p>"Debrief of the drill on {locale.date_time(sitting.started_at)}"</p>
    </hgroup>
    <DebriefTools sitting={sitting}/>
  </header>
  if not sitting.is_intact() { <DamageWarning/> }
  <Figures drill={@drill}/>
  <section><h2>"Timeline"</h2><Timeline drill={@drill}/></section>
  <section>
    <hgroup>
      <h2>"Clue by clue"</h2><p>"A response is timed from when its clue was read out."</p>
    </hgroup>
    <ClueTable drill={@drill}/>
  </section>
  <section>
    <header>
      <h2>"Minute by minute"</h2>
      <label class="screen-only">
        <input type="checkbox" role="switch" checked={edit @shows_backstage}/>"Show backstage"
      </label>
    </header>
    <StoryList
      lines={story.tell(@drill).filter(it => @shows_backstage or it.strand != :backstage)}
    />
  </section>
}

view Figures(drill: Drill) {
  summary = debrief.summary(drill)

  <dl class="stats">
    <div>
      <dt>"Length"</dt>
      <dd>{clock_text(drill.now)}</dd>
      <dd>"with {clock_text(debrief.skips(drill).sum(it => it.to - it.from))} skipped"</dd>
    </div>
    <div>
      <dt>"Clues answered"</dt>
      <dd>"{summary.answered} of {summary.asked}"</dd>
      <dd>"that called for an answer"</dd>
    </div>
    <div>
      <dt>"Median response"</dt>
      <dd>{clock_text_or_dash(summary.median)}</dd>
      <dd>"of those answered"</dd>
    </div>
    <div>
      <dt>"Slowest response"</dt>
      <dd>{clock_text_or_dash(summary.slowest?.response_time())}</dd>
      if summary.slowest is some(slowest) { <dd>{card_title(drill.script, slowest.card)}</dd> }
    </div>
    <div>
      <dt>"Never heard"</dt>
      <dd>"{summary.never_heard}"</dd>
      <dd>"came due, but went unread"</dd>
    </div>
  </dl>
}
