// The column of news: what to read out now, and what's being kept back.
import icons { Icon }
import ../rules/drill { Drill }
import ../rules/outlook { KeptBack }
import ../rules/script { Inject }
import ../rules/seconds { clock_text }
import ../rules/wording { card_title }
import ../state/auto_skip
import ../state/session
import ./now_button { NowButton }
import ./open_clues { OpenClues }
import ./parts { CueCard }

pub view NewsDesk(drill: Drill) {
  <section>
    <h2 class="eyebrow">"Read out now"</h2>
    <div class="offered" tabindex="-1" aria-live="polite">
      for inject in drill.offered() key drill.card(inject.id) {
        <Offer inject={inject} title={card_title(drill.script, drill.card(inject.id))}/>
      }
    </div>
    if drill.offered().is_empty() { <Lull drill={drill}/> }
  </section>
  <KeptBackList items={outlook.kept_back(drill)}/>
  <OpenClues drill={drill}/>
}

view Offer(inject: Inject, title: Str) {
  <CueCard inject={inject}>
    <p class="hint">
      <strong class="title">{title}</strong>
      if inject.is_urgent { <span class="badge danger">"Urgent"</span> }
      {inject.hint}
    </p>
    <footer class="row">
      <button
        class="primary"
        aria-label="I've read it out: {title}"
        on.click={session.play(:read_out(inject.id))}
      >
        <Icon name={icons.check}/>"I've read it out"
      </button>
      <button
        class="ghost"
        aria-label="In a minute: {title}"
        on.click={session.play(:postpone(inject.id))}
      >
        "In a minute"
      </button>
      <button class="ghost" aria-label="Drop: {title}" on.click={session.play(:drop(inject.id))}>
        "Drop"
      </button>
    </footer>
  </CueCard>
}

view Lull(drill: Drill) {
  <div class="lull">
    <p>
      if drill.is_swamped() { "Let the team catch up." } else { "Nothing to read just now." }
    </p>
    if session.end_of_lull is some(end) {
      <span class="muted">"The next thing happens in {clock_text(end - drill.now)}."</span>
      <div class="row">
        <button class.primary={drill.is_team_idle()} on.click={session.skip()}>
          <Icon name={icons.fast_forward}/>"Skip to {clock_text(end)}"
        </button>
        <label>
          <input
            type="checkbox"
            role="switch"
            data-tip="After {auto_skip.patience} quiet seconds with no clue open"
            checked={auto_skip.is_on}
            on.change={auto_skip.set_on(checked)}
          />
          "Skip lulls for me"
        </label>
        if auto_skip.seconds_left is some(seconds) and seconds < end - drill.now {
          <span class="badge primary">"in {seconds} s"</span>
        }
      </div>
    } else {
      <span class="muted">"Nothing more will happen until you or the team act."</span>
    }
  </div>
}

view KeptBackList(items: [KeptBack]) {
  if items.is_empty() { return }
  <section>
    <h2 class="eyebrow">"Kept from the team"</h2>
    <ul class="panel kept-back">
      for item in items {
        <li>
          <Icon name={if item.is_withdrawn { icons.ban } else { icons.hourglass }}/>
          <div>
            <span class.withdrawn={item.is_withdrawn}>{item.title}</span>
            <small>{item.reason}</small>
          </div>
          <NowButton inject={item.card.inject} title={item.title} state={item.now_state}/>
        </li>
      }
    </ul>
  </section>
}
