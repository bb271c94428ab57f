// The column of news: what to read out now, and what's being kept back.
import icons { Icon }
import ../rules/drill { Drill, Move }
import ../rules/outlook { KeptBack }
import ../rules/script { Inject }
import ../state/session
import ./open_clues { OpenClues }
import ./parts { CueCard }

pub view NewsDesk(drill: Drill) {
  <section class="offered" tabindex="-1" aria-live="polite">
    <h2 class="eyebrow">"Read out now"</h2>
    for inject in drill.offered() { <Offer inject={inject}/> }
  </section>
  <OpenClues drill={drill}/>
  <KeptBackList items={outlook.kept_back(drill)}/>
}

view Offer(inject: Inject) {
  <CueCard inject={inject}>
    <p class="hint">
      <strong class="title">{inject.title}</strong>
      if inject.is_urgent { <span class="badge danger">"Urgent"</span> }
      {inject.hint}
    </p>
    <footer class="row">
      <button
        class="primary"
        aria-label="I've read it out: {inject.title}"
        on.click={session.play_once(event, :read_out(inject.id))}
      >
        <Icon name={icons.check}/>"I've read it out"
      </button>
      <button
        class="ghost"
        aria-label="In a minute: {inject.title}"
        on.click={session.play_once(event, :postpone(inject.id))}
      >
        "In a minute"
      </button>
      <button
        class="ghost"
        aria-label="Drop: {inject.title}"
        on.click={session.play_once(event, :drop(inject.id))}
      >
        "Drop"
      </button>
    </footer>
  </CueCard>
}

view KeptBackList(items: [KeptBack]) {
  if items.is_empty() { return }
  <section>
    <h2 class="eyebrow">"Kept from the team"</h2>
    <ul class="panel kept-back">
      for item in items {
        <li>
          <Icon name={if item.is_withdrawn { icons.ban } else { icons.hourglass }}/>
          <div>
            <span class.withdrawn={item.is_withdrawn}>{item.title}</span>
            <small>{item.reason}</small>
          </div>
        </li>
      }
    </ul>
  </section>
}
