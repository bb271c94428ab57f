// The clues that the team has heard and not yet answered, each with its stopwatch.
import locale
import ../rules/drill { Drill, marking_answered, setting_aside }
import ../rules/responses { Reading }
import ../rules/seconds { clock_text }
import ../rules/wording { card_title, title_of }
import ../state/session
import ./parts { ChannelIcon }

pub view OpenClues(drill: Drill) {
  live awaited = drill.responses.awaited()

  if @awaited.is_empty() { return }
  <section>
    <h2 class="eyebrow">"Waiting on the team"</h2>
    for reading in @awaited.reversed() { <OpenClue drill={drill} reading={reading}/> }
  </section>
}

view OpenClue(drill: Drill, reading: Reading) {
  inject = drill.script.inject(reading.card.inject) else return
  title = card_title(drill.script, reading.card)
  answers = reading.answers.map(it => "“{title_of(drill.script, it)}”")

  <article class="panel open-clue channel-{inject.channel.name}">
    <header class="row">
      <ChannelIcon channel={inject.channel}/>
      <strong>{title}</strong>
      <span class="muted end">"Read at {clock_text(reading.at)}"</span>
      <time class="stopwatch">{clock_text(drill.now - reading.at)}</time>
    </header>
    <p>{inject.words}</p>
    <footer class="row">
      <small>"Stops at {locale.list(answers, :disjunction)}"</small>
      <button
        class="small"
        aria-label="Answered: {title}"
        on.click={session.play(marking_answered(reading))}
      >
        "Answered"
      </button>
      <button
        class="small ghost"
        aria-label="Set aside: {title}"
        on.click={session.play(setting_aside(reading))}
      >
        "Set aside"
      </button>
    </footer>
  </article>
}
