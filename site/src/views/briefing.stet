// The screen before a drill begins.
import icons { Icon }
import ../rules/script { Script }
import ./timeline { Forecast }

pub view Briefing(script: Script, on.start) {
  <main class="briefing">
    <div class="pitch">
      <p class="eyebrow">"A tabletop drill for a checkout team"</p>
      <h1>{script.title}</h1>
      <ol>
        <li>
          <strong>"Read the news. "</strong>
          "Each inject is offered when it's due, and only while it's true."
        </li>
        <li>
          <strong>"Tick off what the team does. "</strong>
          "That changes the facts, and so what comes next."
        </li>
        <li>
          <strong>"Debrief. "</strong>
          "See what happened when, and how long each clue took to answer."
        </li>
      </ol>
      <div class="row">
        <button class="primary" on.click={on.start()}>
          <Icon name={icons.play}/>"Start the drill"
        </button>
        <a class="button ghost" href="/script">"Make it your own"</a>
      </div>
    </div>
    if not script.briefing.is_blank() {
      <article class="cue-card">
        <header>
          <Icon name={icons.megaphone}/><strong>"Read this to the table first"</strong>
        </header>
        <blockquote>{script.briefing}</blockquote>
      </article>
    }
    <section class="stack forecast">
      <h2 class="eyebrow">"For your eyes only: what happens if the team does nothing"</h2>
      <Forecast script={script}/>
    </section>
  </main>
}
