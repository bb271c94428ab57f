// What only the facilitator knows: the facts, and what's counting down.
import ../rules/drill { Drill }
import ../rules/outlook
import ../rules/seconds { clock_text }
import ./now_button { NowButton }

const most_upcoming = 6

pub view FactList(drill: Drill) {
  <section>
    <h2 class="eyebrow">"The facts now"</h2>
    <ul class="panel facts">
      if drill.script.facts.is_empty() { <li class="muted">"This script has no facts."</li> }
      for fact in drill.script.facts {
        is_trouble = drill.facts.in_trouble.has(fact.id)
        <li>
          "{fact.name} "
          <span class="state end" class.trouble={is_trouble}>{fact.words(is_trouble)}</span>
        </li>
      }
    </ul>
  </section>
}

pub view UpcomingList(drill: Drill) {
  var shows_all = false
  live upcoming = outlook.upcoming(drill)

  <section>
    <h2 class="eyebrow">"Counting down"</h2>
    <ul class="panel upcoming">
      if @upcoming.is_empty() { <li class="muted">"Nothing is scheduled."</li> }
      for position, item in @upcoming if @shows_all or position < most_upcoming {
        <li class.muted={not item.is_true_now}>
          <time>{clock_text(item.due_in)}</time>
          <div><span>{item.title}</span><small>{item.detail}</small></div>
          <NowButton inject={item.id} title={item.title} state={item.now_state}/>
        </li>
      }
      if @upcoming.size > most_upcoming {
        <li>
          <button class="link" aria-expanded={@shows_all} on.click={@shows_all = not @shows_all}>
            if @shows_all { "Show fewer" } else { "and {@upcoming.size - most_upcoming} more" }
          </button>
        </li>
      }
    </ul>
  </section>
}
