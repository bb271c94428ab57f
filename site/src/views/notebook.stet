// A field for the facilitator's notes, above the latest lines of the story.
import ../rules/drill { Drill }
import ../rules/story
import ../state/jotting
import ../state/session
import ./story_list { StoryList }

const most_lines = 6

pub view Notebook(drill: Drill) {
  live newest_first = story.tell(drill).reversed()

  <section class="notebook">
    <h2 class="eyebrow">"Just now"</h2>
    <form on.submit={session.add_note()}>
      <div class="input">
        <input
          id="note"
          aria-label="Note for the debrief"
          placeholder="Jot a note for the debrief"
          autocomplete="off"
          value={jotting.text}
          on.input={jotting.set(value)}
        />
        <button class="small ghost" disabled={jotting.text.is_blank()}>"Add note"</button>
      </div>
    </form>
    <StoryList lines={@newest_first[..min(most_lines, @newest_first.size)]}/>
  </section>
}
