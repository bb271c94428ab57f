// Keys for a facilitator who'd rather keep her eyes on the table.
import router
import widgets/shortcuts { Command }
import ../state/session
import ../state/top_card

type Shortcut = read_out | skip | pause | hold | note | undo

const commands: List<Command<Shortcut>> = [
  Command { id: :read_out, label: "I've read the top card", keys: "r" },
  Command { id: :skip, label: "Skip ahead", keys: "s" },
  Command { id: :pause, label: "Pause or resume", keys: "p" },
  Command { id: :hold, label: "Hold or release the news", keys: "h" },
  Command { id: :note, label: "Jot a note", keys: "n" },
  Command { id: :undo, label: "Undo", keys: "mod+z" },
]

var listener = shortcuts.Listener()

// The id of the element that takes the focus when no control should have it, so that the keys work.
pub const resting_place_id = "keys-resting-place"

// A toast hands the focus back to where it was. If that's the note's field, it would take the keys.
pub fn rest_focus() { Window.focus(resting_place_id) }

// The keys work on a drill's screen. The page's frame sends them here, since a click in its header
// takes the focus out of the console. None comes from a dialog, and the listener leaves a text
// field its own.
pub fn press(key: KeyEvent) {
  is_drill_on_show = router.segments().is_empty() and session.drill is not none
  if not is_drill_on_show { return }

  // A key that's held down would otherwise go through the whole pile of cards.
  if key.repeat { return }

  shortcut = @listener.press(key, commands) else return
  match shortcut {
    :read_out => top_card.record_as_read()
    :skip => session.skip()
    :pause => session.set_running(not session.is_running)
    :hold => session.play(:hold_news(session.drill?.is_holding == false))
    :note => Window.focus("note")
    :undo => session.undo()
  }
}

pub view KeyList() {
  <details class="wide-only">
    <summary>"Keyboard shortcuts"</summary>
    <shortcuts.Sheet commands={commands}/>
  </details>
}
