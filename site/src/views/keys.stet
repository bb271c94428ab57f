// Keys for a facilitator who'd rather keep her eyes on the table.
import widgets/shortcuts { Command }
import ../state/session

type Shortcut = read_out | skip | pause | hold | note | undo

const commands: List<Command<Shortcut>> = [
  Command { id: :read_out, label: "I've read the top card", keys: "r" },
  Command { id: :skip, label: "Skip ahead", keys: "s" },
  Command { id: :pause, label: "Pause or resume", keys: "p" },
  Command { id: :hold, label: "Hold or release the news", keys: "h" },
  Command { id: :note, label: "Jot a note", keys: "n" },
  Command { id: :undo, label: "Undo", keys: "mod+z" },
]

var listener = shortcuts.Listener()

pub fn press(key: KeyEvent) {
  // A key that's held down would otherwise go through the whole pile of cards.
  if key.repeat { return }

  shortcut = @listener.press(key, commands) else return
  match shortcut {
    :read_out => if session.drill?.offered().first()?.id is some(id) { session.play(:read_out(id)) }
    :skip => session.skip()
    :pause => session.set_running(not session.is_running)
    :hold => session.play(:hold_news(session.drill?.is_holding == false))
    :note => Window.focus("note")
    :undo => session.undo()
  }
}

pub view KeyList() {
  <details class="wide-only">
    <summary>"Keyboard shortcuts"</summary>
    <shortcuts.Sheet commands={commands}/>
  </details>
}
