// Keys for a facilitator who'd rather keep her eyes on the table.
import widgets/shortcuts { Command }
import widgets/toasts
import ../rules/log { Card }
import ../state/session

type Shortcut = read_out | skip | pause | hold | note | undo

const commands: List<Command<Shortcut>> = [
  Command { id: :read_out, label: "I've read the top card", keys: "r" },
  Command { id: :skip, label: "Skip ahead", keys: "s" },
  Command { id: :pause, label: "Pause or resume", keys: "p" },
  Command { id: :hold, label: "Hold or release the news", keys: "h" },
  Command { id: :note, label: "Jot a note", keys: "n" },
  Command { id: :undo, label: "Undo", keys: "mod+z" },
]

// About the longest that it takes to read a card aloud.
const reading_time = 15s

var listener = shortcuts.Listener()

live top_card = session.drill?.top_card()
var last_top_card: Card? = none

// When each card last lost its place on top before she had dealt with it. She may still be reading
// any of the recent ones.
var displaced = Map<Card, MonotonicTime>()

// Whether R has asked about the card that's on top now.
var has_asked = false

task watch_top_card {
  restart on @top_card

  @has_asked = false
  before = replace(edit @last_top_card, @top_card) else return
  if session.drill?.is_put_away(before) == false { @displaced[before] = Clock.monotonic() }
}

task forget_last_drill {
  restart on session.current_start

  @displaced.clear()
}

// The key names no card, so it mustn't start a response time for one that nobody has heard.
fn read_top_card() {
  top = @top_card else return
  now = Clock.monotonic()
  if not @has_asked and @displaced.any((card, at) => card != top and now - at < reading_time) {
    @has_asked = true
    toasts.show("The top card has just changed. If you've read the new one, press R again.")
  } else {
    session.play(:read_out(top.inject))
  }
}

pub fn press(key: KeyEvent) {
  // A key that's held down would otherwise go through the whole pile of cards.
  if key.repeat { return }

  shortcut = @listener.press(key, commands) else return
  match shortcut {
    :read_out => read_top_card()
    :skip => session.skip()
    :pause => session.set_running(not session.is_running)
    :hold => session.play(:hold_news(session.drill?.is_holding == false))
    :note => Window.focus("note")
    :undo => session.undo()
  }
}

pub view KeyList() {
  <details class="wide-only">
    <summary>"Keyboard shortcuts"</summary>
    <shortcuts.Sheet commands={commands}/>
  </details>
}
