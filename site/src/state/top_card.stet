// Records the top card as read, for the R key. The key names no card, so it mustn't start a
// response time for one that nobody has heard.
import widgets/toasts
import ../rules/log { Card }
import ./session

// About the longest that it takes to read a card aloud.
const reading_time = 15s

// What has been on top of the offers in one drill, since the page was loaded.
type Memory {
  drill_start: Moment?,
  top: Card? = none,
  // When each card last lost its place on top before she had put it away. She may still be reading
  // any of the recent ones.
  displaced: Map<Card, MonotonicTime> = Map(),
  // Whether R has asked about the card that's on top now.
  has_asked: Bool = false,
}

fn Memory.should_ask(self, top: Card, now: MonotonicTime) -> Bool {
  not @has_asked and @displaced.any((card, at) => card != top and now - at < reading_time)
}

live on_top = session.drill?.top_card()
var memory = Memory { drill_start: none }

task remember_top_card {
  restart on @on_top, session.current_start

  if @memory.drill_start != session.current_start {
    @memory = Memory { drill_start: session.current_start }
  }

  @memory.has_asked = false
  before = replace(edit @memory.top, @on_top) else return
  if session.drill?.is_put_away(before) == false { @memory.displaced[before] = Clock.monotonic() }
}

pub fn record_as_read() {
  card = @on_top else return
  if @memory.should_ask(card, Clock.monotonic()) {
    @memory.has_asked = true
    toasts.show("The top card has just changed. If you've read the new one, press R again.")
  } else {
    session.play(:read_out(card.inject))
  }
}
