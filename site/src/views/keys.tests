import random
import test_tabs { BrowserTab, css, open_tab, wait }
import ../facilitator { click_at, debrief_rows, end_drill, on_offer, start_drill, wait_until }

with test_tabs

test "R doesn't record the next card if the one that she's reading is withdrawn" {
  tab = start_drill()
  tab.click("Restart the checkout servers")
  tab.click("Check recent deploys")
  wait(40s)
  expect on_offer(tab) == ["The pager goes off", "This morning's release"]
  wait(8s)  // She reads the pager aloud, and at 0:45 the restart makes it untrue.
  tab.press("r")
  expect on_offer(tab) == ["This morning's release"] and tab.count(css(".stopwatch")) == 0
}

// At 0:25 "Mine" is the top card. At 0:30 a consequence makes fact 1 trouble.
fn start_reading(others: Str, mine: Str) -> BrowserTab {
  tab = open_tab("/")
  tab.store(
    :unsent,
    "script",
    `{"title":"T","facts":[{"id":1,"name":"F","fine":"up","trouble":"down"}],`
      + `"actions":[{"id":2,"title":"Break it","sets":[{"fact":1,"is_trouble":true}]}],`
      + `"consequences":[{"id":3,"title":"C","timing":{"delay":30},`
      + `"sets":[{"fact":1,"is_trouble":true}]}],`
      + `"injects":[{"id":4,"title":"Mine","timing":{"delay":10},`
      + mine
      + `},`
      + `{"id":5,"title":"Other","is_urgent":true,`
      + others
      + `}]}`,
  )
  tab.click("Start the drill")
  wait(25s)
  expect on_offer(tab)[0] == "Mine"
  tab
}

const always = `"needs":[]`
const until_trouble = `"needs":[{"fact":1,"is_trouble":false}]`
const below = `"timing":{"delay":20}`
const afterward = `"timing":{"delay":33}`
const waiting_above = `"waits":true,"needs":[{"fact":1,"is_trouble":true}]`

fn heard(tab: BrowserTab) -> List<Text> { tab.texts(css(".strand-news span")) }

test "whatever happens while she reads a card, R records it if it's still on top, and no other" {
  tab = start_reading(each(below, afterward, waiting_above), each(always, until_trouble))
  if each<Str?>(none, "Break it", "Hold the news") is some(control) { tab.click(control) }
  wait(10s)
  is_on_top = on_offer(tab).first() == "Mine"
  tab.press("r")
  expect heard(tab) == if is_on_top { ["Mine"] } else { [] }
}

test "R records a card that took another's place at a second press, or after 15 seconds" {
  tab = start_reading(below, until_trouble)
  if each(true, false) {
    wait(19s)
    tab.press("r")
    expect heard(tab).is_empty() and tab.has_text(css(".toast"), "press R again")
  } else {
    wait(21s)
  }

  tab.press("r")
  expect heard(tab) == ["Other"]
}

test "R records the next card at once when she has dealt with the one above" {
  tab = start_reading(below, always)
  tab.click("{each("I've read it out", "In a minute", "Drop")}: Mine")
  tab.press("r")
  expect heard(tab)[0] == "Other"
}

test "R doesn't record the next card if a repeat of one that she has read is withdrawn" {
  tab = start_reading(afterward, until_trouble + `,"times_at_most":2,"comes_back_after":1`)
  tab.press("r")
  wait(1s)
  expect on_offer(tab) == ["Mine (2)"]
  wait(9s)
  tab.press("r")
  expect on_offer(tab) == ["Other"] and heard(tab) == ["Mine"]
}

test "R records a repeat at the first press" {
  tab = start_reading(afterward, `"times_at_most":2,"comes_back_after":1`)
  tab.press("r")
  wait(1s)
  tab.press("r")
  expect heard(tab) == ["Mine (2)", "Mine"]
}

test "the keys work after a click on a link that leaves the drill on show" {
  tab = start_drill()

  // A click would open a tab that isn't on the test's clock. It leaves the focus in the same place.
  if each(true, false) { tab.focus("Room screen") } else { tab.click("Drill") }
  wait_until(tab, "0:10")
  tab.press("r")
  click_at(tab, "0:39", "Declare an incident")
  expect debrief_rows(tab, "The pager")
    == ["The pager goes off | 0:00 | 0:10 | 0:29 | Declare an incident"]
}

test "the keys do nothing to the drill in a field, in a dialog or on another screen" {
  tab = start_drill()
  tab.type("Note for the debrief", "sharp")
  tab.click("End drill")
  for key in ["r", "p"] { tab.press(key) }
  tab.click("Cancel")
  tab.click("Script")
  for key in ["r", "p"] { tab.press(key) }
  tab.click("Drill")
  expect on_offer(tab) == ["The pager goes off"] and tab.is_visible("Running")
  expect not tab.is_checked("Hold the news") and tab.value("Note for the debrief") == "sharp"
}

fn expect_p_to_work(tab: BrowserTab) {
  for _ in 0..2 {
    was_running = tab.is_visible("Running")
    tab.press("p")
    expect tab.is_visible("Running") != was_running
  }
}

// It has a card, an open clue and a toast on show.
fn busy_console() -> BrowserTab {
  tab = start_drill()
  tab.click("I've read it out: The pager goes off")
  tab.click("Now: First complaint")
  tab.click("Call Paylane")
  tab.click("Undo")
  tab
}

test "the keys work wherever the focus is on the drill's screen, except in a text field" {
  set_time_limit(2m)
  tab = busy_console()
  tab.focus("Outage Drill")
  for _ in 0..tab.count(css("a, button, input, summary")) {
    if not tab.is_focused("Note for the debrief") { expect_p_to_work(tab) }
    tab.press("tab")
  }
}

test "the keys work after a click on what then goes, is disabled or takes no focus" {
  set_time_limit(2m)
  tab = busy_console()
  tab.type("Note for the debrief", "Noted")
  clicks: List<Text> = each(
    ["Add note"],
    ["Dismiss"],
    ["Drop: First complaint", "Skip ahead"],
    ["Undo", "Undo"],
    ["Answered: The pager goes off"],
    ["End drill", "Cancel"],
    ["Script", "Drill"],
    [css(".clock")],
  )
  for target in clicks { tab.click(target) }
  expect_p_to_work(tab)
}

test "no key changes the drill from another screen, or from behind a dialog" {
  tab = busy_console()
  saved = tab.stored(:unsent, "runs")
  match each("Script", "Debrief", "/room", "/nowhere", "End drill") {
    "End drill" => {
      tab.click("End drill")
      if each(true, false) { tab.click(css("dialog h2")) }
    }
    place if place.starts_with("/") => tab.visit(place)
    link => tab.click(link)
  }

  for command in commands { tab.press(command.keys.replace("mod", "ctrl")) }
  expect tab.stored(:unsent, "runs") == saved
}

// She's reading the sale aloud when, at 2:37, two cards appear above it. She drops the first.
fn displace_the_sale() -> BrowserTab {
  tab = start_drill()
  tab.click("I've read it out: The pager goes off")
  tab.click("Hold the news")
  click_at(tab, "2:35", "Now: The sale is coming")
  click_at(tab, "2:37", "Hold the news")
  click_at(tab, "2:39", "Drop: First complaint")
  tab
}

test "R asks about a displaced card even after another has been dropped" {
  tab = displace_the_sale()
  wait_until(tab, "2:41")
  tab.press("r")
  expect on_offer(tab) == ["A confident guess", "The sale is coming"]
  expect tab.has_text(css(".toast"), "press R again")
  tab.press("r")
  expect on_offer(tab) == ["The sale is coming"] and heard(tab)[0] == "A confident guess"
}

test "R doesn't ask once 15 seconds have passed, or the displaced card is back on top" {
  tab = displace_the_sale()
  (time, recorded) = each(("2:55", "A confident guess"), ("2:41", "The sale is coming"))
  if time == "2:41" { click_at(tab, "2:40", "Drop: A confident guess") }
  wait_until(tab, time)
  tab.press("r")
  expect heard(tab)[0] == recorded and tab.count(css(".toast")) == 0
}

test "R doesn't ask about a card from the drill before" {
  tab = displace_the_sale()
  end_drill(tab)
  tab.click("Drill")
  tab.click("Start the drill")
  tab.press("r")
  expect heard(tab) == ["The pager goes off"]
}

// What she has seen at the top of the pile, going by the screen alone.
data Onlooker {
  now: Int = 0,
  top: Text? = none,
  // Each card that lost that place before she had dealt with it, and when.
  losses: List<(Text, Int)> = [],
  // Whether R has asked about the card that's there now.
  was_asked: Bool = false,
}

fn Onlooker.look(edit self, tab: BrowserTab, dealt_with: Text? = none) {
  top: Text? = on_offer(tab).first()
  if top == @top { return }
  if @top is some(before) and before != dealt_with { @losses.push((before, @now)) }
  @top = top
  @was_asked = false
}

fn Onlooker.press_r(edit self, tab: BrowserTab) {
  top = copy (@top else return)
  ages = @losses.filter(it => it.0 != top).map(it => @now - it.1)

  // Whole seconds can't tell which side of the limit this is on.
  if ages.min() == 15 { return }

  should_ask = ages.any(it => it < 15) and not @was_asked
  tab.press("r")
  expect on_offer(tab).has(top) == should_ask
  @was_asked = should_ask
  @look(tab, dealt_with: top)
}

// Cards come due, come back, are held, wait and are withdrawn, all within a minute.
const restless = `{"title":"T","facts":[{"id":1,"name":"F","fine":"up","trouble":"down"}],`
  + `"actions":[{"id":2,"title":"Flip","sets":[{"fact":1,"is_trouble":true}],"times_at_most":9}],`
  + `"consequences":[{"id":3,"title":"Flop","times_at_most":9,`
  + `"timing":{"cue":{"action":2},"delay":6},"sets":[{"fact":1,"is_trouble":false}]}],`
  + `"injects":[{"id":4,"title":"A","waits":true,"needs":[{"fact":1,"is_trouble":true}]},`
  + `{"id":5,"title":"B","times_at_most":9,"comes_back_after":3},`
  + `{"id":6,"title":"C","needs":[{"fact":1,"is_trouble":false}]},`
  + `{"id":7,"title":"D","waits":true,"needs":[{"fact":1,"is_trouble":false}]},`
  + `{"id":8,"title":"E","is_urgent":true,"times_at_most":9,"comes_back_after":5},`
  + `{"id":9,"title":"F","timing":{"delay":12}},{"id":10,"title":"G","timing":{"delay":40}}]}`

test "whatever she does, R asks just if another card has lately been displaced" {
  set_time_limit(2m)
  var rng = random.new(each(0..30)), onlooker = Onlooker {}
  tab = open_tab("/")
  tab.store(:unsent, "script", restless)
  tab.click("Start the drill")
  wait(100ms)
  onlooker.look(tab)

  for _ in 0..25 {
    for _ in 0..if rng.below(8) == 0 { 9 } else { 1 } {
      wait(1s)
      onlooker.now += 1
      onlooker.look(tab)
    }

    offers = on_offer(tab)
    match rng.below(10) {
      0..=3 => onlooker.press_r(tab)
      4..=5 if not offers.is_empty() => {
        card = offers[rng.below(min(2, offers.size))]
        tab.click("{["I've read it out", "In a minute", "Drop"][rng.below(3)]}: {card}")
        onlooker.look(tab, dealt_with: card)
      }
      6..=7 => tab.click("Hold the news")
      8 => tab.click(if tab.is_checked("Flip") { "Again: Flip" } else { "Flip" })
      else => if tab.texts(css(".kept-back li:has(button) span")).last() is some(held) {
        tab.click("Now: {held}")
      }
    }

    onlooker.look(tab)
  }
}
