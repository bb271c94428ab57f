// Which card the R key records, and when it asks first.
import random
import test_tabs { BrowserTab, css, wait }
import ../facilitator {
  click_at, end_drill, on_offer, read_at, read_out, start_drill, start_drill_of, wait_until,
}
import ../relapse { break_mend_and_break }
import ../rules/script { Action, Consequence, Fact, Inject, Script, after, at, fine, trouble }

with test_tabs

test "R reads the top card on offer, and not an earlier one that's kept back" {
  tab = start_drill()
  read_out(tab, "The pager goes off")
  tab.click("Hold the news")
  wait(75s)
  tab.click("Check recent deploys")
  wait(20s)
  expect tab.texts(css(".kept-back span")) == ["First complaint"]
  expect on_offer(tab) == ["This morning's release"]
  tab.press("r")
  expect on_offer(tab).is_empty() and tab.is_visible("Read at 1:35")
}

test "R doesn't record the next card if the one that she's reading is withdrawn" {
  tab = start_drill()
  tab.click("Restart the checkout servers")
  tab.click("Check recent deploys")
  wait(40s)
  expect on_offer(tab) == ["The pager goes off", "This morning's release"]
  wait(8s)  // She reads the pager aloud, and at 0:45 the restart makes it untrue.
  tab.press("r")
  expect on_offer(tab) == ["This morning's release"] and tab.count(css(".stopwatch")) == 0
}

const fact = Fact { id: 1, name: "F", fine: "up", trouble: "down" }

// The card that she's reading.
const mine = Inject { id: 4, title: "Mine", timing: at(10) }
const mine_until_trouble = Inject { ..mine, needs: [fine(fact.id)] }

// The one that may take its place.
const other = Inject { id: 5, title: "Other", is_urgent: true }
const other_below = Inject { ..other, timing: at(20) }
const other_afterward = Inject { ..other, timing: at(33) }
const other_waiting_above = Inject { ..other, needs: [trouble(fact.id)], waits: true }

fn coming_back(inject: Inject) -> Inject {
  Inject { ..inject, times_at_most: 2, comes_back_after: 1 }
}

// At 0:25 "Mine" is the top card. At 0:30 a consequence puts the fact in trouble.
fn start_reading(injects: [Inject]) -> BrowserTab {
  tab = start_drill_of(Script {
    title: "T",
    facts: [fact],
    actions: [Action { id: 2, title: "Break it", sets: [trouble(fact.id)] }],
    consequences: [Consequence { id: 3, title: "C", timing: at(30), sets: [trouble(fact.id)] }],
    injects,
  })

  wait(25s)
  expect on_offer(tab)[0] == "Mine"
  tab
}

fn heard(tab: BrowserTab) -> List<Text> { tab.texts(css(".strand-news span")) }

test "whatever happens while she reads a card, R records it if it's still on top, and no other" {
  tab = start_reading([
    each(mine, mine_until_trouble),
    each(other_below, other_afterward, other_waiting_above),
  ])
  if each<Str?>(none, "Break it", "Hold the news") is some(control) { tab.click(control) }
  wait(10s)
  is_on_top = on_offer(tab).first() == "Mine"
  tab.press("r")
  expect heard(tab) == if is_on_top { ["Mine"] } else { [] }
}

test "R records a card that took another's place at a second press, or after 15 seconds" {
  tab = start_reading([mine_until_trouble, other_below])
  if each(true, false) {
    wait(19s)
    tab.press("r")
    expect heard(tab).is_empty() and tab.has_text(css(".toast"), "press R again")
  } else {
    wait(21s)
  }

  tab.press("r")
  expect heard(tab) == ["Other"]
}

test "R records the next card at once when she has put away the one above" {
  tab = start_reading([mine, other_below])
  tab.click("{each("I've read it out", "In a minute", "Drop")}: Mine")
  tab.press("r")
  expect heard(tab)[0] == "Other"
}

test "R doesn't record the next card if a repeat of one that she has read is withdrawn" {
  tab = start_reading([coming_back(mine_until_trouble), other_afterward])
  tab.press("r")
  wait(1s)
  expect on_offer(tab) == ["Mine (2)"]
  wait(9s)
  tab.press("r")
  expect on_offer(tab) == ["Other"] and heard(tab) == ["Mine"]
}

test "R asks about a card that follows a withdrawn one of the same inject" {
  tab = break_mend_and_break()
  wait_until(tab, "0:26")
  expect on_offer(tab).is_empty()
  wait_until(tab, "0:27")
  expect on_offer(tab) == ["Alarm (2)"]
  wait_until(tab, "0:28")
  tab.press("r")
  expect heard(tab).is_empty() and tab.has_text(css(".toast"), "press R again")
  tab.press("r")
  expect heard(tab) == ["Alarm (2)"]
}

test "R records a repeat at the first press" {
  tab = start_reading([coming_back(mine), other_afterward])
  tab.press("r")
  wait(1s)
  tab.press("r")
  expect heard(tab) == ["Mine (2)", "Mine"]
}

test "R works after Now, but asks twice if that put another card on top" {
  (complaint, guess) = ("First complaint", "A confident guess")
  tab = start_drill()
  read_at(tab, "0:05", "The pager goes off")
  tab.click("Hold the news")
  click_at(tab, "1:15", "Now: {guess}")
  click_at(tab, "1:20", "Now: {complaint}")
  tab.press("r")
  expect on_offer(tab) == [complaint, guess] and tab.has_text(css(".toast"), "press R again")
  tab.press("r")
  expect on_offer(tab) == [guess]
}

// She's reading the sale aloud when, at 2:37, two cards appear above it. She drops the first.
fn displace_the_sale() -> BrowserTab {
  tab = start_drill()
  tab.click("I've read it out: The pager goes off")
  tab.click("Hold the news")
  click_at(tab, "2:35", "Now: The sale is coming")
  click_at(tab, "2:37", "Hold the news")
  click_at(tab, "2:39", "Drop: First complaint")
  tab
}

test "R asks about a displaced card even after another has been dropped" {
  tab = displace_the_sale()
  wait_until(tab, "2:41")
  tab.press("r")
  expect on_offer(tab) == ["A confident guess", "The sale is coming"]
  expect tab.has_text(css(".toast"), "press R again")
  tab.press("r")
  expect on_offer(tab) == ["The sale is coming"] and heard(tab)[0] == "A confident guess"
}

test "R doesn't ask once 15 seconds have passed, or the displaced card is back on top" {
  tab = displace_the_sale()
  (time, recorded) = each(("2:55", "A confident guess"), ("2:41", "The sale is coming"))
  if time == "2:41" { click_at(tab, "2:40", "Drop: A confident guess") }
  wait_until(tab, time)
  tab.press("r")
  expect heard(tab)[0] == recorded and tab.count(css(".toast")) == 0
}

test "R doesn't ask about a card from the drill before" {
  tab = displace_the_sale()
  end_drill(tab)
  tab.click("Drill")
  tab.click("Start the drill")
  tab.press("r")
  expect heard(tab) == ["The pager goes off"]
}

test "R doesn't ask about a card that was displaced before a reload" {
  tab = start_drill()
  tab.click("I've read it out: The pager goes off")
  tab.click("Hold the news")
  click_at(tab, "2:35", "Now: The sale is coming")
  tab.click("Hold the news")
  tab.reload()
  wait_until(tab, "2:40")
  tab.press("r")
  expect heard(tab) == ["First complaint"] and tab.is_visible("Read at 2:40")
}

// What she has seen at the top of the pile, going by the screen alone.
data Onlooker {
  now: Int = 0,
  top: Text? = none,
  // Each card that lost that place before she had put it away, and when.
  losses: List<(Text, Int)> = [],
  // Whether R has asked about the card that's there now.
  was_asked: Bool = false,
}

fn Onlooker.look(edit self, tab: BrowserTab, put_away: Text? = none) {
  top: Text? = on_offer(tab).first()
  if top == @top { return }
  if @top is some(before) and before != put_away { @losses.push((before, @now)) }
  @top = top
  @was_asked = false
}

fn Onlooker.press_r(edit self, tab: BrowserTab) {
  top = copy (@top else return)
  ages = @losses.filter(it => it.0 != top).map(it => @now - it.1)

  // Whole seconds can't tell which side of the limit this is on.
  if ages.min() == 15 { return }

  should_ask = ages.any(it => it < 15) and not @was_asked
  tab.press("r")
  expect on_offer(tab).has(top) == should_ask
  @was_asked = should_ask
  @look(tab, put_away: top)
}

// Cards come due, come back, are held, wait and are withdrawn, all within a minute.
const restless = Script {
  title: "T",
  facts: [fact],
  actions: [Action { id: 2, title: "Flip", sets: [trouble(fact.id)], times_at_most: 9 }],
  consequences: [
    Consequence {
      id: 3,
      title: "Flop",
      timing: after(:action(2), 6),
      sets: [fine(fact.id)],
      times_at_most: 9,
    },
  ],
  injects: [
    Inject { id: 4, title: "A", needs: [trouble(fact.id)], waits: true },
    Inject { id: 5, title: "B", times_at_most: 9, comes_back_after: 3 },
    Inject { id: 6, title: "C", needs: [fine(fact.id)] },
    Inject { id: 7, title: "D", needs: [fine(fact.id)], waits: true },
    Inject { id: 8, title: "E", is_urgent: true, times_at_most: 9, comes_back_after: 5 },
    Inject { id: 9, title: "F", timing: at(12) },
    Inject { id: 10, title: "G", timing: at(40) },
  ],
}

test "whatever she does, R asks just if another card has lately been displaced" {
  set_time_limit(2m)
  var rng = random.new(each(0..30)), onlooker = Onlooker {}
  tab = start_drill_of(restless)
  wait(100ms)
  onlooker.look(tab)

  for _ in 0..25 {
    for _ in 0..if rng.below(8) == 0 { 9 } else { 1 } {
      wait(1s)
      onlooker.now += 1
      onlooker.look(tab)
    }

    offers = on_offer(tab)
    match rng.below(10) {
      0..=3 => onlooker.press_r(tab)
      4..=5 if not offers.is_empty() => {
        card = offers[rng.below(min(2, offers.size))]
        tab.click("{["I've read it out", "In a minute", "Drop"][rng.below(3)]}: {card}")
        onlooker.look(tab, put_away: card)
      }
      6..=7 => tab.click("Hold the news")
      8 => tab.click(if tab.is_checked("Flip") { "Again: Flip" } else { "Flip" })
      else => if tab.texts(css(".kept-back li:has(button) span")).last() is some(held) {
        tab.click("Now: {held}")
      }
    }

    onlooker.look(tab)
  }
}
