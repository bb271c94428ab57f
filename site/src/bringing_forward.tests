// Drills of the sample in which Now is pressed. Cards that aren't named go unread.
import test_tabs { BrowserTab, css, open_tab, wait }
import ./facilitator {
  click_at, clock, debrief_rows, end_drill, on_offer, read_at, start_drill, wait_until,
}
import ./relapse { break_mend_and_break }

with test_tabs

const pager = "The pager goes off"
const complaint = "First complaint"
const guess = "A confident guess"
const called_out = "Called out in public"
const sale = "The sale is coming"
const boss = "The boss has heard"

fn open_the_rest(tab: BrowserTab) { tab.click(css(".upcoming [aria-expanded=false]")) }

fn kept_back(tab: BrowserTab) -> List<Text> { tab.texts(css(".kept-back span")) }

// Each row's time left and title.
fn counting_down(tab: BrowserTab) -> List<Text> {
  tab.texts(css(".upcoming time, .upcoming span")).chunks(2).map(it => it.join(" "))
}

fn backstage(tab: BrowserTab) -> List<Text> {
  tab.texts(css(".strand-backstage time, .strand-backstage span")).chunks(2).map(it => it.join(" "))
}

fn hold_after_the_pager() -> BrowserTab {
  tab = start_drill()
  read_at(tab, "0:05", pager)
  tab.click("Hold the news")
  tab
}

test "the boss rings early, is timed from her reading, and doesn't ring at her old time" {
  set_time_limit(2m)
  tab = start_drill()
  wait_until(tab, "0:30")
  open_the_rest(tab)
  before = counting_down(tab)
  tab.click("Now: {boss}")
  expect on_offer(tab) == [pager, boss] and clock(tab) == "0:30"
  expect counting_down(tab) == before.filter(it => it != "8:00 {boss}")

  read_at(tab, "0:40", boss)
  click_at(tab, "1:00", "Update the leadership")
  wait_until(tab, "3:39")
  expect not on_offer(tab).has("{boss} (2)")
  wait_until(tab, "3:40")
  expect on_offer(tab).has("{boss} (2)")
  click_at(tab, "3:50", "Drop: {boss} (2)")
  wait_until(tab, "8:35")
  expect debrief_rows(tab, boss) == [
    "{boss} | 0:30 | 0:40 | 0:20 | Update the leadership",
    "{boss} (2) | 3:40 | – | – | Dropped",
  ]
  expect backstage(tab) == ["0:30 Brought “{boss}” forward", "3:50 Dropped “{boss} (2)”"]
  tab.click("Copy")
  expect tab.copied()?.contains("- 0:30 **Backstage** Brought “{boss}” forward\n") == true
}

test "a swamped team gets just the cards that are brought forward, in the order that they came due" {
  set_time_limit(2m)
  tab = start_drill()
  for title in [pager, complaint, called_out] { read_at(tab, "4:00", title) }
  expect tab.is_visible("Swamped, 3 clues open") and kept_back(tab) == [guess]
  click_at(tab, "4:10", "Now: {sale}")
  expect on_offer(tab) == [sale] and kept_back(tab) == [guess]
  click_at(tab, "4:20", "Now: {guess}")
  expect on_offer(tab) == [guess, sale] and kept_back(tab).is_empty()
  rows = debrief_rows(tab, "")
  expect rows.has("{guess} | 2:30 | – | – | Not read out")
  expect rows.has("{sale} | 4:10 | – | – | Not read out")
}

test "after In a minute, a card that was brought forward is held like any other" {
  tab = hold_after_the_pager()
  click_at(tab, "0:10", "Now: {complaint}")
  expect on_offer(tab) == [complaint]
  click_at(tab, "0:20", "In a minute: {complaint}")
  wait_until(tab, "1:20")
  expect on_offer(tab).is_empty() and kept_back(tab) == [complaint]
  expect debrief_rows(tab, complaint) == ["{complaint} | 0:10 | – | – | Not read out"]
}

test "an inject's next card is held, though the last was brought forward" {
  tab = hold_after_the_pager()
  open_the_rest(tab)
  click_at(tab, "0:10", "Now: {boss}")
  read_at(tab, "0:20", boss)
  wait_until(tab, "3:20")
  expect on_offer(tab).is_empty() and kept_back(tab) == [complaint, guess, "{boss} (2)"]
}

test "a card that was put off is brought forward as the same card" {
  tab = start_drill()
  click_at(tab, "1:20", "In a minute: {complaint}")
  click_at(tab, "1:30", "Now: {complaint}")
  expect on_offer(tab) == [pager, complaint]
  read_at(tab, "1:35", complaint)
  wait_until(tab, "2:20")
  expect on_offer(tab) == [pager]
  expect debrief_rows(tab, complaint) == ["{complaint} | 1:15 | 1:35 | – | Unanswered"]
}

test "Now lasts through a reload, and Undo takes it back" {
  tab = start_drill()
  click_at(tab, "0:30", "Now: {called_out}")
  tab.reload()
  expect on_offer(tab) == [pager, called_out]
  expect backstage(tab) == ["0:30 Brought “{called_out}” forward"]

  click_at(tab, "0:40", "Undo")
  expect tab.has_text(css(".toast"), "Undid bringing “{called_out}” forward.")
  expect on_offer(tab) == [pager] and counting_down(tab).has("3:20 {called_out}")
  expect backstage(tab).is_empty()
  wait_until(tab, "3:59")
  expect not on_offer(tab).has(called_out)
  wait_until(tab, "4:00")
  expect on_offer(tab).has(called_out)
}

test "Now leaves a paused clock paused, and consequences have none" {
  tab = start_drill()
  click_at(tab, "0:20", "Pause")
  open_the_rest(tab)
  tab.click("Now: A reporter calls")
  wait(5s)
  expect on_offer(tab) == [pager, "A reporter calls"]
  expect clock(tab) == "0:20" and tab.is_visible("Paused")
  expect counting_down(tab).has("4:40 Retries charge people twice")
  expect not tab.is_visible("Now: Retries charge people twice")
  expect tab.count(css(".upcoming button", text: "Now")) == 5
}

test "untrue news has a Now that's disabled while it counts down, and none once it's due" {
  tab = start_drill()
  tab.click("Restart the checkout servers")
  wait_until(tab, "0:44")
  expect not tab.is_disabled("Now: {complaint}")
  click_at(tab, "0:45", "Check the dashboards")
  expect tab.is_disabled("Now: {complaint}") and not tab.is_disabled("Now: Green again")
  wait_until(tab, "1:15")
  expect kept_back(tab) == ["Timeouts at two seconds", pager, complaint]
  expect tab.count(css(".kept-back button")) == 0
}

test "a withdrawn card has no Now, though its inject's next card has, and is listed for 45 seconds" {
  tab = break_mend_and_break()
  withdrawn = css(".kept-back .withdrawn")
  expect tab.texts(withdrawn) == ["Alarm"] and tab.count(css(".kept-back button")) == 0
  expect counting_down(tab) == ["0:05 Alarm (2)"] and tab.is_enabled("Now: Alarm (2)")
  wait_until(tab, "1:04")
  expect tab.texts(withdrawn) == ["Alarm"]
  wait_until(tab, "1:05")
  expect kept_back(tab).is_empty()
}

test "a double click brings forward just one card" {
  tab = start_drill()
  tab.double_click("Now: {complaint}")
  expect on_offer(tab) == [pager, complaint]
}

test "another tab offers the card too, but the room isn't shown it until it's read" {
  tab = start_drill()
  (other, room) = (open_tab("/"), open_tab("/room"))
  tab.click("Now: {complaint}")
  other.click("Now: {guess}")
  wait(1s)
  expect on_offer(each(tab, other)) == [pager, complaint, guess]
  expect room.count(css(".cue-card")) == 0
  read_at(tab, "0:05", guess)
  expect room.count(css(".cue-card")) == 1
}
