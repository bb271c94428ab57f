import test_tabs { BrowserTab, css, wait }
import ../facilitator {
  click_at, clock, debrief_rows, on_offer, read_at, start_drill, start_drill_of, untick, wait_until,
}
import ../rules/script { Script }

with test_tabs

fn start_pinging() -> BrowserTab {
  ping = Action { id: 1, title: "Ping", times_at_most: 3 }
  start_drill_of(Script { title: "T", actions: [ping] })
}

// Pings at 0:00, 0:10 and 0:20.
pub fn ping_three_times() -> BrowserTab {
  tab = start_pinging()
  for control in ["Ping", "Again: Ping", "Again: Ping"] {
    tab.click(control)
    wait(10s)
  }

  tab
}

fn takings(tab: BrowserTab) -> List<Text> { tab.texts(css(".action time")) }

test "Again is offered only once an action has been taken" {
  tab = start_pinging()
  expect not tab.is_visible("Again: Ping")
  tab.click("Ping")
  expect tab.is_visible("Again: Ping")
}

test "each taking shows its time, and any one can be unticked" {
  tab = ping_three_times()
  expect takings(tab) == ["0:00", "0:10", "0:20"] and not tab.is_visible("Again: Ping")
  (box, left): (Str, List<Text>) =
    each(("Ping", ["0:10", "0:20"]), ("Ping (2)", ["0:00", "0:20"]), ("Ping (3)", ["0:00", "0:10"]))
  untick(tab, box)
  expect takings(tab) == left and tab.is_checked("Ping") and tab.is_checked("Ping (2)")
  expect tab.is_visible("Again: Ping")
}

test "a double click adds one taking, and on a yes unticks one" {
  set_time_limit(2m)
  tab = start_pinging()
  tab.click("Ping")
  for count in [2, 3] {
    wait(1s)
    tab.double_click("Again: Ping")
    expect takings(tab).size == count
  }

  wait(1s)
  tab.click("Ping")
  wait(1s)
  tab.double_click("Untick it")
  expect takings(tab).size == 2 and tab.count(css("dialog")) == 0
}

test "a tick in a tab that's out of date doesn't repeat another tab's" {
  tab = start_pinging()
  tab.click("Ping")
  theirs = tab.stored(:unsent, "runs")
  tab.click("Undo")
  tab.store(:unsent, "runs", theirs, is_heard: false)
  tab.click("Ping")
  expect takings(tab) == ["0:00"]
}

const declare = "Declare an incident"

fn answer_the_pager() -> BrowserTab {
  tab = start_drill()
  read_at(tab, "0:06", "The pager goes off")
  click_at(tab, "0:21", declare)
  tab
}

test "a stray click on a ticked action doesn't change its response" {
  tab = answer_the_pager()
  click_at(tab, "2:00", declare)
  tab.press("escape")
  expect debrief_rows(tab, "The pager") == ["The pager goes off | 0:00 | 0:06 | 0:15 | {declare}"]
}

test "an untick asks first, while the clock runs on, and only a yes unticks" {
  tab = answer_the_pager()
  click_at(tab, "2:00", declare)
  expect tab.texts(css("dialog h2")) == ["Untick “{declare}”, taken at 0:21?"]
  wait(5s)
  expect clock(tab) == "2:05" and tab.is_checked(declare)
  tab.click("Keep it")
  expect tab.is_checked(declare) and takings(tab) == ["0:21"]

  untick(tab, declare)
  expect not tab.is_checked(declare) and tab.texts(css(".stopwatch")) == ["1:59"]
}

test "the question names the taking that was clicked" {
  tab = ping_three_times()
  tab.click("Ping (2)")
  expect tab.texts(css("dialog h2")) == ["Untick “Ping (2)”, taken at 0:10?"]
}

test "Space on a ticked box is no yes, and nor is the key after it" {
  tab = answer_the_pager()
  tab.press_in(declare, "space")
  tab.press(each("space", "enter", "escape"))
  expect tab.count(css("dialog")) == 0 and tab.is_checked(declare) and takings(tab) == ["0:21"]
}

test "a double click on a ticked row is no yes, even just where the yes appears" {
  set_time_limit(2m)
  tab = answer_the_pager()
  tab.resize(400, 800)
  row = css(".action.taken")
  tab.click(declare)
  wait(1s)
  yes = tab.bounding_box("Untick it")
  tab.click("Keep it")

  (x, y) = (yes.x + yes.width / 2.0, yes.y + yes.height / 2.0)
  tab.scroll_by(row, 0.0, tab.bounding_box(row).y + 10.0 - y)
  wait(1s)
  box = tab.bounding_box(row)
  expect box.overlaps(yes)
  tab.point_at(row, x - box.x, y - box.y)
  tab.double_click(row)
  wait(1s)
  tab.click("Keep it")
  expect tab.is_checked(declare) and takings(tab) == ["0:21"]
}

test "a double click on an empty box ticks it once" {
  set_time_limit(2m)
  tab = start_drill()
  wait_until(tab, "0:30")
  tab.double_click("Check recent deploys")
  tab.press("escape")
  expect tab.is_checked("Check recent deploys") and takings(tab) == ["0:30"]
  wait_until(tab, "0:49")
  expect on_offer(tab) == ["The pager goes off"]
  wait(1s)
  expect on_offer(tab) == ["The pager goes off", "This morning's release"]
}

test "an untick leaves a later skip, and the news that the tick withdrew was due all through it" {
  tab = start_drill()
  tab.click("Drop: The pager goes off")
  click_at(tab, "2:35", "Drop: First complaint")
  tab.click("Drop: A confident guess")
  click_at(tab, "2:40", "Update the status page")
  tab.click("Skip ahead")
  expect clock(tab) == "5:00"
  untick(tab, "Update the status page")
  expect clock(tab) == "5:00" and on_offer(tab) == ["Called out in public"]
  expect debrief_rows(tab, "Called out") == ["Called out in public | 4:00 | – | – | Not read out"]
}
