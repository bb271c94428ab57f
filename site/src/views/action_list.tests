import test_tabs { BrowserTab, css, open_tab, wait }
import ../facilitator { click_at, debrief_rows, read_at, start_drill }

with test_tabs

fn start_pinging() -> BrowserTab {
  tab = open_tab("/")
  tab.store(
    :unsent,
    "script",
    `{"title":"T","actions":[{"id":1,"title":"Ping","times_at_most":3}]}`,
  )
  tab.click("Start the drill")
  tab
}

// Pings at 0:00, 0:10 and 0:20.
fn ping_three_times() -> BrowserTab {
  tab = start_pinging()
  for control in ["Ping", "Again: Ping", "Again: Ping"] {
    tab.click(control)
    wait(10s)
  }

  tab
}

fn takings(tab: BrowserTab) -> List<Text> { tab.texts(css(".action time")) }

test "Again is offered only once an action has been taken" {
  tab = start_pinging()
  expect not tab.is_visible("Again: Ping")
  tab.click("Ping")
  expect tab.is_visible("Again: Ping")
}

test "each taking shows its time, and any one can be unticked" {
  tab = ping_three_times()
  expect takings(tab) == ["0:00", "0:10", "0:20"] and not tab.is_visible("Again: Ping")
  (box, left): (Str, List<Text>) =
    each(("Ping", ["0:10", "0:20"]), ("Ping (2)", ["0:00", "0:20"]), ("Ping (3)", ["0:00", "0:10"]))
  tab.click(box)
  expect takings(tab) == left and tab.is_checked("Ping") and tab.is_checked("Ping (2)")
  expect tab.is_visible("Again: Ping")
}

test "a double click adds one taking, or unticks one" {
  set_time_limit(2m)
  tab = start_pinging()
  tab.click("Ping")
  for count in [2, 3] {
    wait(1s)
    tab.double_click("Again: Ping")
    expect takings(tab).size == count
  }

  wait(1s)
  tab.double_click("Ping")
  expect takings(tab).size == 2
}

test "the keys still work when the control that was pressed has gone" {
  tab = ping_three_times()
  if each(true, false) { tab.click("Ping (2)") }
  tab.press("p")
  expect tab.is_visible("Paused")
}

test "a tick in a tab that's out of date doesn't repeat another tab's" {
  tab = start_pinging()
  tab.click("Ping")
  theirs = tab.stored(:unsent, "runs")
  tab.click("Undo")
  tab.store(:unsent, "runs", theirs, is_heard: false)
  tab.click("Ping")
  expect takings(tab) == ["0:00"]
}

const declare = "Declare an incident"

fn answer_the_pager() -> BrowserTab {
  tab = start_drill()
  read_at(tab, "0:06", "The pager goes off")
  click_at(tab, "0:21", declare)
  tab
}

test "a stray click on a ticked action doesn't change its response" {
  tab = answer_the_pager()
  click_at(tab, "2:00", declare)
  tab.press("escape")
  expect debrief_rows(tab, "The pager") == ["The pager goes off | 0:00 | 0:06 | 0:15 | {declare}"]
}
