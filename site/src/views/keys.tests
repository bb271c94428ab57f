// Where the keys work. state/top_card.tests has which card R records.
import test_tabs { BrowserTab, css, wait }
import ../facilitator { click_at, clock, debrief_rows, on_offer, start_drill, untick, wait_until }
import ./action_list { ping_three_times }

with test_tabs

test "the keys run a drill, except while a note is being typed" {
  tab = start_drill()
  for key in ["r", "s", "p", "h"] { tab.press(key) }
  wait(5s)
  expect clock(tab) == "1:15" and tab.is_visible("Swamped, 1 clue open")
  tab.press("ctrl+z")
  tab.press("n")
  tab.press("r")
  expect on_offer(tab) == ["First complaint"] and tab.is_focused("Note for the debrief")
}

test "holding R down reads just one card" {
  tab = start_drill()
  wait(75s)
  tab.key_down("r")
  tab.key_repeat("r")
  tab.key_up("r")
  expect on_offer(tab) == ["First complaint"]
}

test "the keys work after a click on a link that leaves the drill on show" {
  tab = start_drill()

  // A click would open a tab that isn't on the test's clock. It leaves the focus in the same place.
  if each(true, false) { tab.focus("Room screen") } else { tab.click("Drill") }
  wait_until(tab, "0:10")
  tab.press("r")
  click_at(tab, "0:39", "Declare an incident")
  expect debrief_rows(tab, "The pager")
    == ["The pager goes off | 0:00 | 0:10 | 0:29 | Declare an incident"]
}

test "the keys do nothing to the drill in a field, in a dialog or on another screen" {
  tab = start_drill()
  tab.type("Note for the debrief", "sharp")
  tab.click("End drill")
  for key in ["r", "p"] { tab.press(key) }
  tab.click("Cancel")
  tab.click("Script")
  for key in ["r", "p"] { tab.press(key) }
  tab.click("Drill")
  expect on_offer(tab) == ["The pager goes off"] and tab.is_visible("Running")
  expect not tab.is_checked("Hold the news") and tab.value("Note for the debrief") == "sharp"
}

fn expect_p_to_work(tab: BrowserTab) {
  for _ in 0..2 {
    was_running = tab.is_visible("Running")
    tab.press("p")
    expect tab.is_visible("Running") != was_running
  }
}

// It has a card, an open clue and a toast on show.
fn busy_console() -> BrowserTab {
  tab = start_drill()
  tab.click("I've read it out: The pager goes off")
  tab.click("Now: First complaint")
  tab.click("Call Paylane")
  tab.click("Undo")
  tab
}

test "the keys work wherever the focus is on the drill's screen, except in a text field" {
  set_time_limit(2m)
  tab = busy_console()
  tab.focus("Outage Drill")
  for _ in 0..tab.count(css("a, button, input, summary")) {
    if not tab.is_focused("Note for the debrief") { expect_p_to_work(tab) }
    tab.press("tab")
  }
}

test "the keys work after a click on what then goes, is disabled or takes no focus" {
  set_time_limit(2m)
  tab = busy_console()
  tab.type("Note for the debrief", "Noted")
  clicks: List<Text> = each(
    ["Add note"],
    ["Dismiss"],
    ["Drop: First complaint", "Skip ahead"],
    ["Undo", "Undo"],
    ["Answered: The pager goes off"],
    ["End drill", "Cancel"],
    ["Script", "Drill"],
    [css(".clock")],
  )
  for target in clicks { tab.click(target) }
  expect_p_to_work(tab)
}

test "the keys still work when the control that was pressed has gone" {
  tab = ping_three_times()
  if each(true, false) { untick(tab, each("Ping (2)", "Ping (3)")) }
  tab.press("p")
  expect tab.is_visible("Paused")
}

test "no key changes the drill from another screen, or from behind a dialog" {
  tab = busy_console()
  saved = tab.stored(:unsent, "runs")
  match each("Script", "Debrief", "/room", "/nowhere", "End drill") {
    "End drill" => {
      tab.click("End drill")
      if each(true, false) { tab.click(css("dialog h2")) }
    }
    place if place.starts_with("/") => tab.visit(place)
    link => tab.click(link)
  }

  for command in commands { tab.press(command.keys.replace("mod", "ctrl")) }
  expect tab.stored(:unsent, "runs") == saved
}
