import json
import test_tabs { BrowserTab, css, open_tab, wait }
import ../facilitator {
  clock, end_drill, on_offer, read_out, start_drill, start_drill_of, wait_until,
}
import ../rules/script { Inject, at }

with test_tabs

// A test can't move the page's clock, which shows 09:00 at first. To the page, it's the same if the
// saved times move the other way.
fn move_saved_times(tab: BrowserTab, to_hour: Str) {
  seen = tab.stored(:unsent, "last-seen") else ""
  saved = tab.stored(:unsent, "runs") else ""
  expect seen.contains("T09:") and saved.contains("T09:")
  tab.store(:unsent, "last-seen", seen.replace("T09:", "T{to_hour}:"))
  tab.store(:unsent, "runs", saved.replace("T09:", "T{to_hour}:"))
}

fn set_clock_back_an_hour(tab: BrowserTab) { move_saved_times(tab, "10") }

fn sleep_for_an_hour(tab: BrowserTab) { move_saved_times(tab, "08") }

test "a response is timed in full if the device's clock is set back, however many tabs see that" {
  tab = start_drill()
  for _ in 0..each(0, 2) { _ = open_tab("/room") }
  read_out(tab, "The pager goes off")
  wait(60_100ms)
  set_clock_back_an_hour(tab)
  wait(60_500ms)
  tab.click("Declare an incident")
  end_drill(tab)
  expect tab.texts(css("tbody td"))[3] == "2:00"
}

test "a browser that can't save doesn't make up for the same jump again and again" {
  tab = start_drill()
  wait(10_100ms)
  tab.set_storage_full(true)
  set_clock_back_an_hour(tab)
  wait(5_500ms)
  expect clock(tab) == "0:15"
}

test "a tab that noted the time a moment later isn't taken for a clock that was set back" {
  tab = start_drill()
  wait(1s)
  saved = tab.stored(:unsent, "runs")
  tab.store(:unsent, "last-seen", json.encode(Clock.now() + 600ms))
  wait(1s)
  expect tab.stored(:unsent, "runs") == saved
}

test "setting the device's clock back adds no time to a drill that's paused" {
  tab = start_drill()
  wait(10s)
  tab.click("Pause")
  set_clock_back_an_hour(tab)
  tab.click("Resume")
  wait(5s)
  expect clock(tab) == "0:15"
}

test "a long sleep pauses the clock before the page can skip a lull" {
  late = Inject { id: 1, title: "Late", timing: at(7200) }
  tab = start_drill_of(Script { title: "T", injects: [late] })
  tab.click("Skip lulls for me")
  wait(10_100ms)
  sleep_for_an_hour(tab)
  wait(5s)
  expect clock(tab) == "0:10" and tab.is_visible("Paused")
}

test "a drill that was paused for an absence stays paused if the device's clock is then set back" {
  tab = start_drill()
  wait(10_100ms)
  sleep_for_an_hour(tab)
  wait(5s)
  tab.store(:unsent, "last-seen", json.encode(Clock.now() + 1h))
  tab.reload()
  wait(5s)
  expect clock(tab) == "0:10" and tab.is_visible("Paused")
}

test "a press that comes straight after a long sleep is dated from before it" {
  tab = start_drill()
  wait(10_100ms)
  sleep_for_an_hour(tab)
  if each(true, false) {
    tab.click("Call Paylane")
    expect tab.texts(css(".action time")) == ["0:10"] and tab.is_visible("Paused")
  } else {
    end_drill(tab)
    expect saved_runs(tab).ended[0].final_drill().now == 10
  }
}

test "the notice of an absence goes once the clock runs again" {
  start_drill().close()
  wait(16m)
  tab = open_tab("/")
  wait(each(0s, 1m))
  expect tab.has_text(css(".toast"), "You were away")
  tab.click("Resume")
  wait(5s)
  expect clock(tab) == "0:05" and tab.count(css(".toast")) == 0
}

test "OK takes down the notice of an absence, and the clock stays paused until a reading" {
  before = start_drill()
  wait_until(before, "0:30")
  before.close()
  wait(16m)
  tab = open_tab("/")
  wait(each(0s, 1m))
  expect tab.has_text(css(".toast"), "You were away")
  tab.click("OK")
  wait(10s)
  expect tab.count(css(".toast")) == 0 and clock(tab) == "0:30" and tab.is_visible("Paused")
  read_out(tab, "The pager goes off")
  wait(5s)
  expect clock(tab) == "0:35" and tab.is_visible("Running")
}

test "a move that saves the pause for an absence tells of it again, unless the clock then runs" {
  start_drill().close()
  wait(16m)
  tab = open_tab("/")
  tab.click("OK")
  (controls, notices): (List<Text>, Int) = each(
    (["Call Paylane"], 1),
    (["Call Paylane", "OK", "Declare an incident"], 0),
    (["I've read it out: The pager goes off"], 0),
    (["End drill", "End and debrief"], 0),
  )
  for control in controls { tab.click(control) }
  wait(5s)
  expect tab.count(css(".toast"), showing: "You were away") == notices
}

test "an absence is measured from the time that an earlier version noted" {
  tab = start_drill()
  wait(2m)
  tab.store(:local, "last-seen", tab.stored(:unsent, "last-seen"), is_heard: false)
  tab.store(:unsent, "last-seen", none, is_heard: false)
  tab.close()
  (away, shown) = each((14m, "16:00"), (16m, "2:00"))
  wait(away)
  expect clock(open_tab("/")) == shown
}

test "Undo takes back each move in turn, and names it" {
  tab = start_drill()
  read_out(tab, "The pager goes off")
  for control in ["Declare an incident", "Skip ahead", "In a minute: First complaint"] {
    tab.click(control)
  }

  for _ in 0..2 { tab.click("Hold the news") }
  for undone in [
    "releasing the news",
    "holding the news",
    "putting off “First complaint”",
    "the skip to 1:15",
    "ticking “Declare an incident”",
    "reading “The pager goes off”",
  ] {
    tab.click("Undo")
    expect tab.texts(css(".toast")) == ["Undid {undone}. ×"]
    tab.click("Dismiss")
  }

  expect tab.is_disabled("Undo") and on_offer(tab) == ["The pager goes off"]
}

test "saved drills that are damaged are reported" {
  tab = open_tab("/")
  tab.store(:unsent, "runs", "garbage")
  tab.reload()
  expect tab.has_text(css(".toast"), "The drills saved in this browser couldn't be read.")
}

test "a debrief and its Markdown say so if a saved reading can't be made again" {
  tab = start_drill()
  read_out(tab, "The pager goes off")
  end_drill(tab)
  tab.click("Copy")
  expect tab.count(css(".alert")) == 0 and tab.copied()?.contains("may be wrong") == false

  saved = tab.stored(:unsent, "runs") else ""
  tab.store(:unsent, "runs", saved.replace(`"read_out":51`, `"read_out":52`))
  tab.reload()
  expect tab.has_text(css(".alert"), "may be wrong")
  tab.click("Copy")
  tab.click("Download")
  expect tab.copied()?.lines()[2] == "**Warning:** {tab.texts(css(".alert"))[0]}"
  expect tab.downloads()[0].body.utf8() == tab.copied()
}

test "a drill and its debrief warn just if a saved move can't be made at its second" {
  tab = start_drill()
  wait(5s)
  read_out(tab, "The pager goes off")
  tab.click("Set aside: The pager goes off")
  tab.click("Call Paylane")
  tab.click("Skip ahead")
  tab.click("Drop: Paylane picks up")
  if each(true, false) { end_drill(tab) }

  (before, after, warnings) = each(
    (`"act":13`, `"act":13`, 0),
    (`"act":13`, `"act":99`, 1),
    (`"set_aside":51`, `"set_aside":52`, 1),
    (`"skip":65`, `"skip":1`, 1),
    (`"drop":63`, `"drop":64`, 1),
    (`"at":65`, `"at":60`, 1),
  )
  saved = tab.stored(:unsent, "runs") else ""
  expect saved.contains(before)
  tab.store(:unsent, "runs", saved.replace(before, after))
  tab.reload()
  expect tab.count(css(".alert")) == warnings
}

test "a yes to ending one drill doesn't end the next" {
  tab = start_drill()
  other = open_tab("/")
  tab.click("End drill")
  end_drill(other)
  other.click("Drill")
  wait(1s)
  other.click("Start the drill")
  tab.click("End and debrief")
  wait(5s)
  expect clock(other) == "0:05"
  expect saved_runs(tab).ended.map(it => it.watch) == [:stopped]
}

test "a yes to unticking in one drill doesn't untick the same taking in the next" {
  tab = start_drill()
  other = open_tab("/")
  tab.click("Call Paylane")
  tab.click("Call Paylane")
  end_drill(other)
  other.click("Drill")
  wait(1s)
  other.click("Start the drill")
  other.click("Call Paylane")
  tab.click("Untick it")
  expect other.is_checked("Call Paylane") and tab.count(css(".toast")) == 0
}

fn saved_runs(tab: BrowserTab) -> Runs { json.decode<Runs>(tab.stored(:unsent, "runs") else "") }

test "a control in a tab that's out of date touches only the drill that it showed" {
  tab = start_drill()
  other = open_tab("/")
  control = each("End and debrief", "Delete it", "Start the drill")
  if control == "End and debrief" { tab.click("End drill") }
  end_drill(other)
  if control == "Delete it" {
    tab.click("Debrief")
    tab.click("Delete")
  }

  // The tab hears nothing of a second drill that has ended, or of a third that's under way.
  var theirs = saved_runs(other)
  script = Script { title: "Later" }
  theirs.ended.push(Run(script, Clock.now() + 1s))
  theirs.ended[1].stop(Clock.now() + 2s)
  theirs.current = Run(script, Clock.now() + 3s)
  wait(4s)
  tab.store(:unsent, "runs", json.encode(theirs), is_heard: false)

  tab.click(control)
  if control == "Delete it" { _ = theirs.ended.remove(0) }
  expect saved_runs(tab) == theirs
}
