import json
import test_tabs { BrowserTab, css, open_tab, wait }
import ../facilitator { clock, end_drill, on_offer, read_out, start_drill }

with test_tabs

test "Undo takes back each move in turn, and names it" {
  tab = start_drill()
  read_out(tab, "The pager goes off")
  for control in ["Declare an incident", "Skip ahead", "In a minute: First complaint"] {
    tab.click(control)
  }

  for _ in 0..2 { tab.click("Hold the news") }
  for undone in [
    "releasing the news",
    "holding the news",
    "putting off “First complaint”",
    "the skip to 1:15",
    "ticking “Declare an incident”",
    "reading “The pager goes off”",
  ] {
    tab.click("Undo")
    expect tab.texts(css(".toast")) == ["Undid {undone}. ×"]
    tab.click("Dismiss")
  }

  expect tab.is_disabled("Undo") and on_offer(tab) == ["The pager goes off"]
}

test "saved drills that are damaged are reported" {
  tab = open_tab("/")
  tab.store(:unsent, "runs", "garbage")
  tab.reload()
  expect tab.has_text(css(".toast"), "The drills saved in this browser couldn't be read.")
}

test "a debrief and its Markdown say so if a saved reading can't be made again" {
  tab = start_drill()
  read_out(tab, "The pager goes off")
  end_drill(tab)
  tab.click("Copy")
  expect tab.count(css(".alert")) == 0 and tab.copied()?.contains("may be wrong") == false

  saved = tab.stored(:unsent, "runs") else ""
  tab.store(:unsent, "runs", saved.replace(`"read_out":51`, `"read_out":52`))
  tab.reload()
  expect tab.has_text(css(".alert"), "may be wrong")
  tab.click("Copy")
  tab.click("Download")
  expect tab.copied()?.lines()[2] == "**Warning:** {tab.texts(css(".alert"))[0]}"
  expect tab.downloads()[0].body.utf8() == tab.copied()
}

test "a drill and its debrief warn just if a saved move can't be made at its second" {
  tab = start_drill()
  wait(5s)
  read_out(tab, "The pager goes off")
  tab.click("Set aside: The pager goes off")
  tab.click("Call Paylane")
  tab.click("Skip ahead")
  tab.click("Drop: Paylane picks up")
  if each(true, false) { end_drill(tab) }

  (before, after, warnings) = each(
    (`"act":13`, `"act":13`, 0),
    (`"act":13`, `"act":99`, 1),
    (`"set_aside":51`, `"set_aside":52`, 1),
    (`"skip":65`, `"skip":1`, 1),
    (`"drop":63`, `"drop":64`, 1),
    (`"at":65`, `"at":60`, 1),
  )
  saved = tab.stored(:unsent, "runs") else ""
  expect saved.contains(before)
  tab.store(:unsent, "runs", saved.replace(before, after))
  tab.reload()
  expect tab.count(css(".alert")) == warnings
}

test "a yes to ending one drill doesn't end the next" {
  tab = start_drill()
  other = open_tab("/")
  tab.click("End drill")
  end_drill(other)
  other.click("Drill")
  wait(1s)
  other.click("Start the drill")
  tab.click("End and debrief")
  wait(5s)
  expect clock(other) == "0:05"
  expect saved_runs(tab).ended.map(it => it.watch) == [:stopped]
}

test "a yes to unticking in one drill doesn't untick the same taking in the next" {
  tab = start_drill()
  other = open_tab("/")
  tab.click("Call Paylane")
  tab.click("Call Paylane")
  end_drill(other)
  other.click("Drill")
  wait(1s)
  other.click("Start the drill")
  other.click("Call Paylane")
  tab.click("Untick it")
  expect other.is_checked("Call Paylane") and tab.count(css(".toast")) == 0
}

fn saved_runs(tab: BrowserTab) -> Runs { json.decode<Runs>(tab.stored(:unsent, "runs") else "") }

test "a control in a tab that's out of date touches only the drill that it showed" {
  tab = start_drill()
  other = open_tab("/")
  control = each("End and debrief", "Delete it", "Start the drill")
  if control == "End and debrief" { tab.click("End drill") }
  end_drill(other)
  if control == "Delete it" {
    tab.click("Debrief")
    tab.click("Delete")
  }

  // The tab hears nothing of a second drill that has ended, or of a third that's under way.
  var theirs = saved_runs(other)
  script = Script { title: "Later" }
  theirs.ended.push(Run(script, Clock.now() + 1s))
  theirs.ended[1].stop(Clock.now() + 2s)
  theirs.current = Run(script, Clock.now() + 3s)
  wait(4s)
  tab.store(:unsent, "runs", json.encode(theirs), is_heard: false)

  tab.click(control)
  if control == "Delete it" { _ = theirs.ended.remove(0) }
  expect saved_runs(tab) == theirs
}
