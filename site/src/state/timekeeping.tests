// The drill's clock through reloads, absences and a device's clock that's set back.
import json
import test_tabs { BrowserTab, css, open_tab, wait }
import ../facilitator { clock, end_drill, read_out, start_drill, start_drill_of, wait_until }
import ../rules/script { Inject, at }

with test_tabs

// A test can't move the page's clock, which shows 09:00 at first. To the page, it's the same if the
// saved times move the other way.
fn move_saved_times(tab: BrowserTab, to_hour: Str) {
  seen = tab.stored(:unsent, "last-seen") else ""
  saved = tab.stored(:unsent, "runs") else ""
  expect seen.contains("T09:") and saved.contains("T09:")
  tab.store(:unsent, "last-seen", seen.replace("T09:", "T{to_hour}:"))
  tab.store(:unsent, "runs", saved.replace("T09:", "T{to_hour}:"))
}

fn set_clock_back_an_hour(tab: BrowserTab) { move_saved_times(tab, "10") }

fn sleep_for_an_hour(tab: BrowserTab) { move_saved_times(tab, "08") }

test "the clock keeps its time through a pause and a reload" {
  tab = start_drill()
  wait(10s)
  tab.click("Pause")
  wait(30s)
  tab.reload()
  expect clock(tab) == "0:10"
  tab.click("Resume")
  wait(5s)
  tab.reload()
  expect clock(tab) == "0:15"
}

test "a response is timed in full if the device's clock is set back, however many tabs see that" {
  tab = start_drill()
  for _ in 0..each(0, 2) { _ = open_tab("/room") }
  read_out(tab, "The pager goes off")
  wait(60_100ms)
  set_clock_back_an_hour(tab)
  wait(60_500ms)
  tab.click("Declare an incident")
  end_drill(tab)
  expect tab.texts(css("tbody td"))[3] == "2:00"
}

test "a browser that can't save doesn't make up for the same jump again and again" {
  tab = start_drill()
  wait(10_100ms)
  tab.set_storage_full(true)
  set_clock_back_an_hour(tab)
  wait(5_500ms)
  expect clock(tab) == "0:15"
}

test "a tab that noted the time a moment later isn't taken for a clock that was set back" {
  tab = start_drill()
  wait(1s)
  saved = tab.stored(:unsent, "runs")
  tab.store(:unsent, "last-seen", json.encode(Clock.now() + 600ms))
  wait(1s)
  expect tab.stored(:unsent, "runs") == saved
}

test "setting the device's clock back adds no time to a drill that's paused" {
  tab = start_drill()
  wait(10s)
  tab.click("Pause")
  set_clock_back_an_hour(tab)
  tab.click("Resume")
  wait(5s)
  expect clock(tab) == "0:15"
}

test "the clock runs through an absence of 14 minutes, but not one of 16" {
  (away, shown) = each((14m, "14:00"), (16m, "0:00"))
  start_drill().close()
  wait(away)
  expect clock(open_tab("/")) == shown
}

test "the clock runs through a short absence, but not through a night" {
  start_drill().close()
  wait(2m)
  tab = open_tab("/")
  expect clock(tab) == "2:00"
  tab.close()
  wait(14h)
  next_day = open_tab("/")
  expect clock(next_day) == "2:00" and next_day.is_visible("Paused")
  wait(1h)
  next_day.click("Resume")
  wait(10s)
  expect clock(next_day) == "2:10"
}

test "a long sleep pauses the clock before the page can skip a lull" {
  late = Inject { id: 1, title: "Late", timing: at(7200) }
  tab = start_drill_of(Script { title: "T", injects: [late] })
  tab.click("Skip lulls for me")
  wait(10_100ms)
  sleep_for_an_hour(tab)
  wait(5s)
  expect clock(tab) == "0:10" and tab.is_visible("Paused")
}

test "a drill that was paused for an absence stays paused if the device's clock is then set back" {
  tab = start_drill()
  wait(10_100ms)
  sleep_for_an_hour(tab)
  wait(5s)
  tab.store(:unsent, "last-seen", json.encode(Clock.now() + 1h))
  tab.reload()
  wait(5s)
  expect clock(tab) == "0:10" and tab.is_visible("Paused")
}

test "a press that comes straight after a long sleep is dated from before it" {
  tab = start_drill()
  wait(10_100ms)
  sleep_for_an_hour(tab)
  if each(true, false) {
    tab.click("Call Paylane")
    expect tab.texts(css(".action time")) == ["0:10"] and tab.is_visible("Paused")
  } else {
    end_drill(tab)
    expect saved_runs(tab).ended[0].final_drill().now == 10
  }
}

test "the notice of an absence goes once the clock runs again" {
  start_drill().close()
  wait(16m)
  tab = open_tab("/")
  wait(each(0s, 1m))
  expect tab.has_text(css(".toast"), "You were away")
  tab.click("Resume")
  wait(5s)
  expect clock(tab) == "0:05" and tab.count(css(".toast")) == 0
}

test "OK takes down the notice of an absence, and the clock stays paused until a reading" {
  before = start_drill()
  wait_until(before, "0:30")
  before.close()
  wait(16m)
  tab = open_tab("/")
  wait(each(0s, 1m))
  expect tab.has_text(css(".toast"), "You were away")
  tab.click("OK")
  wait(10s)
  expect tab.count(css(".toast")) == 0 and clock(tab) == "0:30" and tab.is_visible("Paused")
  read_out(tab, "The pager goes off")
  wait(5s)
  expect clock(tab) == "0:35" and tab.is_visible("Running")
}

test "a move that saves the pause for an absence tells of it again, unless the clock then runs" {
  start_drill().close()
  wait(16m)
  tab = open_tab("/")
  tab.click("OK")
  (controls, notices): (List<Text>, Int) = each(
    (["Call Paylane"], 1),
    (["Call Paylane", "OK", "Declare an incident"], 0),
    (["I've read it out: The pager goes off"], 0),
    (["End drill", "End and debrief"], 0),
  )
  for control in controls { tab.click(control) }
  wait(5s)
  expect tab.count(css(".toast"), showing: "You were away") == notices
}

test "an absence is measured from the time that an earlier version noted" {
  tab = start_drill()
  wait(2m)
  tab.store(:local, "last-seen", tab.stored(:unsent, "last-seen"), is_heard: false)
  tab.store(:unsent, "last-seen", none, is_heard: false)
  tab.close()
  (away, shown) = each((14m, "16:00"), (16m, "2:00"))
  wait(away)
  expect clock(open_tab("/")) == shown
}
