// What's left of a drill when the browser is killed. slow/crash.mjs kills a real one.
import test_tabs { BrowserTab, TabStorageArea, css, open_tab, wait }
import ../facilitator { clock, debrief_rows, on_offer, read_at, start_drill, wait_until }

with test_tabs

type Saves = Map<(TabStorageArea, Text), Text>

fn saves(tab: BrowserTab) -> Saves {
  var found = Saves()
  for area in [TabStorageArea.local, TabStorageArea.unsent] {
    for key in tab.stored_keys(area) {
      if tab.stored(area, key) is some(text) { found[(area, key)] = text }
    }
  }

  found
}

// The page opens on the older saves that had reached the disk. After `delay`, it gets back what
// :unsent has lost.
fn crash(tab: BrowserTab, on_disk: Saves, away: Duration, delay: Duration = 100ms) -> BrowserTab {
  latest = saves(tab)
  for place, _ in latest {
    tab.store(place.0, place.1, on_disk.get(place), is_heard: false)
  }

  tab.close()
  wait(away)

  next = open_tab("/")
  wait(delay)
  for place, text in latest {
    if place.0 is :unsent and on_disk.get(place) != text { next.store(:unsent, place.1, text) }
  }

  next
}

// She reads the pager at 1:15, and the browser is killed at 1:24.
fn crash_after_the_pager(away: Duration) -> BrowserTab {
  tab = start_drill()
  wait_until(tab, "0:55")
  on_disk = saves(tab)
  read_at(tab, "1:15", "The pager goes off")
  wait_until(tab, "1:24")
  crash(tab, on_disk, away)
}

fn away_notices(tab: BrowserTab) -> Int { tab.count(css(".toast"), showing: "You were away") }

test "a long absence after a crash isn't part of a response" {
  tab = crash_after_the_pager(each(20m, 15h))
  wait(each(0s, 10s))
  expect clock(tab) == "1:20" and tab.is_visible("Paused") and away_notices(tab) == 1
  expect on_offer(tab) == ["First complaint"]
  tab.reload()
  wait(10s)
  expect clock(tab) == "1:20" and tab.is_visible("Paused")
  tab.click("Declare an incident")
  expect debrief_rows(tab, "The pager")
    == ["The pager goes off | 0:00 | 1:15 | 0:05 | Declare an incident"]
}

test "a short absence after a crash counts" {
  tab = crash_after_the_pager(5m)
  expect clock(tab) == "6:24" and tab.is_visible("Running") and away_notices(tab) == 0
}
