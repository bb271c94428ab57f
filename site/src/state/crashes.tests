// What's left of a drill when the browser is killed. slow/crash.mjs kills a real one.
import random
import test_tabs { BrowserTab, TabStorageArea, css, open_tab, wait }
import ../facilitator { clock, debrief_rows, on_offer, read_at, start_drill, wait_until }
import ../rules/seconds { parse_clock }

with test_tabs

type Saves = Map<(TabStorageArea, Text), Text>

fn saves(tab: BrowserTab) -> Saves {
  var found = Saves()
  for area in [TabStorageArea.local, TabStorageArea.unsent] {
    for key in tab.stored_keys(area) {
      if tab.stored(area, key) is some(text) { found[(area, key)] = text }
    }
  }

  found
}

// The page opens on the older saves that had reached the disk. After `delay`, it gets back what
// :unsent has lost.
fn crash(tab: BrowserTab, on_disk: Saves, away: Duration, delay: Duration = 100ms) -> BrowserTab {
  latest = saves(tab)
  for place, _ in latest {
    tab.store(place.0, place.1, on_disk.get(place), is_heard: false)
  }

  tab.close()
  wait(away)

  next = open_tab("/")
  wait(delay)
  for place, text in latest {
    if place.0 is :unsent and on_disk.get(place) != text { next.store(:unsent, place.1, text) }
  }

  next
}

// She reads the pager at 1:15, and the browser is killed at 1:24.
fn crash_after_the_pager(away: Duration) -> BrowserTab {
  tab = start_drill()
  wait_until(tab, "0:55")
  on_disk = saves(tab)
  read_at(tab, "1:15", "The pager goes off")
  wait_until(tab, "1:24")
  crash(tab, on_disk, away)
}

fn away_notices(tab: BrowserTab) -> Int { tab.count(css(".toast"), showing: "You were away") }

test "a long absence after a crash isn't part of a response" {
  tab = crash_after_the_pager(each(20m, 15h))
  wait(each(0s, 10s))
  expect clock(tab) == "1:20" and tab.is_visible("Paused") and away_notices(tab) == 1
  expect on_offer(tab) == ["First complaint"]
  tab.reload()
  wait(10s)
  expect clock(tab) == "1:20" and tab.is_visible("Paused")
  tab.click("Declare an incident")
  expect debrief_rows(tab, "The pager")
    == ["The pager goes off | 0:00 | 1:15 | 0:05 | Declare an incident"]
}

test "a short absence after a crash counts" {
  tab = crash_after_the_pager(5m)
  expect clock(tab) == "6:24" and tab.is_visible("Running") and away_notices(tab) == 0
}

fn seconds_shown(tab: BrowserTab) -> Int { parse_clock(clock(tab)) else panic("There's no clock.") }

// A drill that's about to crash, and what it had saved at some earlier time.
data Doomed { tab: BrowserTab, on_disk: Saves, last_press: Int }

fn play_at_random(edit rng: random.Rng) -> Doomed {
  tab = open_tab("/")
  var history: List<Saves> = [saves(tab)], last_press = 0
  tab.click("Start the drill")
  for _ in 0..rng.below(8) {
    history.push(saves(tab))
    if rng.below(2) == 0 {
      wait(1s * rng.below(if rng.below(2) == 0 { 5 } else { 40 }))
      continue
    }

    pause = if tab.is_visible("Running") { "Pause" } else { "Resume" }
    tab.click(if rng.below(3) == 0 { pause } else { "Hold the news" })
    last_press = seconds_shown(tab)
  }

  history.push(saves(tab))
  Doomed { tab, on_disk: history[rng.below(history.size)], last_press }
}

test "whichever saves a crash takes, an absence counts just if it's a short one" {
  set_time_limit(2m)
  var rng = random.new(each(0..40))
  Doomed { tab, on_disk, last_press } = play_at_random(edit rng)
  (crashed_at, was_running) = (seconds_shown(tab), tab.is_visible("Running"))
  away = [0, 300, 890, 901, 54_000][rng.below(5)]
  next = crash(tab, on_disk, 1s * away)

  // It's the same at once, after a while and after a reload.
  for waited in [0, 10, 20] {
    if not was_running {
      expect next.is_visible("Paused") and seconds_shown(next) == crashed_at
    } else if away > 900 {
      expect next.is_visible("Paused")
      expect max(last_press, crashed_at - 5) <= seconds_shown(next) <= crashed_at
      if waited < 20 { expect away_notices(next) == 1 }
    } else {
      expect next.is_visible("Running") and away_notices(next) == 0
      expect seconds_shown(next) == crashed_at + away + waited
    }

    wait(10s)
    if waited == 10 { next.reload() }
  }
}

test "however late the newest saves come back, a long absence doesn't count" {
  set_time_limit(2m)
  var rng = random.new(each(0..20))
  Doomed { tab, on_disk, last_press } = play_at_random(edit rng)
  crashed_at = seconds_shown(tab)
  next = crash(tab, on_disk, 901s, delay: 1s * rng.below(30))
  wait(10s)
  expect next.is_visible("Paused") and last_press <= seconds_shown(next) <= crashed_at
}
