// Drills of the sample in which things happen more than once. Cards that aren't named go unread.
import test_tabs { BrowserTab, css, open_tab }
import ./facilitator {
  click_at, debrief_rows, end_drill, on_offer, read_at, start_drill, wait_until,
}
import ./rules/past_drills { past_file }

with test_tabs

const refund = "Refund the double charges"
const boss = "The boss has heard"

fn open_clues(tab: BrowserTab) -> List<Text> { tab.texts(css(".open-clue strong")) }

fn is_owed(tab: BrowserTab) -> Bool { tab.texts(css(".facts .trouble")).has("owed back") }

test "after two relapses and a rollback, each alarm has its own time, and the monitor says it's over" {
  set_time_limit(2m)
  tab = start_drill()
  click_at(tab, "0:10", "Restart the checkout servers")
  read_at(tab, "1:10", "Green again")
  click_at(tab, "2:30", "Again: Restart the checkout servers")
  read_at(tab, "2:50", "It's back")
  read_at(tab, "3:30", "Green again (2)")
  read_at(tab, "5:10", "It's back (2)")
  click_at(tab, "5:30", "Roll back release 4.12")
  wait_until(tab, "8:14")
  expect not on_offer(tab).has("Green again (3)")
  wait_until(tab, "8:15")
  expect on_offer(tab).has("Green again (3)")

  room = open_tab("/room")
  expect room.texts(css("time")) == ["5:10", "3:30", "2:50", "1:10"]

  rows = debrief_rows(tab, "It's back")
  expect rows == [
    "It's back | 2:50 | 2:50 | 2:40 | Roll back release 4.12",
    "It's back (2) | 5:10 | 5:10 | 0:20 | Roll back release 4.12",
  ]
  expect tab.texts(css(".stats dt + dd"))[1..4] == ["2 of 2", "1:30", "2:40"]
  expect tab.texts(css(".strand-news span"))
    == ["Green again", "It's back", "Green again (2)", "It's back (2)"]
  expect tab.texts(css(".strand-team span")) == [
    "Restart the checkout servers",
    "Restart the checkout servers",
    "Roll back release 4.12, which answered “It's back” in 2:40 and “It's back (2)” in 0:20",
  ]
  for mark in ["Read out at 2:50", "Read out at 5:10", "Action at 0:10", "Action at 2:30"] {
    expect tab.count(css(".track > [aria-label='{mark}']")) == 1
  }

  expect tab.texts(css(".lane > span")).has("Green again (3)")
  tab.click("Copy")
  expect rows.all(row => tab.copied()?.contains("| {row} |") == true)
}

test "a second refund repays what the first was too early for, and either can be unticked" {
  set_time_limit(2m)
  tab = start_drill()
  click_at(tab, "1:00", refund)
  read_at(tab, "5:40", "Charged twice")
  expect open_clues(tab) == ["Charged twice"]
  click_at(tab, "6:00", "Again: {refund}")
  wait_until(tab, "7:29")
  expect is_owed(tab) and open_clues(tab).is_empty()
  wait_until(tab, "7:30")
  expect not is_owed(tab) and tab.texts(css(".action time")) == ["1:00", "6:00"]

  if each(true, false) {
    click_at(tab, "7:40", refund)
    tab.click("Untick it")
    expect tab.texts(css(".action time")) == ["6:00"] and not is_owed(tab)
    expect debrief_rows(tab, "Charged") == ["Charged twice | 5:30 | 5:40 | 0:20 | {refund}"]
  } else {
    click_at(tab, "7:40", "{refund} (2)")
    tab.click("Untick it")
    expect tab.texts(css(".action time")) == ["1:00"] and is_owed(tab)
    expect open_clues(tab) == ["Charged twice"]
  }
}

test "a second refund that's made once the money is owed has dealt with the complaint" {
  tab = start_drill()
  click_at(tab, "1:00", refund)
  click_at(tab, "5:10", "Again: {refund}")
  read_at(tab, "5:40", "Charged twice")
  expect debrief_rows(tab, "Charged") == ["Charged twice | 5:30 | 5:40 | – | Already dealt with"]
}

fn hear_the_boss_twice() -> BrowserTab {
  tab = start_drill()
  read_at(tab, "8:40", boss)
  wait_until(tab, "11:39")
  expect not on_offer(tab).has("{boss} (2)") and tab.texts(css(".upcoming span"))[0] == "{boss} (2)"
  wait_until(tab, "11:40")
  expect on_offer(tab).has("{boss} (2)")
  read_at(tab, "11:50", "{boss} (2)")
  expect open_clues(tab) == ["{boss} (2)", boss] and tab.is_visible("Coping, 2 clues open")
  expect tab.texts(css(".stopwatch")) == ["0:00", "3:10"]
  tab
}

test "one update answers the boss twice, and she comes back a third time but not a fourth" {
  set_time_limit(2m)
  tab = hear_the_boss_twice()
  click_at(tab, "12:20", "Update the leadership")
  read_at(tab, "14:50", "{boss} (3)")
  expect open_clues(tab) == ["{boss} (3)"]
  wait_until(tab, "18:00")
  expect debrief_rows(tab, boss) == [
    "{boss} | 8:30 | 8:40 | 3:40 | Update the leadership",
    "{boss} (2) | 11:40 | 11:50 | 0:30 | Update the leadership",
    "{boss} (3) | 14:50 | 14:50 | – | Unanswered",
  ]
}

test "Answered and Set aside close just their own reading" {
  set_time_limit(2m)
  tab = hear_the_boss_twice()
  (control, undo, outcome) = each(
    ("Answered", "answering", "0:10 | Answered off the script"),
    ("Set aside", "setting aside", "– | Set aside unanswered"),
  )
  click_at(tab, "12:00", "{control}: {boss} (2)")
  tab.reload()
  expect open_clues(tab) == [boss]
  expect tab.attribute("Undo", "data-tip") == "Undo {undo} “{boss} (2)”"
  expect debrief_rows(tab, boss)
    == ["{boss} | 8:30 | 8:40 | – | Unanswered", "{boss} (2) | 11:40 | 11:50 | {outcome}"]
}

test "the boss's second call is withdrawn if payments have recovered, and there's no third" {
  set_time_limit(2m)
  tab = start_drill()
  read_at(tab, "8:40", boss)
  click_at(tab, "8:50", "Turn off automatic retries")
  tab.click("Roll back release 4.12")
  wait_until(tab, "11:40")
  expect tab.texts(css(".kept-back .withdrawn")).last() == "{boss} (2)"
  wait_until(tab, "15:00")
  expect debrief_rows(tab, boss) == [
    "{boss} | 8:30 | 8:40 | – | Unanswered",
    "{boss} (2) | 11:40 | – | – | Withdrawn (Card payments: going through)",
  ]
}

test "a drill that was saved before there were repeats has none" {
  (old_sample, _) = past_file("v1_friday.json").cut_text(`,"started_at"`)
  is_over = each(true, false)
  saved = old_sample
    + `,"started_at":"2026-09-21T14:13:20.000Z","banked":340000,`
    + `"steps":[{"at":60,"move":{"act":17}},{"at":340,"move":{"read_out":71}}],"watch":`

  tab = open_tab(if is_over { "/debrief" } else { "/" })
  runs = if is_over {
    `{"ended":[` + saved + `"stopped"}]}`
  } else {
    `{"current":` + saved + `"paused"}}`
  }

  tab.store(:unsent, "runs", runs)
  tab.reload()
  if not is_over {
    tab.click("Resume")
    wait_until(tab, "5:50")
    expect tab.is_checked(refund) and not tab.is_visible("Again: {refund}")
    end_drill(tab)
  }

  expect tab.texts(css("tbody td")).last() == "Already dealt with" and tab.count(css(".alert")) == 0
}
