import test_tabs { css, open_tab, wait }
import ../facilitator {
  click_at, debrief_rows, end_drill, play_short_drill, read_at, read_out, start_drill, wait_until,
}

with test_tabs

test "the debrief's figures are counted from the readings" {
  tab = play_short_drill()
  expect tab.texts(css(".stats dd")).chunks(2).map(it => it.join(" ")) == [
    "4:10 with 0:25 skipped",
    "2 of 2 that called for an answer",
    "1:00 of those answered",
    "1:40 First complaint",
    "2 came due, but went unread",
  ]
  expect tab.texts(css("tbody td")).chunks(5).map(it => it.join(" | ")) == [
    "The pager goes off | 0:00 | 0:30 | 0:20 | Declare an incident",
    "First complaint | 1:15 | 1:25 | 1:40 | Update the status page",
    "A confident guess | 2:30 | – | – | Dropped",
    "Called out in public | 4:00 | – | – | Withdrawn (Status page: up to date)",
  ]

  tab.click("Show backstage")
  expect tab.texts(css(".story time")) == ["0:30", "0:50", "1:25", "3:05", "3:05"]
}

test "a response time says how much of it was skipped" {
  tab = start_drill()
  read_out(tab, "The pager goes off")
  wait(10s)
  tab.click("Skip ahead")
  read_out(tab, "First complaint")
  tab.click("Declare an incident")
  end_drill(tab)
  expect tab.texts(css("tbody td"))[3] == "(1:05 of it skipped) 1:15"
  expect tab.is_visible("1 of 2")
}

test "the table and the Markdown give the same times, and the table sorts by response time" {
  (pager, complaint, guess) = ("The pager goes off", "First complaint", "A confident guess")
  tab = start_drill()
  read_at(tab, "0:10", pager)
  click_at(tab, "0:20", "Skip ahead")
  read_at(tab, "1:20", complaint)
  click_at(tab, "1:30", "Brief the support team")
  click_at(tab, "1:40", "Declare an incident")
  wait_until(tab, "2:40")
  expect debrief_rows(tab, pager)
    == ["{pager} | 0:00 | 0:10 | (0:55 of it skipped) 1:30 | Declare an incident"]
  expect tab.texts(css(".stats dt + dd"))[2] == "0:50"

  tab.click("Copy")
  lines = (tab.copied() else "").lines()
  expect lines.has("- Median response: 0:50")
  expect lines.has("| {pager} | 0:00 | 0:10 | 1:30 (0:55 skipped) | Declare an incident |")

  titles = css("tbody td:first-child")
  tab.click("Response time")
  expect tab.texts(titles) == [complaint, pager, guess]
  tab.click("Response time")
  expect tab.texts(titles) == [pager, complaint, guess]
}

test "a drill that's ended at once has a debrief with no times in it" {
  tab = start_drill()
  end_drill(tab)
  expect tab.texts(css(".stats dt + dd")) == ["0:00", "0 of 0", "–", "–", "1"]
}

test "there's no debrief before a drill has ended" {
  expect open_tab("/debrief").is_visible("No drill has ended yet")
}

test "the copied report has the same figures as the screen" {
  tab = play_short_drill()
  tab.click("Copy")
  lines = (tab.copied() else "").lines()
  expect lines.has("- Median response: 1:00") and lines.has("- 0:50 **Backstage** Skipped to 1:15")
  expect lines.has("| First complaint | 1:15 | 1:25 | 1:40 | Update the status page |")
}

test "an earlier debrief can be opened and deleted, which leaves the other" {
  tab = play_short_drill()
  tab.click("Drill")
  tab.click("Start the drill")
  wait(5s)
  end_drill(tab)
  expect tab.texts(css(".stats dd"))[0] == "0:05"
  tab.click(css("[aria-pressed=false]"))
  expect tab.texts(css(".stats dd"))[0] == "4:10"
  tab.click("Delete")
  tab.click("Delete it")
  tab.reload()
  expect tab.texts(css(".stats dd"))[0] == "0:05" and tab.count(css("[aria-pressed]")) == 0
}

test "a clue that's set aside gets no response time" {
  tab = start_drill()
  read_out(tab, "The pager goes off")
  wait(10s)
  tab.click("Set aside: The pager goes off")
  end_drill(tab)
  expect tab.texts(css("tbody td"))[3..] == ["–", "Set aside unanswered"]
}
