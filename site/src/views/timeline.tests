import test_tabs { BrowserTab, css, open_tab, wait }
import ../facilitator { end_drill, play_short_drill, read_out, start_drill }

with test_tabs

fn mark(tab: BrowserTab, description: Str) -> Text {
  tab.attribute(css(".track > [aria-label='{description}']"), "style") else "no such mark"
}

test "each mark is drawn where it belongs in a drill of 250 seconds" {
  tab = play_short_drill()
  expect tab.texts(css(".tick")) == ["0:00", "1:00", "2:00", "3:00", "4:00"]
  expect tab.count(css(".lane")) == 9 + 4 + 2
  expect mark(tab, "In trouble (out of date) from 0:00 to 3:05") == "left: 0%; width: 74%;"
  expect mark(tab, "Fine (up to date) from 3:05 to 4:10") == "left: 74%; width: 26%;"
  expect mark(tab, "Due, but not read from 1:15 to 1:25") == "left: 30%; width: 4%;"
  expect mark(tab, "Read out at 1:25") == "left: 34%; width: 0%;"
  expect mark(tab, "Response time (1:40) from 1:25 to 3:05") == "left: 34%; width: 40%;"
  expect mark(tab, "Withdrawn or dropped at 4:00") == "left: 96%; width: 0%;"
  expect mark(tab, "Action at 0:50") == "left: 20%; width: 0%;"
  expect tab.attribute(css(".axis .skip"), "style") == "left: 20%; width: 10%;"
}

test "the first screen forecasts a drill in which nobody acts" {
  tab = open_tab("/")
  expect tab.count(css(".pin")) == 13 and tab.count(css("[aria-label='5:30 Charged twice']")) == 1
  expect tab.count(css("[aria-label='14:30 The boss has heard (3)']")) == 1
  expect mark(tab, "In trouble (surging) from 12:00 to 16:00") == "left: 75%; width: 25%;"
}

test "a clue that was put off and never answered is drawn from when it first came due" {
  tab = start_drill()
  tab.click("In a minute: The pager goes off")
  wait(70s)
  read_out(tab, "The pager goes off")
  wait(30s)
  end_drill(tab)
  expect mark(tab, "Due, but not read from 0:00 to 1:10") == "left: 0%; width: 70%;"
  expect mark(tab, "Never answered from 1:10 to 1:40") == "left: 70%; width: 30%;"
}

test "a clue that the team had already dealt with isn't drawn as unanswered" {
  tab = start_drill()
  tab.click("Declare an incident")
  read_out(tab, "The pager goes off")
  wait(10s)
  end_drill(tab)
  expect mark(tab, "Read out at 0:00") == "left: 0%; width: 0%;"
  expect tab.count(css(".track > [aria-label^='Never answered']")) == 0
}

test "the forecast can be read with only a keyboard" {
  tab = open_tab("/")
  tab.press_in(css("summary"), "enter")
  expect tab.texts(css(".strand-news")).size == tab.count(css(".pin"))
  expect tab.texts(css(".story time"))[3..8] == ["4:00", "5:00", "5:00", "5:30", "6:30"]
  expect tab.texts(css(".story span"))[3..8] == [
    "Called out in public",
    "Retries charge people twice",
    "Double charges: owed back",
    "Charged twice",
    "The sale is coming",
  ]
}
