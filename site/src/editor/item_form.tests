import json
import test_tabs { BrowserTab, css, open_tab, role, wait }
import ../facilitator { on_offer, read_at, wait_until }
import ../relapse { relapse }

with test_tabs

fn pick(tab: BrowserTab, field: Str, option: Str) {
  tab.type(field, option)
  tab.click(role(:option, option))
}

fn open_form(list: Str, button: Str) -> BrowserTab {
  tab = open_tab("/script")
  tab.click(role(:tab, list))
  tab.click(button)
  tab
}

test "a new inject comes due after its cue, and obeys its facts" {
  tab = open_form("Injects", "Add inject")
  tab.type("Title", "Bank calls")
  tab.type("Words to read out", "Why so many retries?")
  tab.type("Delay", "0:05")
  tab.type("Counted from", "“Declare an incident”")
  pick(tab, "True only while", "Automatic retries: on")
  pick(tab, "Answered by any of", "Call Paylane")
  tab.click("Save")
  expect tab.texts(css(".items li:last-child .terms > span"))
    == ["Automatic retries: on", "Call Paylane"]

  tab.click("Drill")
  tab.click("Start the drill")
  wait(10s)
  tab.click("Declare an incident")
  wait(4s)
  expect not on_offer(tab).has("Bank calls")
  wait(1s)
  expect on_offer(tab).has("Bank calls")
  tab.click("Turn off automatic retries")
  expect not on_offer(tab).has("Bank calls")
}

test "a new fact can be changed by a new action" {
  tab = open_form("Facts", "Add fact")
  tab.type("Name", "Fraud checks")
  tab.type("When it's fine", "on")
  tab.type("When it's in trouble", "bypassed")
  tab.click("Save")
  tab.click(role(:tab, "Actions"))
  tab.click("Add action")
  tab.type("Title", "Bypass")
  pick(tab, "At once makes", "Fraud checks: bypassed")
  tab.click("Save")

  tab.click("Drill")
  tab.click("Start the drill")
  tab.click("Bypass")
  expect tab.texts(css(".facts li")).last() == "Fraud checks bypassed"
}

test "choosing a fact's other state replaces the first" {
  tab = open_form("Consequences", "Edit The rollback finishes")
  pick(tab, "Makes", "Release 4.12: live")
  tab.click("Save")
  expect tab.texts(css(".items li:first-child .state")) == ["Release 4.12: live"]
}

test "a blank title or an unreadable delay isn't saved" {
  tab = open_form("Consequences", "Edit The rollback finishes")
  (field, text) = each(("Title", "  "), ("Delay", "1:75"), ("Delay", ""))
  tab.type(field, text)
  tab.click("Save")
  expect tab.count(css("dialog")) == 1
}

test "a half filled form asks before it's thrown away" {
  tab = open_form("Injects", "Edit First complaint")
  tab.type("Title", "Second thoughts")
  tab.press("escape")
  tab.click("Keep editing")
  expect tab.value("Title") == "Second thoughts"
  tab.click("Cancel")
  tab.click("Discard")
  expect tab.count(css("dialog")) == 0 and tab.is_disabled("Undo")
}

test "Back and a reload ask first, just while a form has changes" {
  tab = open_tab("/")
  tab.click("Script")
  tab.click(each("Add inject", "Edit First complaint", "Setup"))
  is_changed = each(true, false)
  if is_changed { tab.type("Title", "Half done") }

  if each(true, false) {
    tab.back()
    expect if is_changed { tab.value("Title") == "Half done" } else { tab.address() == "/" }
  } else {
    tab.reload()
  }

  expect tab.browser_messages().size == Int(is_changed)
}

test "a form's Save is in sight at 1280 by 800 or less, and covers no field that has the focus" {
  set_time_limit(2m)
  tab = open_tab("/script")
  height = each(800, 500)
  tab.resize(1280, height)
  (list, button, last_field) = each(
    ("Injects", "Edit The pager goes off", "Urgent: offer it even if the team is swamped"),
    ("Consequences", "Edit The restart brings a respite", "Makes"),
  )
  tab.click(role(:tab, list))
  tab.click(button)
  wait(1s)

  (form, save) = (tab.bounding_box(css("dialog")), tab.bounding_box("Save"))
  expect save.y + save.height <= form.y + form.height <= F64(height)
  tab.focus(last_field)
  expect not tab.bounding_box(last_field).overlaps(tab.bounding_box(css("dialog footer")))
}

test "an item's times start at 1, and are listed once there are more" {
  (list, title) = each(
    ("Injects", "The pager goes off"),
    ("Actions", "Check the dashboards"),
    ("Consequences", "The rollback finishes"),
  )
  tab = open_form(list, "Edit {title}")
  listed = css(".items li:first-child .repeats")
  expect tab.value("Times at most") == "1" and tab.count(listed) == 0
  tab.type("Times at most", "9")
  tab.click("Save")
  expect tab.texts(listed) == ["9 times at most"]
}

test "an inject can be made to come back, and not to any more" {
  tab = open_form("Injects", "Edit The pager goes off")
  listed = css(".items li:first-child .repeats")
  tab.type("Times at most", "2")
  tab.type("Comes back after", "0:01")
  tab.click("Save")
  expect tab.texts(listed) == ["2 times at most", "Comes back after 0:01"]

  tab.click("Edit The pager goes off")
  expect tab.value("Comes back after") == "0:01"
  tab.type("Comes back after", "")
  tab.click("Save")
  expect tab.texts(listed) == ["2 times at most"]
}

test "times or a comeback that are out of range aren't saved" {
  tab = open_form("Injects", "Edit The pager goes off")
  (field, text) = if each(true, false) {
    ("Times at most", each("0", "10", "", "1.5", "-1", "two"))
  } else {
    ("Comes back after", each("0:00", "0", "1:75", "soon", "1441"))
  }

  tab.type(field, text)
  tab.click("Save")
  expect tab.count(css("dialog")) == 1 and tab.stored(:unsent, "script") is none
}

const cant_come_back = "This can't come back while Times at most is 1."

fn form_warnings(tab: BrowserTab) -> List<Text> { tab.texts(css("dialog .alert")) }

fn warned_rows(tab: BrowserTab) -> List<Text> { tab.texts(css(".summary:has(.alert) h3")) }

test "a form and its row warn of a comeback until there's a time for it" {
  tab = open_form("Injects", "Edit First complaint")
  expect form_warnings(tab).is_empty()
  tab.type("Comes back after", "0:10")
  expect form_warnings(tab) == [cant_come_back]
  tab.click("Save")
  expect warned_rows(tab) == ["First complaint"]
  expect tab.texts(css(".summary .alert")) == [cant_come_back]

  tab.click("Edit First complaint")
  tab.type("Times at most", "2")
  expect form_warnings(tab).is_empty()
  tab.click("Save")
  expect warned_rows(tab).is_empty()

  tab.click("Drill")
  tab.click("Start the drill")
  read_at(tab, "1:20", "First complaint")
  wait_until(tab, "1:29")
  expect on_offer(tab) == ["The pager goes off"]
  wait(1s)
  expect on_offer(tab) == ["The pager goes off", "First complaint (2)"]
}

test "a row warns of a dead end and then of a comeback, and its form of just the comeback" {
  tab = open_tab("/script")
  tab.store(:unsent, "script", json.encode(relapse))
  tab.click(role(:tab, "Actions"))
  tab.click("Delete Break")
  tab.click(role(:tab, "Injects"))
  tab.click("Edit Alarm")
  tab.type("Times at most", "1")
  tab.type("Comes back after", "0:10")
  expect form_warnings(tab) == [cant_come_back]
  tab.click("Save")
  expect tab.texts(css(".summary .alert"))
    == ["This can never come up. Nothing leads to the change to “Payments: down”.", cant_come_back]
}

test "an opened file's inject is warned of just if it promises a comeback that doesn't come" {
  set_time_limit(2m)
  times = each("", `,"times_at_most":1`, `,"times_at_most":2`, `,"times_at_most":9`)
  comeback = each("", `,"comes_back_after":1`, `,"comes_back_after":10`)
  file = `{"title":"T","injects":[{"id":1,"title":"Ring","words":"W"` + times + comeback + `}]}`
  tab = open_tab("/script")
  tab.add_file("t.json", "application/json", file.bytes)
  tab.type(css("input[type=file]"), "t.json")

  is_promised = tab.has_text(css(".summary"), "Comes back after")
  row = tab.texts(css(".summary .alert"))
  tab.click("Edit Ring")
  form = form_warnings(tab)
  tab.click("Save")

  tab.click("Drill")
  tab.click("Start the drill")
  read_at(tab, "0:00", "Ring")
  wait(10s)
  is_broken = is_promised and on_offer(tab).is_empty()
  expect row == form and form == if is_broken { [cant_come_back] } else { [] }
}
