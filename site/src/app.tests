import test_tabs { css, open_tab, wait }
import ./facilitator {
  click_at, clock, debrief_rows, end_drill, on_offer, read_at, read_out, start_drill, untick,
}

with test_tabs

test "the example in README.md runs as shown" {
  tab = start_drill()
  expect on_offer(tab) == ["The pager goes off"]
  read_at(tab, "0:10", "The pager goes off")
  click_at(tab, "0:30", "Declare an incident")
  tab.click("Skip ahead")
  expect clock(tab) == "1:15" and on_offer(tab) == ["First complaint"]
  expect debrief_rows(tab, "")[0] == "The pager goes off | 0:00 | 0:10 | 0:20 | Declare an incident"
}

test "injects are offered as they come due, and go once they're read" {
  tab = start_drill()
  wait(74s)
  expect on_offer(tab) == ["The pager goes off"]
  wait(1s)
  expect clock(tab) == "1:15" and on_offer(tab) == ["The pager goes off", "First complaint"]
  read_out(tab, "The pager goes off")
  expect on_offer(tab) == ["First complaint"]
}

test "an inject can be put off for a minute, or dropped" {
  tab = start_drill()
  tab.click("In a minute: The pager goes off")
  wait(59s)
  expect on_offer(tab).is_empty()
  wait(1s)
  tab.click("Drop: The pager goes off")
  expect on_offer(tab).is_empty()
}

test "an action changes the facts, and withdraws the card that it makes untrue" {
  tab = start_drill()
  wait(4m)
  expect on_offer(tab).has("Called out in public")
  tab.click("Update the status page")
  expect not on_offer(tab).has("Called out in public")
  expect tab.texts(css(".kept-back small"))
    == ["Withdrawn, since it needs Status page: out of date"]
  expect tab.texts(css(".facts .trouble")) == ["failing", "live", "on", "going ahead"]
  expect tab.texts(css(".action time")) == ["4:00"]

  untick(tab, "Update the status page")
  expect on_offer(tab).has("Called out in public") and tab.count(css(".kept-back")) == 0
}

test "an action can't be unticked once its finding has been read out" {
  tab = start_drill()
  tab.click("Check recent deploys")
  wait(20s)
  read_out(tab, "This morning's release")
  untick(tab, "Check recent deploys")
  expect tab.is_checked("Check recent deploys")
  expect tab.has_text(css(".toast"), "Undo that first.")
}

test "what's counting down is listed soonest first" {
  tab = start_drill()
  tab.click("Update the status page")
  wait(10s)
  tab.click("Roll back release 4.12")

  // One 2:20 is the support queue draining, which the status page has cued.
  expect tab.texts(css(".upcoming time")) == ["1:05", "2:00", "2:20", "2:20", "3:50", "4:50"]
  expect tab.texts(css(".upcoming span"))[..2] == ["First complaint", "The rollback finishes"]
  expect tab.texts(css(".upcoming small"))[4] == "Inject, only if Status page: out of date"
  expect tab.is_visible("and 6 more")
}

test "the rest of what's counting down opens, stays open as the clock runs, and closes" {
  tab = start_drill()
  tab.click("and 4 more")
  wait(10s)
  expect tab.texts(css(".upcoming time"))
    == ["1:05", "2:20", "3:50", "4:50", "6:20", "6:50", "8:20", "9:20", "11:50", "14:50"]
  expect tab.attribute("Show fewer", "aria-expanded") == "true"
  tab.click("Show fewer")
  expect tab.count(css(".upcoming time")) == 6 and tab.is_focused("and 4 more")
}

test "a clue's stopwatch starts when it's read, and stops at the action that answers it" {
  tab = start_drill()
  wait(40s)
  read_out(tab, "The pager goes off")
  wait(12s)
  tab.click("Call Paylane")
  expect tab.texts(css(".stopwatch")) == ["0:12"] and tab.is_visible("Read at 0:40")
  tab.click("Declare an incident")
  expect tab.count(css(".stopwatch")) == 0
}

test "a third open clue holds back the news, until one is closed" {
  tab = start_drill()
  wait(4m)
  read_out(tab, "The pager goes off")
  read_out(tab, "First complaint")
  expect tab.is_visible("Coping, 2 clues open")
  read_out(tab, "Called out in public")
  expect tab.is_visible("Swamped, 3 clues open") and on_offer(tab).is_empty()
  expect tab.texts(css(".kept-back span")) == ["A confident guess"]
  tab.click("{each("Answered", "Set aside")}: First complaint")
  expect on_offer(tab) == ["A confident guess"]
}

test "holding the news lets only what's urgent through" {
  tab = start_drill()
  tab.click("Hold the news")
  wait(75s)
  expect on_offer(tab) == ["The pager goes off"]
  tab.click("Hold the news")
  expect on_offer(tab).size == 2
}

test "skipping stops at the next news, and can't pass a card that's unread" {
  tab = start_drill()
  expect tab.is_disabled("Skip ahead")
  read_out(tab, "The pager goes off")
  wait(5s)
  expect tab.is_visible("The next thing happens in 1:10.")
  tab.click("Skip to 1:15")
  expect clock(tab) == "1:15" and on_offer(tab) == ["First complaint"]
  tab.click("Undo")
  expect clock(tab) == "0:05" and on_offer(tab).is_empty()
}

test "notes join the latest lines of the story, newest first" {
  tab = start_drill()
  read_out(tab, "The pager goes off")
  wait(7s)
  tab.click("Answered: The pager goes off")
  expect tab.is_disabled("Add note")
  tab.type("Note for the debrief", "Nobody took charge")
  tab.click("Add note")
  expect tab.value("Note for the debrief") == ""
  expect tab.texts(css(".story span")) == [
    "Nobody took charge",
    "Something unscripted, which answered “The pager goes off” in 0:07",
    "The pager goes off",
  ]
}

test "two tabs that work one drill lose none of each other's moves" {
  tab = start_drill()
  other = open_tab("/")
  tab.click("Call Paylane")
  other.click("Declare an incident")
  read_out(tab, "The pager goes off")
  wait(1s)
  expect tab.count(css(".taken")) == 2 and other.count(css(".taken")) == 2
  expect on_offer(other).is_empty()
}

test "every screen fits a phone" {
  set_time_limit(2m)
  tab = start_drill()
  tab.resize(360, 740)
  read_out(tab, "The pager goes off")
  expect not tab.overflows_horizontally(css("html"))
  end_drill(tab)
  for address in ["/", "/script", "/debrief", "/room"] {
    tab.visit(address)
    expect not tab.overflows_horizontally(css("html"))
  }
}

test "a double click reads out just one card" {
  tab = start_drill()
  wait(75s)
  tab.double_click("I've read it out: The pager goes off")
  expect on_offer(tab) == ["First complaint"]
}

test "the system's story is the same whether the time is skipped or sat through" {
  tab = start_drill()
  tab.click("Restart the checkout servers")
  tab.click("Roll back release 4.12")
  if each(true, false) {
    wait(3m)
  } else {
    // The skips stop at 0:45, 1:00, 2:00 and 3:30.
    for key in ["r", "s", "s", "r", "s", "s"] { tab.press(key) }
  }

  end_drill(tab)
  expect tab.texts(css(".strand-system time")) == ["0:45", "0:45", "2:00", "2:00"]
  expect tab.texts(css(".strand-system span")) == [
    "The restart brings a respite",
    "Card payments: going through",
    "The rollback finishes",
    "Release 4.12: rolled back",
  ]
}

test "random clicks and typing don't break a drill or the editor" {
  set_time_limit(2m)
  tab = start_drill()
  tab.visit(each("/", "/script"))
  tab.run_random_steps(80)
}

test "a saved script that's damaged is reported" {
  tab = open_tab("/")
  tab.store(:unsent, "script", "garbage")
  tab.reload()
  expect tab.has_text(css(".toast"), "The script saved in this browser couldn't be read.")
}

test "news that waits stays listed with its reason, and a withdrawal goes after a while" {
  tab = start_drill()
  tab.click("Restart the checkout servers")
  wait(45s)
  tab.click("Check the dashboards")
  wait(44s)
  expect tab.texts(css(".kept-back span"))
    == ["Timeouts at two seconds", "The pager goes off", "First complaint"]
  wait(31s)
  expect tab.texts(css(".kept-back small")) == ["Waiting for Card payments: failing"]
}

test "a skip stops at news even if that's held back" {
  tab = start_drill()
  read_out(tab, "The pager goes off")
  tab.click("Hold the news")
  tab.click("Skip ahead")
  expect clock(tab) == "1:15" and tab.is_visible("Held while the team is swamped")
}

// A chart's marks are left out, since each chart has a list that says the same.
test "every tooltip belongs to something that takes the focus" {
  tab = start_drill()
  read_out(tab, "The pager goes off")
  address = each("/", "/script", "/debrief")
  if each(true, false) { end_drill(tab) }
  tab.visit(address)
  expect tab.count(css("[data-tip]")) > 0
  expect tab.count(css("[data-tip]:not(a):not(button):not(input)"))
    == tab.count(css(".chart [data-tip]"))
}
