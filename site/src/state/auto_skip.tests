import test_tabs { open_tab, wait }
import ../facilitator { clock, read_out, start_drill }

with test_tabs

test "the page skips a lull by itself only once the team has nothing open" {
  tab = start_drill()
  read_out(tab, "The pager goes off")
  tab.click("Skip lulls for me")
  wait(30s)
  tab.click("Declare an incident")
  wait(19s)
  expect clock(tab) == "0:49" and tab.is_visible("in 1 s")
  wait(1s)
  expect clock(tab) == "1:15"

  tab.click("Undo")
  wait(2s)
  expect clock(tab) == "0:52" and not tab.is_checked("Skip lulls for me")
}

test "the page skips no lull by itself while the clock is paused, or the news is held" {
  tab = start_drill()
  tab.click("Drop: The pager goes off")
  wait(25s)
  (control, shown) = each(("Pause", "0:25"), ("Hold the news", "0:55"))
  tab.click(control)
  tab.click("Skip lulls for me")
  wait(30s)
  expect clock(tab) == shown
}

test "the page waits 20 seconds after one skip before it makes another" {
  tab = start_drill()
  tab.click("Drop: The pager goes off")
  tab.click("Roll back release 4.12")
  tab.click("Skip lulls for me")
  wait(20s)
  tab.click("Drop: First complaint")
  wait(20s)
  expect clock(tab) == "2:00"  // The rollback finishes, which gives her nothing to read.
  wait(19s)
  expect clock(tab) == "2:19"
  wait(1s)
  expect clock(tab) == "2:30"
}

test "the page doesn't skip the moment that she undoes a tick" {
  tab = start_drill()
  tab.click("Drop: The pager goes off")
  tab.click("Skip lulls for me")
  wait(15s)
  tab.click("Call Paylane")
  wait(10s)
  tab.click("Undo")
  wait(1s)
  expect clock(tab) == "0:26"
}

test "whatever she last did to the drill, 20 quiet seconds pass before the page skips" {
  tab = start_drill()
  tab.click("Drop: The pager goes off")
  tab.click("Skip lulls for me")
  wait(15s)
  tab.click("Declare an incident")
  wait(10s)
  controls: List<Text> = each(
    ["Undo"],
    ["Declare an incident", "Untick it"],
    ["Brief the support team"],
    ["Pause", "Resume"],
    ["Hold the news", "Hold the news"],
  )
  working_tab = if each(true, false) { tab } else { open_tab("/") }
  for control in controls { working_tab.click(control) }

  wait(19s)
  expect clock(tab) == "0:44"
  wait(1s)
  expect clock(tab) == "1:15"
}
