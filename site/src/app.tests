import test_tabs { wait }
import ./facilitator { clock, on_offer, read_out, start_drill }

with test_tabs

test "injects are offered as they come due, and go once they're read" {
  tab = start_drill()
  wait(74s)
  expect on_offer(tab) == ["The pager goes off"]
  wait(1s)
  expect clock(tab) == "1:15" and on_offer(tab) == ["The pager goes off", "First complaint"]
  read_out(tab, "The pager goes off")
  expect on_offer(tab) == ["First complaint"]
}

test "an inject can be put off for a minute, or dropped" {
  tab = start_drill()
  tab.click("In a minute: The pager goes off")
  wait(59s)
  expect on_offer(tab).is_empty()
  wait(1s)
  tab.click("Drop: The pager goes off")
  expect on_offer(tab).is_empty()
}

test "the clock keeps its time through a pause and a reload" {
  tab = start_drill()
  wait(10s)
  tab.click("Pause")
  wait(30s)
  tab.reload()
  expect clock(tab) == "0:10"
  tab.click("Resume")
  wait(5s)
  tab.reload()
  expect clock(tab) == "0:15"
}
