import test_tabs { BrowserTab, css, open_tab, wait }
import ../facilitator { on_offer, start_drill }

with test_tabs

test "R doesn't record the next card if the one that she's reading is withdrawn" {
  tab = start_drill()
  tab.click("Restart the checkout servers")
  tab.click("Check recent deploys")
  wait(40s)
  expect on_offer(tab) == ["The pager goes off", "This morning's release"]
  wait(8s)  // She reads the pager aloud, and at 0:45 the restart makes it untrue.
  tab.press("r")
  expect on_offer(tab) == ["This morning's release"] and tab.count(css(".stopwatch")) == 0
}
