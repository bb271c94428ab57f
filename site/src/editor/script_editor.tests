import test_tabs { css, open_tab, role }
import ../facilitator { on_offer, start_drill }

with test_tabs

test "a deletion can be undone and redone, and outlasts a reload" {
  tab = open_tab("/script")
  tab.click("Delete First complaint")
  tab.click("Undo")
  expect tab.texts(css(".items h3"))[1] == "First complaint"
  tab.click("Redo")
  tab.reload()
  expect tab.texts(css(".items h3"))[1] == "A confident guess"
}

test "a fact that's in use isn't deleted" {
  tab = open_tab("/script")
  tab.click(role(:tab, "Facts"))
  tab.click("Delete Support queue")
  expect tab.texts(css(".items h3")).has("Support queue")
  expect tab.has_text(css(".toast"), "used by “Support is drowning”, “Support is overrun”, and")
}

test "items can be put in another order" {
  tab = open_tab("/script")
  tab.click(role(:tab, "Consequences"))
  tab.focus("Move The rollback finishes")
  for key in ["space", "down", "space"] { tab.press(key) }
  tab.reload()
  tab.click(role(:tab, "Consequences"))
  expect tab.texts(css(".timing"))[..2] == [
    "0:30 after the change to “Release 4.12: rolled back”",
    "2:00 after “Roll back release 4.12”",
  ]
}

test "a drill that's under way keeps the script that it began with" {
  tab = start_drill()
  tab.click("Script")
  tab.click("Delete The pager goes off")
  tab.click("Drill")
  expect on_offer(tab) == ["The pager goes off"]
}

test "an inject is flagged once nothing leads to it" {
  tab = open_tab("/script")
  tab.click(role(:tab, "Consequences"))
  tab.click("Delete Retries charge people twice")
  tab.click(role(:tab, "Injects"))
  expect tab.texts(css(".items .alert"))
    == ["This can never come up. Nothing leads to the change to “Double charges: owed back”."]
}

test "Undo can't erase what another tab has done to the script" {
  tab = open_tab("/script")
  other = open_tab("/script")
  tab.click("Delete First complaint")
  expect not tab.is_disabled("Undo")
  other.click("Delete A confident guess")
  expect tab.is_disabled("Undo")
}
