import test_tabs { BrowserTab, css, open_tab, role }

with test_tabs

fn add_action(tab: BrowserTab, title: Str) {
  tab.click("Add action")
  tab.type("Title", title)
  tab.click("Save")
}

// Two tabs, each showing a list of actions that ends with "Shared".
fn two_editors() -> (BrowserTab, BrowserTab) {
  (tab, other) = (open_tab("/script"), open_tab("/script"))
  tab.click(role(:tab, "Actions"))
  other.click(role(:tab, "Actions"))
  add_action(tab, "Shared")
  (tab, other)
}

fn saved_script(tab: BrowserTab) -> Text { tab.stored(:unsent, "script") else "" }

test "saving a form doesn't replace a new item that has been given the old one's id" {
  (tab, other) = two_editors()
  tab.click("Edit Shared")
  tab.type("Title", "Mine")
  other.click("Delete Shared")
  add_action(other, "Theirs")
  tab.click("Save")
  expect tab.texts(css(".items h3"))[12..] == ["Theirs", "Mine"]
}
