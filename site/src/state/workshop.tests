import test_tabs { BrowserTab, css, open_tab, role }

with test_tabs

fn add_action(tab: BrowserTab, title: Str) {
  tab.click("Add action")
  tab.type("Title", title)
  tab.click("Save")
}

// Two tabs, each showing a list of actions that ends with "Shared".
fn two_editors() -> (BrowserTab, BrowserTab) {
  (tab, other) = (open_tab("/script"), open_tab("/script"))
  tab.click(role(:tab, "Actions"))
  other.click(role(:tab, "Actions"))
  add_action(tab, "Shared")
  (tab, other)
}

fn saved_script(tab: BrowserTab) -> Text { tab.stored(:unsent, "script") else "" }

test "saving a form doesn't replace a new item that has been given the old one's id" {
  (tab, other) = two_editors()
  tab.click("Edit Shared")
  tab.type("Title", "Mine")
  other.click("Delete Shared")
  add_action(other, "Theirs")
  tab.click("Save")
  expect tab.texts(css(".items h3"))[12..] == ["Theirs", "Mine"]
}

test "whatever two tabs save, the script keeps the work of both" {
  (tab, other) = two_editors()
  tab.click(each("Edit Shared", "Add action", "Setup"))
  tab.type("Title", "Mine")

  (their_form, their_field) =
    each(("Edit Shared", "Title"), ("Add action", "Title"), ("Setup", "Briefing to read first"))
  if their_form != "Edit Shared" and each(true, false) { other.click("Delete Shared") }
  other.click(their_form)
  other.type(their_field, "Theirs")
  other.click("Save")

  tab.click("Save")
  expect saved_script(tab).contains(`"Mine"`) and saved_script(tab).contains(`"Theirs"`)
}

test "a tab that slept through another's save doesn't erase it" {
  tab = open_tab("/script")
  tab.click("Delete A reporter calls")
  tab.click("Delete A happy ending")
  tab.click("Undo")
  theirs = saved_script(tab).replace("Friday, just before the sale", "Theirs")
  tab.store(:unsent, "script", theirs, is_heard: false)
  tab.click(each("Delete First complaint", "Undo", "Redo"))
  expect saved_script(tab).contains(`"Theirs"`)
}

test "changes that the browser can't save still add up, and can be undone" {
  tab = open_tab("/script")
  if each(true, false) { tab.click("Delete A reporter calls") }
  tab.set_storage_full(true)
  tab.click(role(:tab, "Actions"))
  for title in ["One", "Two", "Three"] { add_action(tab, title) }
  tab.click("Undo")
  expect tab.texts(css(".items h3"))[12..] == ["One", "Two"]
}
