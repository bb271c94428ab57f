import json
import test_tabs { BrowserTab, css, open_tab }
import ../facilitator { end_drill, read_out }

with test_tabs

fn choose_file(tab: BrowserTab, bytes: [u8]) {
  tab.add_file("drill.json", "application/json", bytes)
  tab.click("Open")
  tab.type(css("input[type=file]"), "drill.json")
}

test "the setup says how many clues swamp the team" {
  tab = open_tab("/script")
  tab.click("Setup")
  tab.type("Unanswered clues that swamp the team", "1")
  tab.click("Save")
  tab.click("Drill")
  tab.click("Start the drill")
  read_out(tab, "The pager goes off")
  expect tab.is_visible("Swamped, 1 clue open")
}

test "a script that's downloaded opens again as it was" {
  tab = open_tab("/script")
  before = tab.texts(css(".items li"))
  tab.click("Download")
  tab.click("Start over")
  tab.click("From a blank script")
  expect tab.is_visible("There are no injects yet.")
  choose_file(tab, tab.downloads()[0].body)
  expect tab.texts(css(".items li")) == before
}

test "a file that's damaged, misspelled or tangled is refused" {
  tab = open_tab("/script")
  text = each(
    "not json",
    `{"title":"T","injects":[{"id":1,"title":"I","need":[]}]}`,
    `{"title":"T","injects":[{"id":1,"title":"I","answers":[7]}]}`,
  )
  choose_file(tab, text.bytes)
  expect tab.count(css(".toast[data-kind=error]")) == 1 and tab.is_disabled("Undo")
}

test "a file's limits are refused if they're out of range" {
  tab = open_tab("/script")
  (list, limit) = if each(true, false) {
    (each("actions", "injects", "consequences"), `"times_at_most":` + each("0", "10"))
  } else {
    ("injects", `"comes_back_after":` + each("0", "86401"))
  }

  choose_file(tab, (`{"title":"T","` + list + `":[{"id":1,"title":"I",` + limit + `}]}`).bytes)
  expect tab.has_text(css(".toast[data-kind=error]"), "must be from 1") and tab.is_disabled("Undo")
}

test "a file's limits are 1 unless it gives them, and a download keeps them" {
  tab = open_tab("/script")
  file = `{"title":"T","injects":[{"id":1,"title":"Old"},`
    + `{"id":2,"title":"New","times_at_most":9,"comes_back_after":75}]}`
  choose_file(tab, file.bytes)
  expect tab.texts(css(".repeats")) == ["9 times at most", "Comes back after 1:15"]
  tab.click("Download")
  injects = json.decode<Script>(tab.downloads()[0].body).injects
  expect injects.map(it => (it.times_at_most, it.comes_back_after)) == [(1, none), (9, some(75))]
}

test "even a blank script can be run and debriefed" {
  tab = open_tab("/script")
  choose_file(tab, `{"title":"Nothing"}`.bytes)
  tab.click("Drill")
  tab.click("Start the drill")
  expect tab.is_visible("Nothing more will happen until you or the team act.")
  end_drill(tab)
  expect tab.is_visible("No inject came due.")
}

test "starting over asks before it replaces her own script" {
  tab = open_tab("/script")
  tab.click("Delete First complaint")
  mine = tab.stored(:unsent, "script")
  tab.click("Start over")
  tab.click("From a blank script")
  tab.reload()
  expect tab.stored(:unsent, "script") == mine
}

test "however she made a script her own, nothing replaces it without a yes" {
  tab = open_tab("/script")
  match each(0..3) {
    0 => tab.click("Delete First complaint")
    1 => choose_file(tab, `{"title":"Mine"}`.bytes)
    else => {
      tab.click("Start over")
      tab.click("From a blank script")
      tab.click("Setup")
      tab.type("Briefing to read first", "Mine")
      tab.click("Save")
    }
  }

  tab.reload()
  mine = tab.stored(:unsent, "script")
  (choice, title) = each(
    (some("From a blank script"), "Untitled drill"),
    (some("From the sample"), "Friday, just before the sale"),
    (none, "Theirs"),
  )
  if choice is some(item) {
    tab.click("Start over")
    tab.click(item)
  } else {
    choose_file(tab, `{"title":"Theirs"}`.bytes)
  }

  expect tab.stored(:unsent, "script") == mine
  if each(true, false) {
    tab.click("Replace it")
    expect tab.texts(css("h1")) == [title] and tab.stored(:unsent, "script") != mine
    tab.click("Undo")
  } else {
    tab.click("Keep it")
  }

  expect tab.stored(:unsent, "script") == mine
}
