import test_tabs { css, open_tab, wait }
import ../facilitator { clock, read_out, start_drill }

with test_tabs

test "the room sees a clue only once it has been read out, and never its hint" {
  room = open_tab("/room")
  tab = start_drill()
  wait(80s)
  expect room.is_visible("All quiet, so far.") and clock(room) == "1:20"
  hint = "Support has nothing to tell her"
  expect tab.screen().contains(hint)

  read_out(tab, "First complaint")
  wait(1s)
  expect room.count(css("blockquote")) == 1 and room.has_text(css("blockquote"), "a wedding")
  expect room.texts(css("time")) == ["1:20"] and not room.screen().contains(hint)

  read_out(tab, "The pager goes off")
  wait(1s)
  expect room.texts(css("time")) == ["1:21", "1:20"]
}

test "the room is told when the drill is paused" {
  room = open_tab("/room")
  tab = start_drill()
  expect room.texts(css("header .badge"))[0] == "This is a drill"
  tab.click("Pause")
  expect room.texts(css("header .badge"))[0] == "Paused"
}
