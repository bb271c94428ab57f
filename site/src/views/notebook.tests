import test_tabs { css, open_tab }
import ../facilitator { end_drill, start_drill }

with test_tabs

const field = "Note for the debrief"

test "a note that's still in its field when the drill ends is in the debrief" {
  tab = start_drill()
  tab.type(field, "Nobody took charge")
  end_drill(tab)
  expect tab.texts(css(".strand-note span")) == ["Nobody took charge"]
}

type Step = add | undo | reload | look_away | reopen

test "whatever she does after typing a note, it's in the debrief just once" {
  var tab = start_drill()
  tab.type(field, "First")
  for position in 0..2 {
    match each(Step.add, Step.undo, Step.reload, Step.look_away, Step.reopen) {
      :add => tab.press_in(field, "enter")
      :undo => if tab.is_enabled("Undo") { tab.click("Undo") }
      :reload => tab.reload()
      :look_away => for link in ["Script", "Drill"] { tab.click(link) }
      :reopen => {
        tab.close()
        tab = open_tab("/")
      }
    }

    if position == 0 { tab.type(field, tab.value(field) + " Second") }
  }

  end_drill(if each(true, false) { tab } else { open_tab("/") })
  tab.click("Debrief")
  expect tab.texts(css(".strand-note span")).join(" ") == "First Second"

  tab.click("Drill")
  tab.click("Start the drill")
  expect tab.value(field) == ""
}
