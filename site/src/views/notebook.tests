import test_tabs { css, open_tab }
import ../facilitator { end_drill, start_drill }

with test_tabs

const field = "Note for the debrief"

test "a note that's still in its field when the drill ends is in the debrief" {
  tab = start_drill()
  tab.type(field, "Nobody took charge")
  end_drill(tab)
  expect tab.texts(css(".strand-note span")) == ["Nobody took charge"]
}
