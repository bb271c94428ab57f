// No new version may change a debrief. Each .json file in past_drills/ is a drill as some version
// saved it, and the .md file beside it is the debrief that it gave. Add to them, and edit none.
import json
import ./report
import ./run { Run }

const files = embed "past_drills/"

pub fn past_file(name: Str) -> Text {
  (_, bytes) = files.first_where(it => it.0 == name) else panic("There's no such file.")
  bytes.utf8_lossy()
}

test "a drill that an earlier version saved has the debrief that it had then" {
  names = files.filter_map(it => it.0.strip_suffix(".json"))
  expect names.size > 0 and names.size * 2 == files.size

  for name in names {
    sitting = json.decode<Run>(past_file("{name}.json"))
    expect report.markdown(sitting.final_drill(), "Monday", sitting.is_intact())
      == past_file("{name}.md")
  }
}
