// Times on the drill's clock, which counts whole seconds from the start.

// The clock stops after a day, which is far longer than any table will sit.
pub const max_seconds = 86_400

pub type Seconds = Int where 0 <= it <= max_seconds, "must be from 0 seconds to a day"

// Writes minutes and seconds, as in "2:05" or "75:00".
pub fn clock_text(seconds: Int) -> Text { "{seconds / 60}:{(seconds % 60).zero_pad(2)}" }

pub fn clock_text_or_dash(seconds: Int?) -> Text { seconds.map(clock_text) else "–" }

// Reads "2:05", or a whole number of minutes such as "2".
pub fn parse_clock(text: Str) -> Seconds? {
  (before, after) = text.trim().cut(':')
  seconds_text = after else "00"
  minutes = try before.parse_digits(10)
  seconds = try seconds_text.parse_digits(10)
  if seconds_text.size != 2 or seconds >= 60 or minutes > max_seconds { return none }
  Seconds.of(minutes * 60 + seconds)
}

expect clock_text(0) == "0:00" and clock_text(125) == "2:05" and clock_text(4500) == "75:00"
expect parse_clock(" 2 ") == 120

test "a time reads back as it was written" (seconds: Seconds) {
  expect parse_clock(clock_text(seconds)) == seconds
}

test "text that isn't clearly a time is refused" {
  expect parse_clock(each("", "soon", "-1", "1:5", "1:60", "1.5", ":30", "1:00:00", "1441")) is none
}
