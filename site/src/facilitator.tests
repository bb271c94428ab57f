// Steps that the page tests share.
import json
import test_tabs { BrowserTab, css, open_tab, wait }
import ./rules/script { Script }
import ./rules/seconds { parse_clock }

pub fn start_drill() -> BrowserTab {
  tab = open_tab("/")
  tab.click("Start the drill")
  tab
}

// Starts a drill of this script, in place of the sample.
pub fn start_drill_of(script: Script) -> BrowserTab {
  tab = open_tab("/")
  tab.store(:unsent, "script", json.encode(script))
  tab.click("Start the drill")
  tab
}

pub fn read_out(tab: BrowserTab, title: Str) { tab.click("I've read it out: {title}") }

pub fn on_offer(tab: BrowserTab) -> List<Text> { tab.texts(css(".offered .title")) }

pub fn clock(tab: BrowserTab) -> Text { tab.texts(css(".clock")).join("") }

// Waits until the drill's clock shows this time.
pub fn wait_until(tab: BrowserTab, time: Str) {
  seconds = (parse_clock(time) else panic("That's no time.")) - (parse_clock(clock(tab)) else 0)
  wait(1s * seconds)
  expect clock(tab) == time
}

pub fn click_at(tab: BrowserTab, time: Str, control: Str) {
  wait_until(tab, time)
  tab.click(control)
}

pub fn read_at(tab: BrowserTab, time: Str, title: Str) {
  wait_until(tab, time)
  read_out(tab, title)
}

pub fn untick(tab: BrowserTab, title: Str) {
  tab.click(title)
  tab.click("Untick it")
}

pub fn end_drill(tab: BrowserTab) {
  tab.click("End drill")
  tab.click("End and debrief")
}

// Ends the drill, and gives the debrief's rows for one inject.
pub fn debrief_rows(tab: BrowserTab, title: Str) -> List<Text> {
  end_drill(tab)
  tab.texts(css("tbody td")).chunks(5).map(it => it.join(" | ")).filter(it => it.starts_with(title))
}

// Each comment gives the time on the drill's clock.
pub fn play_short_drill() -> BrowserTab {
  tab = start_drill()
  wait(30s)
  read_out(tab, "The pager goes off")  // 0:30
  wait(20s)
  tab.click("Declare an incident")  // 0:50
  tab.click("Skip ahead")           // 1:15
  wait(10s)
  read_out(tab, "First complaint")  // 1:25
  wait(100s)
  tab.click("Update the status page")  // 3:05
  tab.click("Drop: A confident guess")
  wait(65s)
  end_drill(tab)  // 4:10
  tab
}
