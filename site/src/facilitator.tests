// Steps that the page tests share.
import test_tabs { BrowserTab, css, open_tab }

pub fn start_drill() -> BrowserTab {
  tab = open_tab("/")
  tab.click("Start the drill")
  tab
}

pub fn read_out(tab: BrowserTab, title: Str) { tab.click("I've read it out: {title}") }

pub fn on_offer(tab: BrowserTab) -> List<Text> { tab.texts(css(".offered .title")) }

pub fn clock(tab: BrowserTab) -> Text { tab.texts(css(".clock")).join("") }
