// What the page tests have in common.
import test_tabs { BrowserTab, css, open_tab }

pub fn open_meeting() -> BrowserTab {
  tab = open_tab("/")
  tab.click("Call to order")
  tab
}

pub fn open_practice() -> BrowserTab {
  tab = open_tab("/")
  tab.click("Try a practice meeting")
  tab
}

// The pending questions as they're shown, from the top of the stack down.
pub fn stack(tab: BrowserTab) -> List<Text> { tab.texts(css(".pile .question")) }
