// The books and meetings that a page test can start from.
import json
import test_tabs { BrowserTab, open_tab, wait }
import ./books { march_book }
import ./keypad { move, second }
import ./saving { as_stored, store_book }

pub fn open_meeting() -> BrowserTab {
  tab = open_tab("/")
  tab.click("Call to order")
  tab
}

pub fn open_practice() -> BrowserTab {
  tab = open_tab("/")
  tab.click("Try a practice meeting")
  tab
}

pub fn open_with_quorum(quorum: Int) -> BrowserTab {
  tab = open_tab("/")
  tab.click("Rules")
  tab.type("Quorum", "{quorum}")
  tab.click("Meeting")
  tab
}

// A meeting of three, at which the shed has been moved.
pub fn open_with_shed() -> BrowserTab {
  tab = open_tab("/")
  tab.type("Present", "Ana Ruiz, Ben Okafer, Cy Marsh")
  tab.click("Call to order")
  move(tab, "That we buy a red shed.")
  tab
}

// The same, with Ben's name spelled right and the shed seconded.
pub fn open_with_seconded_shed() -> BrowserTab {
  tab = open_tab("/")
  tab.type("Present", "Ana Ruiz, Ben Okafor, Cy Marsh")
  tab.click("Call to order")
  move(tab, "That we buy a red shed.")
  second(tab)
  tab
}

pub fn open_saved(backup: Str) -> BrowserTab {
  tab = open_tab("/")
  store_book(tab, as_stored(backup))
  tab.reload()
  tab
}

// Opens a book with one adjourned meeting, at its minutes.
pub fn open_march() -> BrowserTab {
  tab = open_saved(json.encode(march_book()))
  tab.click("Minutes")
  tab
}

// Five weeks after March's meeting, it's April 5.
pub fn meet_in(tab: BrowserTab, weeks: Int) {
  wait(24h * 7 * weeks)
  tab.click("Meeting")
  tab.type("Present", "Ana Ruiz, Cy Marsh, Di Patel")
  tab.click("Call to order")
}
