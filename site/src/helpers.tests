// What the page tests have in common.
import test_tabs { BrowserTab, css, open_tab }

pub fn open_meeting() -> BrowserTab {
  tab = open_tab("/")
  tab.click("Call to order")
  tab
}

pub fn open_with_quorum(quorum: Int) -> BrowserTab {
  tab = open_tab("/")
  tab.click("Rules")
  tab.type("Quorum", "{quorum}")
  tab.click("Meeting")
  tab
}

pub fn open_saved(backup: Str) -> BrowserTab {
  tab = open_tab("/")
  tab.store(:unsent, "minute-book", `{"own":` + backup + `}`)
  tab.reload()
  tab
}

// A backup from a version of the page that took "Jr." for a member, and let motions be dropped
// without a quorum. Its quorum is 3, and both of its meetings are adjourned.
pub const false_quorums: Str = embed "views/false_quorums.json"

// A backup from before minutes could be corrected or approved. Its meetings were on March 1 to 5.
pub const five_meetings: Str = embed "views/five_meetings.json"

pub fn open_practice() -> BrowserTab {
  tab = open_tab("/")
  tab.click("Try a practice meeting")
  tab
}

// The pending questions as they're shown, from the top of the stack down.
pub fn stack(tab: BrowserTab) -> List<Text> { tab.texts(css(".pile .question")) }

pub fn lit_keys(tab: BrowserTab) -> Text {
  tab.texts(css(".key:not([aria-disabled=true])")).join(", ")
}

pub fn move(tab: BrowserTab, words: Str) {
  tab.click("Moved")
  tab.type("Exact words", words)
  tab.click("Record the motion")
}

pub fn second(tab: BrowserTab) {
  tab.click("Seconded")
  tab.click("Record the second")
}

pub fn decide(tab: BrowserTab, outcome: Str) {
  tab.click("Voted")
  tab.click(outcome)
}

pub fn tap_word(tab: BrowserTab, word: Str) { tab.click(css(".words button", text: word)) }

// Moves and seconds an amendment that replaces one word.
pub fn amend(tab: BrowserTab, struck: Str, words: Str) {
  tab.click("Amended")
  tap_word(tab, struck)
  tab.type("New words", words)
  tab.click("Record the amendment")
  second(tab)
}

pub fn postpone(tab: BrowserTab, until: Str) {
  tab.click("Postponed")
  tab.type("Postpone until", until)
  tab.click("Record the motion")
  second(tab)
  decide(tab, "Carried")
}

pub fn adjourn(tab: BrowserTab) {
  tab.click("Adjourn")
  tab.click("Adjourn, and write the minutes")
}

pub fn copied_minutes(tab: BrowserTab, meeting: Str) -> Text {
  tab.click("Minutes")
  tab.type("Which meeting", meeting)
  tab.click("Copy")
  tab.copied() else panic("nothing was copied")
}
