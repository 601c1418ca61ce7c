// What the page tests have in common.
import json
import test_tabs { BrowserTab, css, open_tab, wait }
import ./rules/helpers { march_book }

pub fn open_meeting() -> BrowserTab {
  tab = open_tab("/")
  tab.click("Call to order")
  tab
}

pub fn open_with_quorum(quorum: Int) -> BrowserTab {
  tab = open_tab("/")
  tab.click("Rules")
  tab.type("Quorum", "{quorum}")
  tab.click("Meeting")
  tab
}

pub fn open_saved(backup: Str) -> BrowserTab {
  tab = open_tab("/")
  tab.store(:unsent, "minute-book", `{"own":` + backup + `}`)
  tab.reload()
  tab
}

// A backup from a version of the page that took "Jr." for a member, and let motions be dropped
// without a quorum. Its quorum is 3, and both of its meetings are adjourned.
pub const false_quorums: Str = embed "views/false_quorums.json"

// A backup from before minutes could be corrected or approved. Its meetings were on March 1 to 5.
pub const five_meetings: Str = embed "views/five_meetings.json"

pub fn open_practice() -> BrowserTab {
  tab = open_tab("/")
  tab.click("Try a practice meeting")
  tab
}

// The pending questions as they're shown, from the top of the stack down.
pub fn stack(tab: BrowserTab) -> List<Text> { tab.texts(css(".pile .question")) }

pub fn lit_keys(tab: BrowserTab) -> Text {
  tab.texts(css(".key:not([aria-disabled=true])")).join(", ")
}

pub fn move(tab: BrowserTab, words: Str) {
  tab.click("Moved")
  tab.type("Exact words", words)
  tab.click("Record the motion")
}

pub fn second(tab: BrowserTab) {
  tab.click("Seconded")
  tab.click("Record the second")
}

pub fn decide(tab: BrowserTab, outcome: Str) {
  tab.click("Voted")
  tab.click(outcome)
}

pub fn tap_word(tab: BrowserTab, word: Str) { tab.click(css(".words button", text: word)) }

// Moves and seconds an amendment that replaces one word.
pub fn amend(tab: BrowserTab, struck: Str, words: Str) {
  tab.click("Amended")
  tap_word(tab, struck)
  tab.type("New words", words)
  tab.click("Record the amendment")
  second(tab)
}

pub fn postpone(tab: BrowserTab, until: Str) {
  tab.click("Postponed")
  tab.type("Postpone until", until)
  tab.click("Record the motion")
  second(tab)
  decide(tab, "Carried")
}

pub fn adjourn(tab: BrowserTab) {
  tab.click("Adjourn")
  tab.click("Adjourn, and write the minutes")
}

pub fn copied_minutes(tab: BrowserTab, meeting: Str) -> Text {
  tab.click("Minutes")
  tab.type("Which meeting", meeting)
  tab.click("Copy")
  tab.copied() else panic("nothing was copied")
}

pub const march = "Mar 1, 2027, 9:00 AM"
pub const april = "Apr 5, 2027, 9:00 AM"
pub const may = "May 3, 2027, 9:00 AM"

// Opens a book with one adjourned meeting, at its minutes.
pub fn open_march() -> BrowserTab {
  tab = open_saved(json.encode(march_book()))
  tab.click("Minutes")
  tab
}

// Five weeks after March's meeting, it's April 5.
pub fn meet_in(tab: BrowserTab, weeks: Int) {
  wait(24h * 7 * weeks)
  tab.click("Meeting")
  tab.type("Present", "Ana Ruiz, Cy Marsh, Di Patel")
  tab.click("Call to order")
}

// Opens the form for something in the minutes that are showing, such as "the note".
pub fn pick(tab: BrowserTab, target: Str) {
  if not tab.is_visible("Done") { tab.click("Correct") }
  tab.click("Correct {target}")
}

pub fn correct(tab: BrowserTab, target: Str, typed: Str) {
  pick(tab, target)
  tab.type(css("dialog :is(input, textarea)"), typed)
  tab.click("Save")
}

// Fills in and saves a spelling form that's open.
pub fn respell(tab: BrowserTab, name: Str, typed: Str) {
  tab.type("Member", name)
  tab.type("Spelling", typed)
  tab.click("Save")
}

// Why the open form wasn't saved.
pub fn objections(tab: BrowserTab) -> List<Text> { tab.texts(css("dialog [role=alert]")) }

pub const mended_note = "Ben Okafer reported a balance of $1,240."

pub const approved_march = "Mar 1, 2027, 9:00 AM · Approved"

pub fn approve(tab: BrowserTab, day: Str) {
  tab.click("Meeting")
  tab.click("Approve the minutes of {day}, 2027")
}

// The minutes that are shown as awaiting approval.
pub fn awaiting(tab: BrowserTab) -> List<Text> {
  tab.click("Meeting")
  tab.texts(css(".unapproved .link"))
}

// A meeting of three, at which the shed has been moved.
pub fn open_with_shed() -> BrowserTab {
  tab = open_tab("/")
  tab.type("Present", "Ana Ruiz, Ben Okafer, Cy Marsh")
  tab.click("Call to order")
  move(tab, "That we buy a red shed.")
  tab
}

// What "So far" lists, from the call to order on.
pub fn so_far(tab: BrowserTab) -> List<Text> { tab.texts(css(".journal li p")).reversed() }

// Types wherever the focus is, without going to a field first.
pub fn type_on(tab: BrowserTab, text: Str) {
  for key in text.char_list() {
    tab.press(if key == ' ' { "space" } else { "{key}" })
  }
}

// The same, with Ben's name spelled right and the shed seconded.
pub fn open_with_seconded_shed() -> BrowserTab {
  tab = open_tab("/")
  tab.type("Present", "Ana Ruiz, Ben Okafor, Cy Marsh")
  tab.click("Call to order")
  move(tab, "That we buy a red shed.")
  second(tab)
  tab
}

// What the keypad's display says.
pub fn display(tab: BrowserTab) -> Text { tab.texts(css(".display"))[0] }
