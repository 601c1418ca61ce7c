// Reading, correcting and approving minutes in a page test.
import test_tabs { BrowserTab, css }

// Meetings, as they're listed under Minutes.
pub const march = "Mar 1, 2027, 9:00 AM"
pub const april = "Apr 5, 2027, 9:00 AM"
pub const may = "May 3, 2027, 9:00 AM"
pub const approved_march = "Mar 1, 2027, 9:00 AM · Approved"

pub const mended_note = "Ben Okafer reported a balance of $1,240."

pub fn copied_minutes(tab: BrowserTab, meeting: Str) -> Text {
  tab.click("Minutes")
  tab.type("Which meeting", meeting)
  tab.click("Copy")
  tab.copied() else panic("nothing was copied")
}

pub fn meeting_count(tab: BrowserTab) -> Int {
  tab.click("Minutes")
  tab.count(css("select option"))
}

pub fn archived_wordings(tab: BrowserTab) -> List<Text> {
  tab.reload()
  tab.click("Archive")
  tab.texts(css("tbody .wording"))
}

// Opens the form for something in the minutes that are showing, such as "the note".
pub fn pick(tab: BrowserTab, target: Str) {
  if not tab.is_visible("Done") { tab.click("Correct") }
  tab.click("Correct {target}")
}

pub fn correct(tab: BrowserTab, target: Str, typed: Str) {
  pick(tab, target)
  tab.type(css("dialog :is(input, textarea)"), typed)
  tab.click("Save")
}

// Fills in and saves a spelling form that's open.
pub fn respell(tab: BrowserTab, name: Str, typed: Str) {
  tab.type("Member", name)
  tab.type("Spelling", typed)
  tab.click("Save")
}

// Why the open form wasn't saved.
pub fn objections(tab: BrowserTab) -> List<Text> { tab.texts(css("dialog [role=alert]")) }

pub fn approve(tab: BrowserTab, day: Str) {
  tab.click("Meeting")
  tab.click("Approve the minutes of {day}, 2027")
}

// The minutes that are shown as awaiting approval.
pub fn awaiting(tab: BrowserTab) -> List<Text> {
  tab.click("Meeting")
  tab.texts(css(".unapproved .link"))
}
