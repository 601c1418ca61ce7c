// Using the keypad in a page test, and reading back what the meeting's screen shows.
import test_tabs { BrowserTab, css }

pub fn move(tab: BrowserTab, words: Str) {
  tab.click("Moved")
  tab.type("Exact words", words)
  tab.click("Record the motion")
}

pub fn second(tab: BrowserTab) {
  tab.click("Seconded")
  tab.click("Record the second")
}

pub fn decide(tab: BrowserTab, outcome: Str) {
  tab.click("Voted")
  tab.click(outcome)
}

// Of pieces that look alike, this taps the first.
pub fn tap_piece(tab: BrowserTab, piece: Str) {
  at = tab.texts(css(".words button")).find(piece) else panic("there's no piece {piece}")
  tab.click(css(".words button:nth-child({at + 1})"))
}

pub fn fill_in_amendment(tab: BrowserTab, taps: [Str], typed: Str, placement: Str = "Replace") {
  tab.click("Amended")
  for piece in taps { tap_piece(tab, piece) }
  if not taps.is_empty() { tab.click(placement) }
  tab.type("New words", typed)
}

// Moves and seconds the amendment that's filled in.
pub fn record_amendment(tab: BrowserTab) {
  tab.click("Record the amendment")
  second(tab)
}

// Both of those at once.
pub fn amend(tab: BrowserTab, taps: [Str], typed: Str, placement: Str = "Replace") {
  fill_in_amendment(tab, taps, typed, placement: placement)
  record_amendment(tab)
}

pub fn postpone(tab: BrowserTab, until: Str) {
  tab.click("Postponed")
  tab.type("Postpone until", until)
  tab.click("Record the motion")
  second(tab)
  decide(tab, "Carried")
}

pub fn adjourn(tab: BrowserTab) {
  tab.click("Adjourn")
  tab.click("Adjourn, and write the minutes")
}

// Types wherever the focus is, without going to a field first.
pub fn type_on(tab: BrowserTab, text: Str) {
  for key in text.char_list() {
    tab.press(if key == ' ' { "space" } else { "{key}" })
  }
}

// The pending questions as they're shown, from the top of the stack down.
pub fn stack(tab: BrowserTab) -> List<Text> { tab.texts(css(".pile .question")) }

pub fn lit_keys(tab: BrowserTab) -> Text {
  tab.texts(css(".key:not([aria-disabled=true])")).join(", ")
}

// What the keypad's display says.
pub fn display(tab: BrowserTab) -> Text { tab.texts(css(".display"))[0] }

// What "So far" lists, from the call to order on.
pub fn so_far(tab: BrowserTab) -> List<Text> { tab.texts(css(".journal li p")).reversed() }
