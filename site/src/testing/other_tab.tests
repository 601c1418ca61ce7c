// Changing the book from another tab, in a page test.
import test_tabs { BrowserTab, open_tab, wait }
import ./keypad { adjourn, decide }
import ./minutes { correct }
import ./saving { store_book, stored_book }

// Has a second tab do something that the first may not hear of.
pub fn behind_its_back(tab: BrowserTab, is_heard: Bool, act: fn(BrowserTab)) {
  other = open_tab("/", browser: "other")
  store_book(other, stored_book(tab))
  act(other)
  store_book(tab, stored_book(other), is_heard: is_heard)
}

// What another tab can do between meetings, while this one is asking a question. Here "it" is the
// latest meeting of the book that's showing.
pub type Meanwhile =
  | nothing
  | changes_books
  | edits_the_club
  | changes_the_rules
  | corrects_it
  | reopens_it
  | adjourns_it_later
  | opens_the_next
  | holds_one_just_like_it
  | starts_over

pub fn carry_out(other: BrowserTab, meanwhile: Meanwhile) {
  is_practice = other.is_visible("Leave practice")
  match meanwhile {
    :nothing => {}
    :changes_books if is_practice => other.click("Leave practice")
    :changes_books => {
      other.click("Try a practice meeting")
      decide(other, "Carried")
    }
    :edits_the_club => other.type(each("Club", "Chair"), "Ana")
    :changes_the_rules => for label in ["Rules", "Small board"] { other.click(label) }
    :corrects_it => {
      other.click("Minutes")
      correct(other, "the club", "Tea Club")
    }
    :reopens_it | :adjourns_it_later => {
      for label in ["Reopen that meeting", "Reopen"] { other.click(label) }
      wait(1h)
      if meanwhile == :adjourns_it_later { adjourn(other) }
    }
    :opens_the_next | :holds_one_just_like_it => {
      other.click("Call to order")
      if meanwhile == :holds_one_just_like_it { adjourn(other) }
    }
    :starts_over if is_practice => {
      wait(1h)
      for label in ["Leave practice", "Try a practice meeting"] { other.click(label) }
      adjourn(other)
    }
    :starts_over => {
      for label in ["Archive", "Discard the latest meeting", "Discard"] { other.click(label) }
    }
  }
}
