import test_tabs { css }
import ../testing/keypad { decide, lit_keys, second, stack }
import ../testing/opening { open_practice }

with test_tabs

const as_moved = "That the club spend up to $400 on a tool shed for the north plots."
const as_amended = "That the club spend up to $650 on a tool shed for the north plots."

test "the vote is on the amendment first, and then on the motion as amended" {
  tab = open_practice()
  tab.click("Voted")
  expect tab.texts(css("form h2")) == ["Vote on Amendment 3.1"]
  tab.click("Carried")
  expect stack(tab) == [as_amended]
  tab.click("Voted")
  expect tab.texts(css("form h2")) == ["Vote on Motion 3"]
}

test "a defeated amendment leaves the wording as it was" {
  tab = open_practice()
  decide(tab, "Defeated")
  expect stack(tab) == [as_moved]
}

test "a count needs both sides, and a tie is a defeat" {
  tab = open_practice()
  tab.click("Voted")
  tab.type("For", "4")
  expect tab.is_disabled("Record the count") and tab.is_disabled("Carried")
  tab.type("Against", "4")
  expect tab.texts(css(".verdict")) == ["It’s defeated. For a majority, it needs 5 in favor."]
  tab.type("Abstaining", "2")
  expect tab.texts(css("form .alert")) == ["That’s 10 people, with 9 recorded as present."]
  tab.type("Abstaining", "1")
  expect tab.count(css("form .alert")) == 0
  tab.click("Record the count")
  expect stack(tab) == [as_moved]
}

test "closing debate takes two thirds, and then bars any more changes" {
  tab = open_practice()
  tab.click("Close debate")
  tab.click("Record the motion")
  second(tab)
  expect tab.is_visible("Needs two thirds")
  tab.click("Voted")
  tab.type("For", "5")
  tab.type("Against", "3")
  expect tab.texts(css(".verdict")) == ["It’s defeated. For two thirds, it needs 6 in favor."]
  tab.type("For", "6")
  tab.click("Record the count")
  expect tab.is_visible("Motion 3.2: Carried with 6 for and 3 against (two thirds needed).")
  expect tab.is_visible("Debate closed")
  expect lit_keys(tab).starts_with("Voted, Tabled, Withdrawn")
}
