import test_tabs { BrowserTab, css }
import ../helpers {
  amend, decide, lit_keys, move, open_meeting, open_practice, second, stack, tap_word,
}

with test_tabs

fn with_motion() -> BrowserTab {
  tab = open_meeting()
  move(tab, "Buy a small red kettle.")
  second(tab)
  tab
}

test "two taps pick a run of words, and the new ones go where she says" {
  (placement, expected) = each(
    ("Replace", "Buy a new kettle."),
    ("Insert before", "Buy a new small red kettle."),
    ("Insert after", "Buy a small red new kettle."),
  )
  tab = with_motion()
  tab.click("Amended")
  tap_word(tab, "red")
  tap_word(tab, "small")
  tab.click(placement)
  expect tab.is_focused("New words")
  tab.type("New words", "new")
  tab.press("enter")
  second(tab)
  decide(tab, "Carried")
  expect stack(tab) == [expected]
}

test "an amendment is itself amended, and each is folded into the one beneath" {
  tab = with_motion()
  amend(tab, "red", "pale blue")
  amend(tab, "blue", "green")
  expect stack(tab) == [
    "To strike “blue” and insert “green”.",
    "To strike “red” and insert “pale blue”.",
    "Buy a small red kettle.",
  ]
  expect lit_keys(tab).starts_with("Voted")
  expect tab.texts(css(".top del, .top ins")) == ["blue", "green", "red", "pale green"]
  decide(tab, "Carried")
  expect stack(tab) == ["To strike “red” and insert “pale green”.", "Buy a small red kettle."]
  expect tab.texts(css(".top ins")) == ["pale green"]
  decide(tab, "Carried without objection")
  expect stack(tab) == ["Buy a small pale green kettle."]
  decide(tab, "Defeated")
  expect tab.texts(css(".open-floor p")) == ["Motion 1: Buy a small pale green kettle.", "Defeated"]
  tab.click("Minutes")
  expect tab.is_visible("On Amendment 1.1. Moved and seconded.")
}

test "an amendment has to change something, and leave something" {
  tab = with_motion()
  tab.click("Amended")
  expect tab.is_disabled("Record the amendment")
  tap_word(tab, "Buy")
  tab.type("New words", "Buy")
  tab.press("enter")
  expect tab.is_visible("That would change nothing.")
  tab.type("New words", "")
  tap_word(tab, "kettle")
  tab.press("enter")
  expect tab.is_visible("That would leave no words to vote on.") and stack(tab).size == 1
}

test "a half-typed amendment outlasts a recess, but isn't offered for the next motion" {
  tab = with_motion()
  tab.click("Amended")
  tab.type("New words", "blue")
  for key in ["escape", "b", "enter", "b", "a"] { tab.press(key) }
  expect tab.value("New words") == "blue"
  tab.press("escape")
  decide(tab, "Carried")
  move(tab, "Buy mugs.")
  second(tab)
  tab.click("Amended")
  expect tab.value("New words") == ""
}

test "the preview is what goes on the card, with the names that were tapped" {
  marked = "That the club spend up to $400 on a tool shed and a rake for the north plots."
  tab = open_practice()
  decide(tab, "Defeated")
  tab.click("Amended")
  tap_word(tab, "shed")
  tab.click("Insert after")
  tab.type("New words", "and a rake")
  expect tab.texts(css(".preview")) == [marked]
  for label in ["Dev", "Record the amendment", "Seconded", "Grace"] { tab.click(label) }
  expect stack(tab)[0] == "To insert “and a rake” after “tool shed”."
  expect tab.texts(css(".top figure p")) == [marked]
  expect tab.is_visible("Moved by Dev, seconded by Grace.")
}
