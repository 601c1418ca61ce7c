import test_tabs { css, open_tab, role }
import ../testing/keypad { lit_keys, move, so_far, stack }
import ../testing/opening { open_meeting, open_practice }

with test_tabs

test "a motion is moved and seconded, and the keys follow" {
  tab = open_meeting()
  expect lit_keys(tab) == "Moved, Point of order, Recess, Note, Attendance, Adjourn"
  tab.click("Moved")
  tab.type("Exact words", "  That we buy   a kettle. ")
  tab.type("Moved by", "Ana")
  tab.click("Record the motion")
  expect stack(tab) == ["That we buy a kettle."]
  expect lit_keys(tab)
    == "Seconded, Withdrawn, No second, Point of order, Recess, Note, Attendance, Adjourn, Undo"
  tab.click("Seconded")
  expect tab.texts(css(".names button")) == ["Ana"]
  tab.type("Seconded by", "Ben")
  tab.press("enter")
  expect tab.is_visible("Moved by Ana, seconded by Ben.") and tab.is_visible("Up for a vote")
}

test "a key that's out of order says why" {
  tab = open_meeting()
  move(tab, "That we buy a kettle.")
  tab.press_in("Voted", "enter")
  expect tab.is_visible("Voted: The question needs a second first.")
  tab.click("No second")
  expect stack(tab).is_empty() and tab.is_visible("“Is there any business?”")
}

test "a blank motion isn't taken, and a half-typed one is kept until it's recorded" {
  tab = open_meeting()
  tab.click("Moved")
  tab.type("Exact words", " \u{a0}")
  tab.press("enter")
  expect tab.is_disabled("Record the motion")
  tab.type("Exact words", "That we")
  tab.press("escape")
  expect tab.is_focused("Moved")
  tab.click("Moved")
  tab.press("enter")
  expect stack(tab) == ["That we"]
  tab.click("No second")
  tab.click("Moved")
  expect tab.value("Exact words") == ""
}

test "a form closes when another tab settles its question" {
  tab = open_practice()
  tab.click("Withdrawn")
  other = open_tab("/")
  other.click("Withdrawn")
  other.click("Withdraw Amendment 3.1")
  expect tab.count(css("form")) == 0 and stack(tab).size == 1
}

test "just fifteen names have buttons, and the others are found by typing" {
  first_fifteen = "ABCDEFGHIJKLMNO".char_list().map(letter => "Member {letter}")
  tab = open_tab("/")
  tab.type("Present", "{first_fifteen.join(", ")}, Zoe Park")
  tab.click("Call to order")
  move(tab, "That we sing.")
  tab.click("Seconded")
  expect tab.texts(css(".names button")) == first_fifteen
  tab.type("Seconded by", "zoe")
  expect tab.texts(role(:option)) == ["Zoe Park"]
  tab.click(role(:option, "Zoe Park"))
  expect so_far(tab).last() == "Zoe Park seconded Motion 1."
}
