import test_tabs { BrowserTab, css }
import ../testing/keypad { decide, lit_keys, move, second, stack }
import ../testing/opening { open_meeting, open_practice, open_with_quorum }

with test_tabs

test "a small board votes without seconds" {
  tab = open_meeting()
  tab.click("Rules")
  tab.click("Small board")
  expect tab.texts(css(".presets [aria-pressed=true] strong")) == ["Small board"]
  tab.click("Meeting")
  move(tab, "Buy a kettle.")
  expect tab.is_visible("Up for a vote")
  tab.click("Rules")
  tab.click("Motion needs a second")
  tab.click("Meeting")
  expect tab.is_visible("Awaiting a second")
}

test "each switch turns its key off, and is remembered" {
  tab = open_practice()
  tab.click("Rules")
  tab.click("Amendment can be amended")
  tab.click("Motion to refer is allowed")
  tab.click("A motion can be withdrawn after it’s seconded")
  tab.reload()
  expect lit_keys(tab).starts_with("Voted, Postponed, Tabled, Close debate, Point of order")
}

test "a higher threshold applies to the next vote, and not to an earlier one" {
  tab = open_practice()
  tab.click("Rules")
  tab.type("Motion is carried by", "Unanimous")
  tab.type("Amendment is carried by", "Three quarters")
  tab.reload()
  expect tab.is_visible("Needs three quarters")
  expect tab.is_visible("Motion 1: Carried with 7 for and 1 against.")
}

test "business stops when a departure breaks the quorum" {
  tab = open_practice()
  tab.click("Rules")
  tab.type("Quorum", "9")
  tab.click("Meeting")
  expect tab.is_visible("Up for a vote")
  tab.click("Attendance")
  tab.click(css(".chip:first-child .chip-remove"))
  tab.click("Record who’s here")
  expect tab.is_visible("“We have no quorum: 8 present, and 9 needed.”")
  expect tab.is_visible("No quorum") and lit_keys(tab).starts_with("Point of order")
}

fn shed_without_a_quorum(is_seconded: Bool) -> BrowserTab {
  tab = open_with_quorum(3)
  tab.type("Present", "Ana, Ben, Cy")
  for label in ["Call to order", "Moved"] { tab.click(label) }
  tab.type("Exact words", "That we buy a shed.")
  for label in ["Ben", "Record the motion"] { tab.click(label) }
  if is_seconded {
    for label in ["Seconded", "Cy"] { tab.click(label) }
  }

  for label in ["Attendance", "Remove: Ana", "Record who’s here"] { tab.click(label) }
  tab
}

test "a motion doesn't die for want of a second that nobody may give" {
  tab = shed_without_a_quorum(false)
  expect lit_keys(tab).starts_with("Withdrawn, Point of order")
  journal = tab.texts(css(".journal p"))
  if each(true, false) { tab.click("No second") } else { tab.press("x") }
  expect tab.texts(css(".display")) == ["No second: There’s no quorum."]
  expect tab.texts(css(".journal p")) == journal and stack(tab) == ["That we buy a shed."]
  tab.click("Attendance")
  tab.type("Present", "Di")
  tab.click("Record who’s here")
  expect lit_keys(tab).starts_with("Seconded, Withdrawn, No second")
}

test "without a quorum, a mover can withdraw a motion that nobody has seconded" {
  tab = shed_without_a_quorum(false)
  for label in ["Withdrawn", "Withdraw Motion 1"] { tab.click(label) }
  expect tab.is_visible("Motion 1: Withdrawn.")
}

test "without a quorum, a seconded motion stays, and is carried over by a motion to adjourn" {
  tab = shed_without_a_quorum(true)
  expect lit_keys(tab).starts_with("Point of order")
  tab.click("Withdrawn")
  expect tab.texts(css(".display")) == ["Withdrawn: There’s no quorum."]
  for label in ["Adjourn", "A member moves it", "Ben", "Record the motion"] { tab.click(label) }
  expect lit_keys(tab).starts_with("Seconded, Withdrawn, No second")
  second(tab)
  expect lit_keys(tab).starts_with("Voted, Withdrawn")
  decide(tab, "Carried")
  expect tab.texts(css("article .business > *"))
    == ["That we buy a shed.", "Left pending at adjournment"]
}
