import test_tabs { css }
import ../helpers { lit_keys, move, open_meeting, open_practice }

with test_tabs

test "a small board votes without seconds" {
  tab = open_meeting()
  tab.click("Rules")
  tab.click("Small board")
  expect tab.texts(css(".presets [aria-pressed=true] strong")) == ["Small board"]
  tab.click("Meeting")
  move(tab, "Buy a kettle.")
  expect tab.is_visible("Up for a vote")
  tab.click("Rules")
  tab.click("Motion needs a second")
  tab.click("Meeting")
  expect tab.is_visible("Awaiting a second")
}

test "each switch turns its key off, and is remembered" {
  tab = open_practice()
  tab.click("Rules")
  tab.click("Amendment can be amended")
  tab.click("Motion to refer is allowed")
  tab.click("A motion can be withdrawn after it’s seconded")
  tab.reload()
  expect lit_keys(tab).starts_with("Voted, Postponed, Tabled, Close debate, Point of order")
}

test "a higher threshold applies to the next vote, and not to an earlier one" {
  tab = open_practice()
  tab.click("Rules")
  tab.type("Motion is carried by", "Unanimous")
  tab.type("Amendment is carried by", "Three quarters")
  tab.reload()
  expect tab.is_visible("Needs three quarters")
  expect tab.is_visible("Motion 1: Carried with 7 for and 1 against.")
}

test "business stops when a departure breaks the quorum" {
  tab = open_practice()
  tab.click("Rules")
  tab.type("Quorum", "9")
  tab.click("Meeting")
  expect tab.is_visible("Up for a vote")
  tab.click("Attendance")
  tab.click(css(".chip:first-child .chip-remove"))
  tab.click("Record who’s here")
  expect tab.is_visible("“We have no quorum: 8 present, and 9 needed.”")
  expect tab.is_visible("No quorum") and lit_keys(tab).starts_with("Withdrawn")
}
