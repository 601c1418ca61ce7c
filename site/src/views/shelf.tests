import test_tabs { css }
import ../testing/keypad { decide, postpone, second, stack }
import ../testing/opening { open_practice }

with test_tabs

test "a postponed motion waits with its amendment, and comes back as it was" {
  tab = open_practice()
  before = stack(tab)
  expect tab.is_disabled("Take up Motion 2")
  postpone(tab, "after tea")
  expect stack(tab).is_empty()
  expect tab.texts(css(".business > *")) == [
    "That the club keep two hives of bees.",
    "Motion 2 · Postponed until the next meeting",
    before[1],
    "Motion 3 · Postponed until after tea",
    "With an amendment pending: To strike “$400” and insert “$650”.",
  ]
  tab.click("Take up Motion 3")
  expect stack(tab) == before and tab.count(css(".business")) == 1
}

test "a motion can also be referred or tabled" {
  (key, reason) = each(("Referred", "Referred to the board"), ("Tabled", "Laid on the table"))
  tab = open_practice()
  tab.click(key)
  if key == "Referred" { tab.type("Refer to", "the board") }
  tab.click("Record the motion")
  second(tab)
  decide(tab, "Carried")
  expect tab.is_visible("Motion 3 · {reason}")
}

test "taking up old business doesn't lose a half-typed motion" {
  tab = open_practice()
  postpone(tab, "June")
  tab.click("Moved")
  tab.type("Exact words", "That we")
  tab.click("Take up Motion 2")
  decide(tab, "Defeated")
  tab.click("Moved")
  expect tab.value("Exact words") == "That we"
}
