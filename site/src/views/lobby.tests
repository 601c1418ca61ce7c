import test_tabs { css, open_tab }
import ../helpers { adjourn, decide, open_practice, stack }

with test_tabs

test "the first screen has a vote to try" {
  tab = open_tab("/")
  tab.click("It carries")
  expect stack(tab) == ["That the club spend up to $650 on a tool shed for the north plots."]
  tab.click("Take it back")
  tab.click("It fails")
  expect stack(tab) == ["That the club spend up to $400 on a tool shed for the north plots."]
}

test "each member who's present is offered once as a mover, including one who came late" {
  tab = open_tab("/")
  tab.type("Present", "Ana, Ben, ana, Cy")
  tab.click("Call to order")
  tab.click("Attendance")
  tab.click(css(".chip:nth-child(2) .chip-remove"))
  tab.type("Present", "Di")
  tab.click("Record who’s here")
  expect tab.is_visible("Di arrived. Ben left.")
  tab.click("Moved")
  expect tab.texts(css(".names button")) == ["Ana", "Cy", "Di"]
}

test "the next meeting picks up a motion in the middle of its amendment" {
  tab = open_practice()
  before = stack(tab)
  adjourn(tab)
  tab.click("Meeting")
  expect tab.texts(css(".business p")) == ["That the club keep two hives of bees.", before[1]]
  tab.click("+ Dev")
  tab.click("Call to order")
  expect tab.is_visible("Motion 2, brought forward · Left pending at adjournment")
  tab.click("Take up Motion 2")
  expect stack(tab) == before
  decide(tab, "Carried")
  expect stack(tab) == [before[1].replace("$400", "$650")]
  tab.click("Tabled")
  expect tab.texts(css(".names button")) == ["Dev"]
}

test "a meeting that was adjourned by mistake can be reopened" {
  tab = open_practice()
  before = stack(tab)
  adjourn(tab)
  tab.click("Meeting")
  tab.click("Reopen that meeting")
  expect stack(tab) == before
}
