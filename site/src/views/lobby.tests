import test_tabs { BrowserTab, css, open_tab, wait }
import ../helpers { adjourn, decide, move, open_meeting, open_practice, stack }

with test_tabs

test "the first screen has a vote to try" {
  tab = open_tab("/")
  tab.click("It carries")
  expect stack(tab) == ["That the club spend up to $650 on a tool shed for the north plots."]
  tab.click("Take it back")
  tab.click("It fails")
  expect stack(tab) == ["That the club spend up to $400 on a tool shed for the north plots."]
}

test "each member who's present is offered once as a mover, including one who came late" {
  tab = open_tab("/")
  tab.type("Present", "Ana, Ben, ana, Cy")
  tab.click("Call to order")
  tab.click("Attendance")
  tab.click(css(".chip:nth-child(2) .chip-remove"))
  tab.type("Present", "Di")
  tab.click("Record who’s here")
  expect tab.is_visible("Di arrived. Ben left.")
  tab.click("Moved")
  expect tab.texts(css(".names button")) == ["Ana", "Cy", "Di"]
}

test "the next meeting picks up a motion in the middle of its amendment" {
  tab = open_practice()
  before = stack(tab)
  adjourn(tab)
  tab.click("Meeting")
  expect tab.texts(css(".business p")) == ["That the club keep two hives of bees.", before[1]]
  tab.click("+ Dev")
  tab.click("Call to order")
  expect tab.is_visible("Motion 2, brought forward · Left pending at adjournment")
  tab.click("Take up Motion 2")
  expect stack(tab) == before
  decide(tab, "Carried")
  expect stack(tab) == [before[1].replace("$400", "$650")]
  tab.click("Tabled")
  expect tab.texts(css(".names button")) == ["Dev"]
}

test "a meeting that was adjourned by mistake can be reopened" {
  tab = open_practice()
  before = stack(tab)
  adjourn(tab)
  tab.click("Meeting")
  for label in ["Reopen that meeting", "Reopen"] { tab.click(label) }
  expect stack(tab) == before
}

fn ask_to_reopen(tab: BrowserTab) {
  for label in ["Meeting", "Reopen that meeting"] { tab.click(label) }
}

fn closing_sentence(tab: BrowserTab) -> Text? {
  tab.click("Minutes")
  tab.texts(css("article > p")).last()
}

test "last month's meeting is only reopened by a yes, and Redo adjourns it at its first time" {
  tab = open_meeting()
  wait(1h)
  adjourn(tab)
  wait(24h * 30)
  ask_to_reopen(tab)
  expect tab.is_visible("Reopen the meeting of March 1, 2027?")
  expect tab.is_visible("The meeting adjourned at 10:00 AM. Adjourning again records a new time.")
  if each(true, false) { tab.click("Cancel") } else { tab.press("escape") }
  tab.reload()
  expect closing_sentence(tab) == "The meeting adjourned at 10:00 AM."
  ask_to_reopen(tab)
  tab.click("Reopen")
  expect tab.is_visible("The floor is open")
  tab.click("Redo")
  expect closing_sentence(tab) == "The meeting adjourned at 10:00 AM."
}

test "a yes doesn't touch a meeting that another tab has since called to order" {
  tab = open_meeting()
  wait(1h)
  adjourn(tab)
  ask_to_reopen(tab)
  other = open_meeting()
  move(other, "That we buy a hoe.")
  tab.click("Reopen")
  tab.reload()
  expect stack(tab) == ["That we buy a hoe."] and stack(other) == stack(tab)
  tab.click("Minutes")
  tab.type("Which meeting", "Mar 1, 2027, 9:00 AM")
  expect tab.is_visible("The meeting adjourned at 10:00 AM.")
}

test "Undo in a tab that missed the adjournment doesn't reopen the meeting" {
  tab = open_meeting()
  move(tab, "That we buy a hoe.")
  other = open_tab("/", browser: "other")
  other.store(:unsent, "minute-book", tab.stored(:unsent, "minute-book"))
  adjourn(tab)
  other.store(:unsent, "minute-book", tab.stored(:unsent, "minute-book"), is_heard: false)
  other.click("Undo")
  other.reload()
  expect closing_sentence(other) == "The meeting adjourned at 9:00 AM."
}
