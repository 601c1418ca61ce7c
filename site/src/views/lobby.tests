import test_tabs { BrowserTab, css, open_tab, wait }
import ../testing/keypad { adjourn, decide, move, stack }
import ../testing/minutes { copied_minutes, correct, march, mended_note }
import ../testing/opening { open_march, open_meeting, open_practice }
import ../testing/other_tab { Meanwhile, behind_its_back, carry_out }
import ../testing/saving { stored_book }

with test_tabs

test "the first screen has a vote to try" {
  tab = open_tab("/")
  tab.click("It carries")
  expect stack(tab) == ["That the club spend up to $650 on a tool shed for the north plots."]
  tab.click("Take it back")
  tab.click("It fails")
  expect stack(tab) == ["That the club spend up to $400 on a tool shed for the north plots."]
}

test "each member who's present is offered once as a mover, including one who came late" {
  tab = open_tab("/")
  tab.type("Present", "Ana, Ben, ana, Cy")
  tab.click("Call to order")
  tab.click("Attendance")
  tab.click(css(".chip:nth-child(2) .chip-remove"))
  tab.type("Present", "Di")
  tab.click("Record who’s here")
  expect tab.is_visible("Di arrived. Ben left.")
  tab.click("Moved")
  expect tab.texts(css(".names button")) == ["Ana", "Cy", "Di"]
}

test "the next meeting picks up a motion in the middle of its amendment" {
  tab = open_practice()
  before = stack(tab)
  adjourn(tab)
  tab.click("Meeting")
  expect tab.texts(css(".business p")) == ["That the club keep two hives of bees.", before[1]]
  tab.click("+ Dev")
  tab.click("Call to order")
  expect tab.is_visible("Motion 2, brought forward · Left pending at adjournment")
  tab.click("Take up Motion 2")
  expect stack(tab) == before
  decide(tab, "Carried")
  expect stack(tab) == [before[1].replace("$400", "$650")]
  tab.click("Tabled")
  expect tab.texts(css(".names button")) == ["Dev"]
}

test "a meeting that was adjourned by mistake can be reopened" {
  tab = open_practice()
  before = stack(tab)
  adjourn(tab)
  tab.click("Meeting")
  for label in ["Reopen that meeting", "Reopen"] { tab.click(label) }
  expect stack(tab) == before
}

fn ask_to_reopen(tab: BrowserTab) {
  for label in ["Meeting", "Reopen that meeting"] { tab.click(label) }
}

fn how_it_ended(tab: BrowserTab) -> Text? {
  tab.click("Minutes")
  tab.texts(css("article > p")).last()
}

test "last month's meeting is only reopened by a yes, and Redo adjourns it at its first time" {
  tab = open_meeting()
  wait(1h)
  adjourn(tab)
  wait(24h * 30)
  ask_to_reopen(tab)
  expect tab.is_visible("Reopen the meeting of March 1, 2027?")
  expect tab.is_visible("The meeting adjourned at 10:00 AM. Adjourning again records a new time.")
  if each(true, false) { tab.click("Cancel") } else { tab.press("escape") }
  tab.reload()
  expect how_it_ended(tab) == "The meeting adjourned at 10:00 AM."
  ask_to_reopen(tab)
  tab.click("Reopen")
  expect tab.is_visible("The floor is open")
  tab.click("Redo")
  expect how_it_ended(tab) == "The meeting adjourned at 10:00 AM."
}

const drops_corrections = "Adjourning again records a new time. Its corrections will be dropped."

test "reopening a meeting drops its corrections, and the question says so" {
  tab = open_march()
  at_first = copied_minutes(tab, march)
  correct(tab, "the note", mended_note)
  ask_to_reopen(tab)
  expect tab.has_text(css("dialog"), drops_corrections)
  tab.click("Cancel")
  expect copied_minutes(tab, march).contains(mended_note)
  ask_to_reopen(tab)
  for label in ["Reopen", "Redo"] { tab.click(label) }
  expect copied_minutes(tab, march) == at_first
  ask_to_reopen(tab)
  expect not tab.has_text(css("dialog"), drops_corrections)
}

test "a yes doesn't drop a correction that another tab made while it was asking" {
  tab = open_march()
  ask_to_reopen(tab)
  other = open_tab("/")
  other.click("Minutes")
  correct(other, "the note", mended_note)
  tab.click("Reopen")
  expect tab.is_visible("That meeting wasn’t reopened, since its book has changed.")
  expect copied_minutes(tab, march).contains(mended_note)
}

test "a yes doesn't touch a meeting that another tab has since called to order" {
  tab = open_meeting()
  wait(1h)
  adjourn(tab)
  ask_to_reopen(tab)
  other = open_meeting()
  move(other, "That we buy a hoe.")
  tab.click("Reopen")
  tab.reload()
  expect stack(tab) == ["That we buy a hoe."] and stack(other) == stack(tab)
  tab.click("Minutes")
  tab.type("Which meeting", "Mar 1, 2027, 9:00 AM")
  expect tab.is_visible("The meeting adjourned at 10:00 AM.")
}

test "Undo in a tab that missed the adjournment doesn't reopen the meeting" {
  tab = open_meeting()
  move(tab, "That we buy a hoe.")
  behind_its_back(tab, false, other => adjourn(other))
  tab.click("Undo")
  tab.reload()
  expect how_it_ended(tab) == "The meeting adjourned at 9:00 AM."
}

data Books { own: book.Book, practice: book.Book? = none }
Books is Json

fn saved_books(tab: BrowserTab) -> Books { json.decode<Books>(stored_book(tab)) }

test "whatever another tab does, a yes reopens the meeting that was asked about, or does nothing" {
  set_time_limit(120s)
  is_practice = each(false, true)
  meanwhile = Meanwhile.all[each(0..Meanwhile.all.size)]
  tab = open_meeting()
  adjourn(tab)
  for label in ["Meeting", "Call to order"] { tab.click(label) }
  adjourn(tab)
  if is_practice {
    for label in ["Meeting", "Try a practice meeting"] { tab.click(label) }
    adjourn(tab)
  }

  ask_to_reopen(tab)
  carry_out(open_tab("/"), meanwhile)
  var expected = saved_books(tab)
  is_as_asked = meanwhile is :nothing | :edits_the_club | :changes_the_rules
  if is_practice and is_as_asked and edit expected.practice is some(practice) {
    _ = practice.meetings[0].undo()
  } else if not is_practice and (is_as_asked or meanwhile == :changes_books) {
    _ = expected.own.meetings[1].undo()
  }

  was_reopened = expected != saved_books(tab)
  tab.click("Reopen")
  expect saved_books(tab) == expected
  expect tab.is_visible("That meeting wasn’t reopened, since its book has changed.")
    == not was_reopened

  // Redo is only offered in the book that it belongs to.
  expect tab.is_visible("Redo") == is_as_asked
}
