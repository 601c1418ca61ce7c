import test_tabs { css, open_tab }
import ../testing/keypad { adjourn, decide, stack }
import ../testing/opening { open_practice }

with test_tabs

test "the room's screen follows the secretary's, and has no keypad" {
  tab = open_practice()
  expect tab.attribute("Show the room", "href") == "?view=room"
  room = open_tab("/?view=room")
  expect stack(room) == stack(tab) and not room.is_visible("Voted")
  decide(tab, "Carried")
  expect stack(room) == ["That the club spend up to $650 on a tool shed for the north plots."]
  adjourn(tab)
  expect room.is_visible("No meeting is in session.")
}

test "the room's screen says that it's practice, and shows a point of order over the questions" {
  tab = open_practice()
  questions = stack(tab)
  tab.click("Point of order")
  tab.type("The point", "No notice was given.")
  for label in ["Hugo", "Record the point"] { tab.click(label) }
  room = open_tab("/?view=room")
  expect room.texts(css("h1")) == ["Larkspur Garden Club (practice)"]
  expect room.texts(css(".top > *")) == ["Hugo raises a point of order", "No notice was given."]
  expect stack(room)[1..] == questions and questions.size == 2
}
