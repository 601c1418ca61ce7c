import test_tabs { open_tab }
import ../helpers { adjourn, decide, open_practice, stack }

with test_tabs

test "the room's screen follows the secretary's, and has no keypad" {
  tab = open_practice()
  expect tab.attribute("Show the room", "href") == "?view=room"
  room = open_tab("/?view=room")
  expect stack(room) == stack(tab) and not room.is_visible("Voted")
  decide(tab, "Carried")
  expect stack(room) == ["That the club spend up to $650 on a tool shed for the north plots."]
  adjourn(tab)
  expect room.is_visible("No meeting is in session.")
}
