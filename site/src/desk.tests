import test_tabs { BrowserTab }
import ./testing/keypad { move }
import ./testing/minutes { approve }
import ./testing/opening { meet_in, open_march }
import ./testing/other_tab { behind_its_back }
import ./testing/saving { choose_backup, saved_backup }

with test_tabs

// A second meeting, whose motion has been undone.
fn with_something_to_redo() -> BrowserTab {
  tab = open_march()
  meet_in(tab, 5)
  move(tab, "That we buy a hoe.")
  tab.click("Undo")
  tab
}

fn offers_redo(tab: BrowserTab) -> Bool {
  tab.click("Meeting")
  tab.is_visible("Redo")
}

test "Redo outlasts a change of rules, and a question that gets a no" {
  tab = with_something_to_redo()
  for label in ["Rules", "Small board", "Motion to refer is allowed"] { tab.click(label) }
  for label in ["Archive", "Discard the latest meeting", "Cancel"] { tab.click(label) }
  expect offers_redo(tab)
}

test "Redo ends when a backup is restored, even one of the very same book" {
  tab = with_something_to_redo()
  choose_backup(tab, saved_backup(tab))
  tab.click("Restore")
  expect not offers_redo(tab)
}

test "Redo ends when a yes finds that another tab has changed the book" {
  tab = with_something_to_redo()
  for label in ["Archive", "Discard the latest meeting"] { tab.click(label) }
  behind_its_back(tab, each(true, false), other => approve(other, "March 1"))
  tab.click("Discard")
  expect tab.is_visible("That meeting wasn’t discarded, since its book has changed.")
  expect not offers_redo(tab)
}
