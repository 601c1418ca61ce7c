// The meeting that README.md walks through. If a step here has to change, change it there too.
import test_tabs { open_tab }
import ./testing/keypad { adjourn, decide, fill_in_amendment, stack }

with test_tabs

const readme: Str = embed "../../README.md"

test "README.md's example gives the minutes that it shows" {
  tab = open_tab("/")
  tab.type("Club", "Garden Club")
  tab.type("Present", "Ana, Ben, Cy")
  for label in ["Call to order", "Moved"] { tab.click(label) }
  tab.type("Exact words", "That we buy a red shed.")
  for label in ["Ana", "Record the motion", "Seconded", "Ben"] { tab.click(label) }
  fill_in_amendment(tab, ["red"], "blue")
  for label in ["Cy", "Record the amendment", "Seconded", "Ana"] { tab.click(label) }
  decide(tab, "Carried")
  expect stack(tab) == ["That we buy a blue shed."]
  decide(tab, "Carried")
  adjourn(tab)
  tab.click("Copy")
  expect tab.copied() == readme.split_text("```\n").list()[1]
}
