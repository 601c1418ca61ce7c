import test_tabs { css, open_tab, wait }
import ../testing/keypad { decide, move, second, stack }
import ../testing/opening { open_meeting, open_practice }

with test_tabs

test "the journal tells what was recorded, newest first" {
  tab = open_practice()
  lines = tab.texts(css(".journal p"))
  expect lines[..5] == [
    "Farid seconded Amendment 3.1.",
    "Carmen moved Amendment 3.1: To strike “$400” and insert “$650”.",
    "Bruno seconded Motion 3.",
    "Ada moved Motion 3: That the club spend up to $400 on a tool shed for the north plots.",
    "Motion 2.1: Carried by voice vote.",
  ]
  expect lines.size == 14 and lines[9] == "Motion 1: Carried with 7 for and 1 against."
}

test "Undo unfolds an amendment even after a reload, and Redo restores it with its time" {
  tab = open_practice()
  before = stack(tab)
  decide(tab, "Carried")
  after = (stack(tab), tab.texts(css(".journal li")))
  tab.reload()
  tab.click("Undo")
  expect stack(tab) == before
  wait(10m)
  tab.click("Redo")
  expect (stack(tab), tab.texts(css(".journal li"))) == after
}

test "a slip is mended by undoing it, without retyping the rest" {
  tab = open_meeting()
  move(tab, "Buy a ketle.")
  second(tab)
  tab.click("Undo")
  tab.click("Undo")
  tab.click("Moved")
  expect tab.value("Exact words") == "Buy a ketle." and tab.is_visible("Redo")
  tab.type("Exact words", "Buy a kettle.")
  tab.press("enter")
  expect stack(tab) == ["Buy a kettle."] and not tab.is_visible("Redo")
}

test "an undone vote can't be redone onto a question that another tab has uncovered" {
  tab = open_practice()
  decide(tab, "Carried")
  tab.click("Undo")
  decide(open_tab("/"), "Defeated")
  expect not tab.is_visible("Redo") and stack(tab).size == 1
}
