import test_tabs
import ./helpers { open_practice, stack, tap_word }

with test_tabs

test "an amendment that's undone and mended still strikes the same words, and has its mover" {
  tab = open_practice()
  for label in ["Undo", "Undo", "Amended"] { tab.click(label) }
  tab.type("New words", "$660")
  tab.press("enter")
  expect stack(tab)[0] == "To strike “$400” and insert “$660”."
  expect tab.is_visible("Moved by Carmen.")
}

test "an amendment that a point of order interrupts still strikes the same words" {
  tab = open_practice()
  tab.click("Amended")
  tap_word(tab, "$650")
  tab.type("New words", "$700")
  for key in ["escape", "o"] { tab.press(key) }
  tab.type("The point", "Speak up.")
  for key in ["enter", "o", "enter", "a", "enter"] { tab.press(key) }
  expect stack(tab)[0] == "To strike “$650” and insert “$700”."
}
