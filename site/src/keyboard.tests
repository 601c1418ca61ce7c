import test_tabs
import ./helpers { move, open_meeting, stack }

with test_tabs

test "a motion goes from moved to carried without the pointer" {
  tab = open_meeting()
  tab.press("m")
  expect tab.is_focused("Exact words") and tab.value("Exact words") == ""
  tab.type("Exact words", "Buy six mugs.")
  for key in ["enter", "s", "enter", "v", "enter"] { tab.press(key) }
  expect tab.is_visible("Motion 1: Carried by voice vote.")
  tab.press("ctrl+z")
  expect stack(tab) == ["Buy six mugs."]
  tab.press("ctrl+shift+z")
  expect stack(tab).is_empty()
}

test "the letters do nothing in a form, or on another screen" {
  tab = open_meeting()
  move(tab, "Buy six mugs.")
  for key in ["s", "x", "escape"] { tab.press(key) }
  tab.click("Minutes")
  tab.press("x")
  tab.reload()
  expect stack(tab).size == 1
  tab.press("x")
  expect stack(tab).is_empty()
}
