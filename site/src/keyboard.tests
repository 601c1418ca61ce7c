import test_tabs
import ./helpers { move, open_meeting, open_with_shed, second, so_far, stack, type_on }

with test_tabs

test "a motion goes from moved to carried without the pointer" {
  tab = open_meeting()
  tab.press("m")
  expect tab.is_focused("Exact words") and tab.value("Exact words") == ""
  tab.type("Exact words", "Buy six mugs.")
  for key in ["enter", "s", "enter", "v", "enter"] { tab.press(key) }
  expect tab.is_visible("Motion 1: Carried by voice vote.")
  tab.press("ctrl+z")
  expect stack(tab) == ["Buy six mugs."]
  tab.press("ctrl+shift+z")
  expect stack(tab).is_empty()
}

test "the letters do nothing in a form, or on another screen" {
  tab = open_meeting()
  move(tab, "Buy six mugs.")
  for key in ["s", "x", "escape"] { tab.press(key) }
  tab.click("Minutes")
  tab.press("x")
  tab.reload()
  expect stack(tab).size == 1
  tab.press("x")
  expect stack(tab).is_empty()
}

test "a name that's typed straight after its key goes in the form" {
  is_clicked = each(false, true)
  tab = open_with_shed()
  before = so_far(tab)
  for (letter, label, name) in [("s", "Seconded", "Ben Okafer"), ("t", "Tabled", "Cy Marsh")] {
    if is_clicked { tab.click(label) } else { tab.press(letter) }
    type_on(tab, name)
    tab.press("enter")
  }

  expect so_far(tab)
    == before + [
      "Ben Okafer seconded Motion 1.",
      "Cy Marsh moved Motion 1.1: To lay the motion on the table.",
    ]
}

test "stray typing takes no vote, withdraws nothing and doesn't adjourn" {
  tab = open_with_shed()
  second(tab)
  before = so_far(tab)
  type_on(tab, "v2 5")
  tab.press("enter")
  for typed in ["we agreed", "jane spoke"] {
    tab.press("escape")
    type_on(tab, typed)
  }

  expect so_far(tab) == before
  for key in ["escape", "v", "2", "tab", "1", "enter"] { tab.press(key) }
  expect so_far(tab) == before + ["Motion 1: Carried with 2 for and 1 against."]
  tab.click("Undo")
  for key in ["v", "enter"] { tab.press(key) }
  expect so_far(tab) == before + ["Motion 1: Carried by voice vote."]
}
