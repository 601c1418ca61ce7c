import sim
import test_tabs { BrowserTab, css }
import ./testing/keypad { decide, move, second, so_far, stack, type_on }
import ./testing/opening { open_meeting, open_with_shed }

with test_tabs

test "a motion goes from moved to carried without the pointer" {
  tab = open_meeting()
  tab.press("m")
  expect tab.is_focused("Exact words") and tab.value("Exact words") == ""
  tab.type("Exact words", "Buy six mugs.")
  for key in ["enter", "s", "enter", "v", "enter"] { tab.press(key) }
  expect tab.is_visible("Motion 1: Carried by voice vote.")
  tab.press("ctrl+z")
  expect stack(tab) == ["Buy six mugs."]
  tab.press("ctrl+shift+z")
  expect stack(tab).is_empty()
}

test "a letter doesn't press its key while a form is open, or on another screen" {
  tab = open_meeting()
  move(tab, "Buy six mugs.")
  for key in ["s", "x", "escape"] { tab.press(key) }
  tab.click("Minutes")
  tab.press("x")
  tab.reload()
  expect stack(tab).size == 1
  tab.press("x")
  expect stack(tab).is_empty()
}

test "a name that's typed straight after its key goes in the form" {
  is_clicked = each(false, true)
  tab = open_with_shed()
  before = so_far(tab)
  for (letter, label, name) in [("s", "Seconded", "Ben Okafer"), ("t", "Tabled", "Cy Marsh")] {
    if is_clicked { tab.click(label) } else { tab.press(letter) }
    type_on(tab, name)
    tab.press("enter")
  }

  expect so_far(tab)
    == before + [
      "Ben Okafer seconded Motion 1.",
      "Cy Marsh moved Motion 1.1: To lay the motion on the table.",
    ]
}

test "stray typing takes no vote, withdraws nothing and doesn't adjourn" {
  tab = open_with_shed()
  second(tab)
  before = so_far(tab)
  type_on(tab, "v2 5")
  tab.press("enter")
  for typed in ["we agreed", "jane spoke"] {
    tab.press("escape")
    type_on(tab, typed)
  }

  expect so_far(tab) == before
  for key in ["escape", "v", "2", "tab", "1", "enter"] { tab.press(key) }
  expect so_far(tab) == before + ["Motion 1: Carried with 2 for and 1 against."]
  tab.click("Undo")
  for key in ["v", "enter"] { tab.press(key) }
  expect so_far(tab) == before + ["Motion 1: Carried by voice vote."]
}

// Opens a key's form, with the meeting at a stage that allows it.
fn with_form_open(key: PadKey, is_clicked: Bool) -> BrowserTab {
  tab = open_with_shed()
  if key != :seconded { second(tab) }
  if key == :moved { decide(tab, "Carried") }
  if key == :ruled {
    type_on(tab, "oLouder")
    tab.press("enter")
  }

  if is_clicked { tab.click(key.label) } else { tab.press(key.letter) }
  tab
}

// The field that comes first in the open form, if it has any.
fn first_field(tab: BrowserTab) -> Text? {
  ["form textarea", "form .counts label:first-child input", "form input"]
    .map(selector => css(selector))
    .first_where(field => tab.count(field) == 1)
}

fn expect_only_typing(tab: BrowserTab) {
  before = so_far(tab)
  var typed = ""
  for _ in 0..8 {
    typed.add(sim.one_of([" ", " ", " ", "2", "0", "x", "b", "s", "J", "é"]))
  }

  type_on(tab, " {typed} x")
  expect so_far(tab) == before and tab.count(css("form")) == 1
  if first_field(tab) is some(field) { expect tab.value(field).trim() == "{typed} x".trim() }
}

test "in any form, letters, digits and spaces record nothing, and fill its first field" {
  set_time_limit(120s)
  with_forms = PadKey.all.filter(key => key is not :no_second | :resumed)
  tab = with_form_open(with_forms[each(0..with_forms.size)], each(false, true))
  expect_only_typing(tab)
}

test "typing is as safe in a form that another opened, or after a look elsewhere" {
  set_time_limit(120s)
  tab = with_form_open(each(PadKey.recess, PadKey.adjourn), false)
  for key in ["tab", "space"] { tab.press(key) }
  expect tab.is_visible("Record the motion")
  match each(0..4) {
    0 => {}
    1 => tab.click(css("h1"))
    // This is all that the page hears when she goes to another window.
    2 => tab.fire_event(css("form :focus"), "focusout")
    else => for label in ["Minutes", "Meeting"] { tab.click(label) }
  }

  expect_only_typing(tab)
}

test "Space presses a button that she has moved to, even the one that had the focus at first" {
  (keys, verdict) =
    each(("tab", "Defeated"), ("tab shift+tab", "Carried"), ("space tab", "Defeated"))
  tab = with_form_open(:voted, false)
  for key in keys.split(' ') { tab.press(key) }
  tab.press("space")
  expect so_far(tab).last() == "Motion 1: {verdict} by voice vote."
}

test "a tapped key puts no field in focus, so a phone's keyboard stays down" {
  tab = open_with_shed()
  tab.tap("Seconded")
  expect tab.is_focused("Record the second")
  tab.tap("Cy Marsh")
  expect so_far(tab).last() == "Cy Marsh seconded Motion 1."
}
