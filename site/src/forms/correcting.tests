import test_tabs { BrowserTab, css, open_tab, role, wait }
import ../testing/keypad { adjourn, decide, move }
import ../testing/minutes {
  april, copied_minutes, correct, march, mended_note, objections, pick, respell,
}
import ../testing/opening { meet_in, open_march, open_with_seconded_shed }
import ../testing/saving { stored_book }

with test_tabs

test "a motion's wording is corrected, and shows what was recorded until that's typed back" {
  tab = open_march()
  at_first = copied_minutes(tab, march)
  correct(tab, "the wording of Motion 1", "That we buy one green shed.")
  correct(tab, "the wording of Motion 1", "That we buy a green shed.")
  lines: List<Text> = [
    "Motion 1, as amended: That we buy a green shed.",
    "Moved by Ben Okafer, seconded by Cy Marsh. As first moved: That we by a red shed. As recorded: That we by a green shed.",
  ]
  expect lines.all(line => tab.is_visible(line))
  expect copied_minutes(tab, march).contains(lines.join("\n"))
  correct(tab, "the wording of Motion 1", "That we by a green shed.")
  expect copied_minutes(tab, march) == at_first
}

test "just what can be corrected is offered, and only once a meeting has adjourned" {
  tab = open_march()
  expect tab.count(css(".picks")) == 0
  tab.click("Correct")
  expect tab.texts(css(".picks button")).join(", ")
    == "Club, Chair, Secretary, Roll, Spelling of a name, Note, Wording, Mover, Seconder, Count, "
      + "Mover, Seconder, Mover, Seconder, Mover, Seconder"
  meet_in(tab, 5)
  tab.click("Minutes")
  expect tab.is_visible("Draft minutes") and not tab.is_visible("Correct")
}

test "a note is corrected during a later meeting, but not to nothing" {
  tab = open_march()
  meet_in(tab, 5)
  at_first = copied_minutes(tab, march)
  correct(tab, "the note", " ")
  expect objections(tab) == ["That can’t be left blank."]
  tab.type(css("dialog textarea"), mended_note)
  tab.press("enter")
  tab.reload()
  expect copied_minutes(tab, march) == at_first.replace("$1,420", "$1,240")
}

test "a correction ends Redo, but saving what's already there doesn't" {
  tab = open_march()
  meet_in(tab, 5)
  move(tab, "That we buy a hoe.")
  tab.click("Undo")
  is_changed = each(false, true)
  _ = copied_minutes(tab, march)
  correct(tab, "the secretary", if is_changed { "Cy Marsh" } else { " Di  Patel" })
  tab.click("Meeting")
  expect tab.is_visible("Redo") == not is_changed
}

test "two tabs correct one meeting at once, and both corrections stay" {
  tab = open_march()
  pick(tab, "the note")
  other = open_tab("/")
  other.click("Minutes")
  correct(other, "the club", "Garden Club")
  tab.type(css("dialog textarea"), mended_note)
  tab.click("Save")
  minutes = copied_minutes(other, march)
  expect minutes.starts_with("Garden Club: Minutes") and minutes.contains(mended_note)
}

test "a form saves nothing once another tab has taken its meeting away" {
  tab = open_march()
  pick(tab, "the note")
  other = open_tab("/")
  labels: List<Text> = match each(0..3) {
    0 => ["Reopen that meeting", "Reopen"]
    1 => ["Archive", "Discard the latest meeting", "Discard"]
    else => ["Try a practice meeting", "Adjourn", "Adjourn, and write the minutes"]
  }

  for label in labels { other.click(label) }
  before = stored_book(tab)
  tab.type(css("dialog textarea"), mended_note)
  tab.click("Save")
  expect objections(tab)
    == ["These minutes have changed in another tab. Close this, and look at them again."]
  expect stored_book(tab) == before
}

fn recount(tab: BrowserTab, ayes: Str, noes: Str, abstentions: Str = "") {
  for (label, typed) in [("For", ayes), ("Against", noes), ("Abstaining", abstentions)] {
    tab.type(label, typed)
  }

  tab.click("Save")
}

test "a count has to give the same result under the threshold of its day" {
  tab = open_march()
  tab.click("Rules")
  tab.type("Motion is carried by", "Two thirds")
  tab.click("Minutes")
  pick(tab, "the count of Motion 1")
  expect tab.value("For") == "4" and tab.value("Against") == "1"
  recount(tab, "2", "2")
  expect objections(tab) == ["That would change the result."]
  for (ayes, abstentions) in [("", ""), ("-3", ""), ("3.5", ""), ("4294967296", ""), ("3", "one")] {
    recount(tab, ayes, "2", abstentions: abstentions)
    expect objections(tab) == ["Type each count as a whole number."]
  }

  recount(tab, "3", "2")
  expect tab.is_visible("Carried with 3 for and 2 against.")
  pick(tab, "the count of Motion 1")
  recount(tab, "3", "1", abstentions: "1")
  tab.reload()
  expect copied_minutes(tab, march).contains("\nCarried with 3 for and 1 against, 1 abstaining.\n")
}

test "a member is respelled on the roll and in both motions, but not in the note" {
  tab = open_march()
  at_first = copied_minutes(tab, march)
  pick(tab, "the spelling of a name")
  for (typed, reason) in [
    ("cy marsh", "That’s another member’s name."),
    ("Jr.", "That isn’t a name by itself. Type it after the name, with no comma."),
    ("Okafor, Ben", "A name can’t have a comma, since commas separate names."),
    ("", "That can’t be left blank."),
  ] {
    respell(tab, "Ben Okafer", typed)
    expect objections(tab) == [reason]
  }

  respell(tab, "Ben Okafer", "Ben Okafor")
  tab.reload()
  expect copied_minutes(tab, march) == at_first.replace("Okafer,", "Okafor,")
  expect tab.is_visible("Ben Okafer reported a balance of $1,420. (9:00 AM)")
}

test "the roll is corrected, except for someone who left, and the votes stand" {
  tab = open_march()
  pick(tab, "the roll")
  tab.type("Present", "Flo Tan, ana ruiz, Jr.")
  tab.click("Save")
  expect tab.is_visible("“Jr.” isn’t a name by itself. Type it after the name, with no comma.")
  expect tab.is_visible("Present (6): Ana Ruiz, Ben Okafer, Cy Marsh, Di Patel, Ed Lowe, Flo Tan.")
  pick(tab, "the roll")
  for label in ["Remove: Ed Lowe", "Save"] { tab.click(label) }
  expect objections(tab)
    == ["Someone who arrived or left can’t be added to the roll, or removed from it."]
  tab.click("+ Ed Lowe")
  for name in ["Ana Ruiz", "Cy Marsh", "Di Patel", "Flo Tan"] { tab.click("Remove: {name}") }
  tab.click("Save")
  minutes = copied_minutes(tab, march)
  expect minutes.contains("\nPresent (2): Ben Okafer, Ed Lowe.\n")
  expect minutes.contains(
    "seconded by Cy Marsh. As first moved: That we by a red shed.\nCarried with 4 for and 1 against."
  )
}

fn archive(tab: BrowserTab) -> List<Text> { tab.texts(css("tbody :is(.wording, .brief)")) }

test "Archive, the next roll and the next meeting follow a correction, but not once it has begun" {
  tab = open_march()
  correct(tab, "the wording of Motion 1", "That we buy a green shed.")
  pick(tab, "the spelling of a name")
  respell(tab, "Ben Okafer", "Ben Okafor")
  pick(tab, "the roll")
  tab.type("Present", "Flo Tan,")
  for label in ["Remove: Cy Marsh", "Save", "Archive"] { tab.click(label) }
  shed: List<Text> = ["That we buy a green shed.", "Ben Okafor", "Carried"]
  expect archive(tab)
    == ["That the plant sale be held on May 8.", "Ben Okafor", "Unfinished"] + shed
  tab.type(css("input[type=search]"), "buy")
  wait(1s)
  expect archive(tab) == shed
  tab.click("Meeting")
  expect tab.texts(css(".names button"))
    == ["+ Ana Ruiz", "+ Ben Okafor", "+ Di Patel", "+ Ed Lowe", "+ Flo Tan", "Add all"]
  meet_in(tab, 5)
  in_april = copied_minutes(tab, april)
  expect tab.is_visible(
    "Brought forward from the last meeting. Moved by Ben Okafor, seconded by Di Patel."
  )
  tab.type("Which meeting", march)
  correct(tab, "the seconder of Motion 2", "Ana Ruiz")
  expect tab.is_visible("Moved by Ben Okafor, seconded by Ana Ruiz.")
  expect copied_minutes(tab, april) == in_april
}

test "on a phone, each form fits, and saving leaves the minutes where they were being read" {
  set_time_limit(120s)
  tab = open_march()
  tab.resize(360, 740)
  for target in ["the spelling of a name", "the count of Motion 1", "the note", "the roll"] {
    pick(tab, target)
    expect not tab.overflows_horizontally(css("html"))
    expect not tab.overflows_horizontally(css("dialog"))
    if target == "the roll" { tab.type("Present", "Florence Tan-Montgomery") }
    tab.click("Save")
  }

  expect tab.has_text(css("article"), "Ed Lowe, Florence Tan-Montgomery.")
  correct(tab, "the mover of Motion 2.1", "Ana Ruiz")
  wait(1s)
  expect tab.bounding_box(css(".masthead")).y < -200.0
}

test "a fraction quietly keeps a count from being recorded, and is refused in a correction" {
  tab = open_with_seconded_shed()
  tab.click("Voted")
  tab.type("For", "2.5")
  tab.type("Against", "1")
  expect tab.is_disabled("Record the count")
  expect tab.count(css(".verdict, .alert, .toast")) == 0
  tab.type("For", "2")
  tab.click("Record the count")
  adjourn(tab)
  expect tab.is_visible("Carried with 2 for and 1 against.")
  pick(tab, "the count of Motion 1")
  expect tab.value("Abstaining") == "0"
  recount(tab, "2.5", "1", abstentions: "0")
  expect objections(tab) == ["Type each count as a whole number."]
  recount(tab, "3", "1")
  expect tab.is_visible("Carried with 3 for and 1 against.")
}

test "a name on the roll can be edited in a correction, as it can't under Attendance" {
  tab = open_with_seconded_shed()
  decide(tab, "Carried")
  adjourn(tab)
  pick(tab, "the roll")
  tab.click(role(:button, "Ana Ruiz"))
  tab.type("Present", "ana ruiz")
  tab.click("Save")
  expect tab.is_visible("Present (3): Ben Okafor, Cy Marsh, ana ruiz.")
}
