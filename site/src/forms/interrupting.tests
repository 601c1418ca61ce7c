import test_tabs { wait }
import ../testing/keypad { amend, decide, display, lit_keys, second, stack }
import ../testing/minutes { copied_minutes, march }
import ../testing/opening { open_practice, open_with_seconded_shed }

with test_tabs

test "a point of order holds up business until the chair rules" {
  (ruling, recorded, left) = each(
    ("Well taken", "the point well taken", 2),
    ("Not well taken", "the point not well taken", 2),
    ("Amendment 3.1 is out of order", "Amendment 3.1 out of order", 1),
  )
  tab = open_practice()
  tab.click("Point of order")
  tab.type("The point", "That is over budget.")
  tab.click("Hugo")
  tab.click("Record the point")
  expect tab.is_visible("Hugo raises a point of order") and stack(tab)[0] == "That is over budget."
  expect lit_keys(tab).starts_with("Ruled, Note") and not tab.is_visible("Up for a vote")
  tab.click("Ruled")
  tab.click(ruling)
  expect tab.is_visible("The chair ruled {recorded}.")
  expect stack(tab).size == left and tab.is_visible("Up for a vote")
}

test "a recess is moved, amended and taken, and the stack is as it was afterward" {
  tab = open_practice()
  before = stack(tab)
  tab.click("Recess")
  tab.click("A member moves it")
  tab.type("Recess for", "ten minutes")
  tab.press("enter")
  second(tab)
  amend(tab, ["ten"], "five")
  decide(tab, "Carried")
  expect stack(tab)[0] == "To recess for five minutes."
  decide(tab, "Carried")
  expect lit_keys(tab).starts_with("Resumed, Note")
  tab.click("Resumed")
  expect stack(tab) == before
}

test "adjourning says first how much is unfinished" {
  tab = open_practice()
  tab.click("Adjourn")
  expect tab.is_visible("2 motions will be carried over.")
  tab.click("Adjourn, and write the minutes")
  expect stack(tab).is_empty()
}

test "a motion to adjourn ends the meeting only if it carries" {
  outcome = each("Carried", "Defeated")
  tab = open_practice()
  for label in ["Adjourn", "A member moves it", "Record the motion"] { tab.click(label) }
  second(tab)
  expect stack(tab)[0] == "To adjourn."
  decide(tab, outcome)
  expect tab.is_visible("Larkspur Garden Club: Minutes") == (outcome == "Carried")
}

test "debate stays closed through a recess, and the minutes say when that began and ended" {
  tab = open_with_seconded_shed()
  expect display(tab) == "“Are you ready for the question?”"
  for label in ["Close debate", "Record the motion"] { tab.click(label) }
  second(tab)
  decide(tab, "Carried")
  expect display(tab) == "“Debate is closed. All in favor?”"
  tab.press("a")
  expect display(tab) == "Amended: Debate on this question is closed."

  for label in ["Recess", "A member moves it"] { tab.click(label) }
  tab.type("Recess for", "ten minutes")
  tab.click("Record the motion")
  second(tab)
  decide(tab, "Carried")
  expect display(tab) == "“The meeting stands in recess.”"
  wait(10m)
  tab.click("Resumed")
  expect display(tab) == "“Debate is closed. All in favor?”"
  recess = """
    Motion 2: To recess for ten minutes.
    Moved and seconded.
    Carried by voice vote.

    The meeting went into recess. (9:00 AM)

    The meeting resumed. (9:10 AM)
    """
  expect copied_minutes(tab, march).contains(recess)
}
