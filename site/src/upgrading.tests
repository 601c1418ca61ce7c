// Books and backups that earlier versions of the page saved open just as they were.
import test_tabs { css, open_tab }
import ./testing/keypad { decide, stack }
import ./testing/minutes { archived_wordings, copied_minutes }
import ./testing/old_books {
  false_quorums, five_meetings, five_sets_of_minutes, joined_marks, stray_periods, stray_wordings,
}
import ./testing/opening { open_saved }
import ./testing/saving { choose_backup, restored_on_a_phone }

with test_tabs

test "an old book or backup opens with each wording as it was adopted" {
  expect archived_wordings(open_saved(stray_periods)) == stray_wordings
  phone = restored_on_a_phone(stray_periods)
  expect archived_wordings(phone) == stray_wordings
}

// The minutes are as the version that saved the book wrote them.
test "an old book or backup keeps its minutes, though it holds what would now be refused" {
  is_backup = each(false, true)
  tab = if is_backup { open_tab("/") } else { open_saved(false_quorums) }
  if is_backup {
    choose_backup(tab, false_quorums)
    tab.click("Restore")
  }

  expect copied_minutes(tab, "Mar 1, 2027, 9:00 AM") == """
    Minutes
    Monday, March 1, 2027

    The meeting was called to order at 9:00 AM.

    Present (3): Ana, Ben, Cy.

    Motion 1: That we buy a shed.
    Not seconded.

    Ana left. (9:00 AM)

    Di arrived. (9:00 AM)

    Motion 2: That we buy a hoe.
    Moved and seconded.
    Withdrawn.

    Ben left. (9:00 AM)

    The meeting adjourned at 9:00 AM.

    Business carried over: none.

    """
  expect copied_minutes(tab, "Mar 2, 2027, 9:00 AM") == """
    Minutes
    Tuesday, March 2, 2027

    The meeting was called to order at 9:00 AM.

    Present (3): Ana Ruiz, Bob Smith, Jr.

    Motion 1: That we buy a rake.
    Moved and seconded.
    Carried by voice vote.

    Motion 2: That we buy a hose.
    Moved by Jr.
    Unfinished.

    Al Day arrived. III arrived. (9:00 AM)

    The meeting adjourned at 9:00 AM.

    Business carried over:

    - That we buy a hose.
      Left pending at adjournment.

    """
}

test "a book from before minutes could be approved gives the same five sets" {
  tab = open_saved(five_meetings)
  sets = List.filled_by(5, index => copied_minutes(tab, "Mar {index + 1}, 2027, 9:00 AM"))
  expect sets.join("\n") == five_sets_of_minutes
}

test "Undo and Redo put an old vote back as it was" {
  tab = open_saved(stray_periods)
  before = stack(tab)
  for label in ["Undo", "Redo"] {
    for _ in 0..4 { tab.click(label) }
  }

  expect stack(tab) == before
  expect archived_wordings(tab) == stray_wordings
}

test "in an old meeting, a new vote leaves one period, and the old votes stand" {
  tab = open_saved(stray_periods)
  for _ in 0..2 { decide(tab, "Carried") }
  tab.click("Take up Motion 1")
  decide(tab, "Carried")
  expect archived_wordings(tab)
    == ["That we rent a barn..", "That we close at 7 p.m.", "That we meet at 7 a.m.. on Fridays."]
}

test "an old vote that's undone and taken afresh leaves one period" {
  tab = open_saved(stray_periods)
  for _ in 0..3 { tab.click("Undo") }
  decide(tab, "Carried")
  expect archived_wordings(tab)[0] == "That we buy a barn."
}

test "what an earlier version adopted or moved keeps its wording, through Undo and Redo" {
  tab = open_saved(joined_marks)
  steps = each(0, 10)
  for label in ["Undo", "Redo"] {
    for _ in 0..steps { tab.click(label) }
  }

  decide(tab, "Carried")
  tab.reload()
  tab.click("Archive")
  expect tab.texts(css("tbody .wording")).sorted()
    == [`That we hang a "Trowel " sign on a 6 " post.`, "That we paint the shed"]
}
