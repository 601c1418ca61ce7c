import sim
import test_tabs { BrowserTab, css, open_tab, wait }
import ../testing/keypad { adjourn, amend, decide, move, second, stack }
import ../testing/minutes {
  approve, approved_march, april, archived_wordings, awaiting, copied_minutes, correct, march,
  meeting_count, mended_note,
}
import ../testing/old_books { false_quorums, five_meetings }
import ../testing/opening {
  meet_in, open_march, open_meeting, open_practice, open_saved, open_with_shed,
}
import ../testing/other_tab { Meanwhile, behind_its_back, carry_out }
import ../testing/saving {
  as_stored, choose_backup, restored_on_a_phone, saved_backup, store_book, stored_book,
}

with test_tabs

test "a backup moves a meeting to another browser, in the middle of an amendment" {
  tab = open_meeting()
  move(tab, "Buy a red kettle.")
  second(tab)
  amend(tab, ["red"], "blue")
  before = stack(tab)
  phone = restored_on_a_phone(saved_backup(tab))
  phone.click("Meeting")
  expect stack(phone) == before
}

test "a file that isn't a backup, or a change of mind, leaves the book alone" {
  tab = open_meeting()
  move(tab, "Buy a kettle.")
  choose_backup(tab, `{"name": "something else"}`)
  expect tab.is_visible("That file isn’t a backup of a minute book.")
  choose_backup(tab, json.encode(Book()))
  tab.click("Cancel")
  tab.click("Discard the latest meeting")
  tab.click("Cancel")
  tab.reload()
  expect stack(tab) == ["Buy a kettle."]
}

test "discarding a meeting keeps the business that was brought forward to it" {
  tab = open_meeting()
  move(tab, "Buy a kettle.")
  adjourn(tab)
  for label in ["Meeting", "Call to order", "Take up Motion 1", "No second", "Archive"] {
    tab.click(label)
  }

  tab.click("Discard the latest meeting")
  tab.click("Discard")
  tab.click("Meeting")
  expect tab.texts(css(".business p")) == ["Buy a kettle."]
}

const takes_back_march = "Its approval of the minutes of March 1, 2027 will be taken back."

test "corrections and approvals are backed up, and discarding a meeting takes back its approval" {
  tab = open_march()
  meet_in(tab, 5)
  tab.click("Minutes of March 1, 2027")
  correct(tab, "the note", mended_note)
  unapproved = copied_minutes(tab, march)
  approve(tab, "March 1")
  phone = restored_on_a_phone(saved_backup(tab))
  for meeting in [approved_march, april] {
    expect copied_minutes(phone, meeting) == copied_minutes(tab, meeting)
  }

  for label in ["Archive", "Discard the latest meeting"] { tab.click(label) }
  expect tab.has_text(css("dialog"), takes_back_march)
  tab.click("Discard")
  meet_in(tab, 4)
  expect awaiting(tab) == ["Minutes of March 1, 2027"]
  expect copied_minutes(tab, march) == unapproved and unapproved.contains("$1,240")
  expect tab.is_visible("Correct")
  approve(tab, "March 1")
  expect copied_minutes(tab, approved_march).contains("Approved as read on May 3, 2027.")
}

test "a yes doesn't take back an approval that its question didn't mention" {
  tab = open_march()
  meet_in(tab, 5)
  for label in ["Archive", "Discard the latest meeting"] { tab.click(label) }
  expect not tab.has_text(css("dialog"), "approval")
  approve(open_tab("/"), "March 1")
  tab.click("Discard")
  expect tab.is_visible("That meeting wasn’t discarded, since its book has changed.")
  expect copied_minutes(tab, approved_march).contains("Approved as read on April 5, 2027.")
}

test "a saved book that can't be read is reported" {
  tab = open_tab("/")
  store_book(tab, "damaged")
  tab.reload()
  expect tab.has_text(css(".alert"), "can’t be read")
}

// A backup from a version of the page that kept both periods where two met. Its second meeting is
// in the middle of an amendment, and has another that was brought forward.
const old_backup: Str = embed "stray_periods.json"

const old_wordings: List<Text> = [
  "That we buy a barn..",
  "That we close at noon.",
  "That we meet at 7 a.m.. on Fridays.",
]

fn open_old_book() -> BrowserTab { open_saved(old_backup) }

test "an old book or backup opens with each wording as it was adopted" {
  expect archived_wordings(open_old_book()) == old_wordings
  phone = restored_on_a_phone(old_backup)
  expect archived_wordings(phone) == old_wordings
}

// The minutes are as the version that saved the book wrote them.
test "an old book or backup keeps its minutes, though it holds what would now be refused" {
  is_backup = each(false, true)
  tab = if is_backup { open_tab("/") } else { open_saved(false_quorums) }
  if is_backup {
    choose_backup(tab, false_quorums)
    tab.click("Restore")
  }

  expect copied_minutes(tab, "Mar 1, 2027, 9:00 AM") == """
    Minutes
    Monday, March 1, 2027

    The meeting was called to order at 9:00 AM.

    Present (3): Ana, Ben, Cy.

    Motion 1: That we buy a shed.
    Not seconded.

    Ana left. (9:00 AM)

    Di arrived. (9:00 AM)

    Motion 2: That we buy a hoe.
    Moved and seconded.
    Withdrawn.

    Ben left. (9:00 AM)

    The meeting adjourned at 9:00 AM.

    Business carried over: none.

    """
  expect copied_minutes(tab, "Mar 2, 2027, 9:00 AM") == """
    Minutes
    Tuesday, March 2, 2027

    The meeting was called to order at 9:00 AM.

    Present (3): Ana Ruiz, Bob Smith, Jr.

    Motion 1: That we buy a rake.
    Moved and seconded.
    Carried by voice vote.

    Motion 2: That we buy a hose.
    Moved by Jr.
    Unfinished.

    Al Day arrived. III arrived. (9:00 AM)

    The meeting adjourned at 9:00 AM.

    Business carried over:

    - That we buy a hose.
      Left pending at adjournment.

    """
}

// This is what the version that saved the book gave to copy.
const five_sets_of_minutes: Str = embed "five_meetings.txt"

test "a book from before minutes could be approved gives the same five sets" {
  tab = open_saved(five_meetings)
  sets = List.filled_by(5, index => copied_minutes(tab, "Mar {index + 1}, 2027, 9:00 AM"))
  expect sets.join("\n") == five_sets_of_minutes
}

test "Undo and Redo put an old vote back as it was" {
  tab = open_old_book()
  before = stack(tab)
  for label in ["Undo", "Redo"] {
    for _ in 0..4 { tab.click(label) }
  }

  expect stack(tab) == before
  expect archived_wordings(tab) == old_wordings
}

test "in an old meeting, a new vote leaves one period, and the old votes stand" {
  tab = open_old_book()
  for _ in 0..2 { decide(tab, "Carried") }
  tab.click("Take up Motion 1")
  decide(tab, "Carried")
  expect archived_wordings(tab)
    == ["That we rent a barn..", "That we close at 7 p.m.", "That we meet at 7 a.m.. on Fridays."]
}

test "an old vote that's undone and taken afresh leaves one period" {
  tab = open_old_book()
  for _ in 0..3 { tab.click("Undo") }
  decide(tab, "Carried")
  expect archived_wordings(tab)[0] == "That we buy a barn."
}

test "a backup goes into the club's own book, though another tab has started practice" {
  tab = open_tab("/")
  choose_backup(tab, old_backup)
  open_tab("/").click("Try a practice meeting")
  tab.click("Restore")
  tab.click("Leave practice")
  expect archived_wordings(tab) == old_wordings
}

test "whatever another tab does about practice, a yes changes the club's book and only that" {
  (answer, expected) = each(("Restore", old_wordings), ("Discard", List<Text>()))
  tab = open_meeting()
  move(tab, "Buy a kettle.")
  adjourn(tab)
  tab.click("Archive")
  if answer == "Restore" {
    choose_backup(tab, old_backup)
  } else {
    tab.click("Discard the latest meeting")
  }

  other = open_practice()
  practice = stack(other)
  leaves_first = each(true, false)
  if leaves_first { other.click("Leave practice") }
  tab.click(answer)
  if not leaves_first {
    expect stack(other) == practice
    other.click("Leave practice")
  }

  expect archived_wordings(tab) == expected
}

test "a book that can't be read can still be saved after a spell of practice" {
  tab = open_tab("/")
  store_book(tab, "damaged")
  tab.reload()
  for label in ["Try a practice meeting", "Leave practice", "Archive"] { tab.click(label) }
  expect tab.is_visible("Save the unreadable book")
}

test "whatever is done next, an unreadable book can be saved, mended and restored" {
  damaged = as_stored(old_backup.replace_first(`"seconded"`, `"secnoded"`))
  tab = open_tab("/")
  store_book(tab, damaged)
  tab.reload()
  match each(0..4) {
    0 => {}
    1 => tab.type("Club", "Tea Club")
    2 => tab.click("Call to order")
    else => {
      choose_backup(tab, json.encode(Book()))
      tab.click("Restore")
    }
  }

  if each(false, true) { tab.reload() }
  tab.click("Archive")
  tab.click("Save the unreadable book")
  saved = tab.downloads()[0].body.utf8_lossy()
  expect saved == damaged

  phone = restored_on_a_phone(saved.replace("secnoded", "seconded"))
  expect archived_wordings(phone) == old_wordings
  expect not phone.is_visible("Save the unreadable book")
}

const not_restored = "The backup wasn’t restored, since the book has changed."

test "a yes doesn't restore a backup over a meeting that its question didn't count" {
  tab = open_with_shed()
  adjourn(tab)
  backup = saved_backup(tab)
  choose_backup(tab, backup)
  other = open_meeting()
  move(other, "That we sing.")
  tab.click("Restore")
  expect tab.is_visible(not_restored) and meeting_count(tab) == 2

  wait(10s)
  choose_backup(tab, backup)
  second(other)
  tab.click("Restore")
  expect tab.is_visible(not_restored) and meeting_count(tab) == 2
  expect other.is_visible("Up for a vote")

  choose_backup(tab, backup)
  tab.click("Restore")
  expect tab.is_visible("The backup is restored.") and meeting_count(tab) == 1
}

test "a yes replaces the club's book just if it's as it was, even in a tab that wasn't told" {
  set_time_limit(120s)
  meanwhile = Meanwhile.all[each(0..Meanwhile.all.size)]
  tab = open_march()
  choose_backup(tab, old_backup)
  behind_its_back(tab, each(true, false), other => carry_out(other, meanwhile))
  as_left = stored_book(tab)
  tab.click("Restore")
  if meanwhile is not :changes_books | :nothing {
    expect tab.is_visible(not_restored) and stored_book(tab) == as_left
    choose_backup(tab, old_backup)
    tab.click("Restore")
  }

  expect tab.is_visible("The backup is restored.")
  if meanwhile == :changes_books { tab.click("Leave practice") }
  expect archived_wordings(tab) == old_wordings
}

test "a yes leaves a book that has since been saved in a form that can't be read" {
  tab = open_march()
  choose_backup(tab, old_backup)
  store_book(tab, "from a later version", is_heard: each(true, false))
  tab.click("Restore")
  expect tab.is_visible(not_restored) and stored_book(tab) == "from a later version"
}

const not_saved = "Not saved on this device. Save a backup under Archive before closing this page."

test "while storage is full, every screen warns of it, and a backup has what was recorded" {
  tab = open_with_shed()
  second(tab)
  tab.set_storage_full(true)
  expect not tab.is_visible(not_saved)
  decide(tab, "Carried")
  expect tab.is_visible(not_saved)
  move(tab, "That we sing.")
  adjourn(tab)
  for screen in ["Meeting", "Minutes", "Archive", "Rules"] {
    tab.click(screen)
    tab.press("escape")
    wait(1m)
    expect tab.is_visible(not_saved) and not tab.screen().contains("Dismiss")
  }

  minutes = copied_minutes(tab, march)
  expect minutes.contains("That we sing.") and not minutes.contains("Not saved")
  phone = restored_on_a_phone(saved_backup(tab))
  expect copied_minutes(phone, march) == minutes

  tab.set_storage_full(false)
  for label in ["Meeting", "Call to order"] { tab.click(label) }
  expect not tab.is_visible(not_saved)
  tab.reload()
  expect meeting_count(tab) == 2
}

fn note(tab: BrowserTab, words: Str) {
  for label in ["Meeting", "Note"] { tab.click(label) }
  tab.type("For the minutes", words)
  tab.press("enter")
}

test "whatever two tabs do as storage fills and frees, one whose book isn't stored warns of it" {
  set_time_limit(120s)
  tab = open_with_shed()
  empty = json.encode(Book())
  for step in 0..each(6, 9, 12, 15) {
    tab.set_storage_full(Sim.below(2) == 0)
    match Sim.below(5) {
      0 => for label in ["Meeting", "Undo"] { tab.click(label) }
      1 => {
        tab.click("Rules")
        tab.type("Quorum", "{step % 3}")
      }
      2 => {
        choose_backup(tab, empty)
        tab.click("Cancel")
      }
      3 if step > 4 => note(open_tab("/"), "From another tab.")
      else => note(tab, "Note {step}.")
    }

    wait(1s)  // A browser drops downloads that come too quickly.
    backup = saved_backup(tab)
    expect stored_book(tab).bytes.contains(backup) or tab.is_visible(not_saved)
  }
}

test "unsaved changes outlast practice, a question and another tab's save, and so does the warning" {
  tab = open_march()
  tab.set_storage_full(true)
  correct(tab, "the note", mended_note)
  tab.set_storage_full(false)
  open_tab("/").click("Call to order")
  choose_backup(tab, old_backup)
  for label in ["Cancel", "Meeting", "Try a practice meeting", "Leave practice"] {
    tab.click(label)
    expect tab.is_visible(not_saved)
  }

  expect saved_backup(tab).contains(mended_note)
  tab.reload()
  expect meeting_count(tab) == 2 and not tab.is_visible(not_saved)
}

test "the warning stays in sight and clear of the keypad at any size, and isn't printed" {
  set_time_limit(120s)
  (width, height) = each((1280, 800), (844, 390), (740, 360), (320, 568))
  tab = open_practice()
  tab.resize(width, height)
  tab.set_storage_full(true)
  decide(tab, "Carried")
  for label in ["Meeting", "Amended", "Back to the keys", "Minutes", "Archive", "Rules"] {
    tab.click(label)
    for distance in [-2000.0, 200.0] {
      tab.scroll_by(css(".unsaved"), 0.0, distance)
      wait(1s)
      warning = tab.bounding_box(css(".unsaved"))
      expect 0.0 <= warning.y and warning.y + warning.height <= F64(height)
      expect 0.0 <= warning.x and warning.x + warning.width <= F64(width)
      if tab.is_visible(css(".keypad")) {
        expect not warning.overlaps(tab.bounding_box(css(".controls")))
      }
    }
  }

  tab.set_printing(true)
  expect not tab.is_visible(not_saved)
}
