import test_tabs { css, open_tab, wait }
import ../testing/keypad { adjourn, amend, move, second, stack }
import ../testing/minutes {
  approve, approved_march, april, archived_wordings, awaiting, copied_minutes, correct, march,
  meeting_count, mended_note,
}
import ../testing/old_books { stray_periods, stray_wordings }
import ../testing/opening { meet_in, open_march, open_meeting, open_practice, open_with_shed }
import ../testing/other_tab { Meanwhile, behind_its_back, carry_out }
import ../testing/saving {
  choose_backup, restored_on_a_phone, saved_backup, store_book, stored_book,
}

with test_tabs

test "a backup moves a meeting to another browser, in the middle of an amendment" {
  tab = open_meeting()
  move(tab, "Buy a red kettle.")
  second(tab)
  amend(tab, ["red"], "blue")
  before = stack(tab)
  phone = restored_on_a_phone(saved_backup(tab))
  phone.click("Meeting")
  expect stack(phone) == before
}

test "a file that isn't a backup, or a change of mind, leaves the book alone" {
  tab = open_meeting()
  move(tab, "Buy a kettle.")
  choose_backup(tab, `{"name": "something else"}`)
  expect tab.is_visible("That file isn’t a backup of a minute book.")
  choose_backup(tab, json.encode(Book()))
  tab.click("Cancel")
  tab.click("Discard the latest meeting")
  tab.click("Cancel")
  tab.reload()
  expect stack(tab) == ["Buy a kettle."]
}

test "discarding a meeting keeps the business that was brought forward to it" {
  tab = open_meeting()
  move(tab, "Buy a kettle.")
  adjourn(tab)
  for label in ["Meeting", "Call to order", "Take up Motion 1", "No second", "Archive"] {
    tab.click(label)
  }

  tab.click("Discard the latest meeting")
  tab.click("Discard")
  tab.click("Meeting")
  expect tab.texts(css(".business p")) == ["Buy a kettle."]
}

const takes_back_march = "Its approval of the minutes of March 1, 2027 will be taken back."

test "corrections and approvals are backed up, and discarding a meeting takes back its approval" {
  tab = open_march()
  meet_in(tab, 5)
  tab.click("Minutes of March 1, 2027")
  correct(tab, "the note", mended_note)
  unapproved = copied_minutes(tab, march)
  approve(tab, "March 1")
  phone = restored_on_a_phone(saved_backup(tab))
  for meeting in [approved_march, april] {
    expect copied_minutes(phone, meeting) == copied_minutes(tab, meeting)
  }

  for label in ["Archive", "Discard the latest meeting"] { tab.click(label) }
  expect tab.has_text(css("dialog"), takes_back_march)
  tab.click("Discard")
  meet_in(tab, 4)
  expect awaiting(tab) == ["Minutes of March 1, 2027"]
  expect copied_minutes(tab, march) == unapproved and unapproved.contains("$1,240")
  expect tab.is_visible("Correct")
  approve(tab, "March 1")
  expect copied_minutes(tab, approved_march).contains("Approved as read on May 3, 2027.")
}

test "a yes doesn't take back an approval that its question didn't mention" {
  tab = open_march()
  meet_in(tab, 5)
  for label in ["Archive", "Discard the latest meeting"] { tab.click(label) }
  expect not tab.has_text(css("dialog"), "approval")
  approve(open_tab("/"), "March 1")
  tab.click("Discard")
  expect tab.is_visible("That meeting wasn’t discarded, since its book has changed.")
  expect copied_minutes(tab, approved_march).contains("Approved as read on April 5, 2027.")
}

test "a backup goes into the club's own book, though another tab has started practice" {
  tab = open_tab("/")
  choose_backup(tab, stray_periods)
  open_tab("/").click("Try a practice meeting")
  tab.click("Restore")
  tab.click("Leave practice")
  expect archived_wordings(tab) == stray_wordings
}

test "whatever another tab does about practice, a yes changes the club's book and only that" {
  (answer, expected) = each(("Restore", stray_wordings), ("Discard", List<Text>()))
  tab = open_meeting()
  move(tab, "Buy a kettle.")
  adjourn(tab)
  tab.click("Archive")
  if answer == "Restore" {
    choose_backup(tab, stray_periods)
  } else {
    tab.click("Discard the latest meeting")
  }

  other = open_practice()
  practice = stack(other)
  leaves_first = each(true, false)
  if leaves_first { other.click("Leave practice") }
  tab.click(answer)
  if not leaves_first {
    expect stack(other) == practice
    other.click("Leave practice")
  }

  expect archived_wordings(tab) == expected
}

const not_restored = "The backup wasn’t restored, since the book has changed."

test "a yes doesn't restore a backup over a meeting that its question didn't count" {
  tab = open_with_shed()
  adjourn(tab)
  backup = saved_backup(tab)
  choose_backup(tab, backup)
  other = open_meeting()
  move(other, "That we sing.")
  tab.click("Restore")
  expect tab.is_visible(not_restored) and meeting_count(tab) == 2

  wait(10s)
  choose_backup(tab, backup)
  second(other)
  tab.click("Restore")
  expect tab.is_visible(not_restored) and meeting_count(tab) == 2
  expect other.is_visible("Up for a vote")

  choose_backup(tab, backup)
  tab.click("Restore")
  expect tab.is_visible("The backup is restored.") and meeting_count(tab) == 1
}

test "a yes replaces the club's book just if it's as it was, even in a tab that wasn't told" {
  set_time_limit(120s)
  meanwhile = Meanwhile.all[each(0..Meanwhile.all.size)]
  tab = open_march()
  choose_backup(tab, stray_periods)
  behind_its_back(tab, each(true, false), other => carry_out(other, meanwhile))
  as_left = stored_book(tab)
  tab.click("Restore")
  if meanwhile is not :changes_books | :nothing {
    expect tab.is_visible(not_restored) and stored_book(tab) == as_left
    choose_backup(tab, stray_periods)
    tab.click("Restore")
  }

  expect tab.is_visible("The backup is restored.")
  if meanwhile == :changes_books { tab.click("Leave practice") }
  expect archived_wordings(tab) == stray_wordings
}

test "a yes leaves a book that has since been saved in a form that can't be read" {
  tab = open_march()
  choose_backup(tab, stray_periods)
  store_book(tab, "from a later version", is_heard: each(true, false))
  tab.click("Restore")
  expect tab.is_visible(not_restored) and stored_book(tab) == "from a later version"
}
