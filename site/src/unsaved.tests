// The warning that shows for as long as the book can't be saved.
import json
import sim
import test_tabs { BrowserTab, css, open_tab, wait }
import ./rules/book { Book }
import ./testing/keypad { adjourn, decide, move, second }
import ./testing/minutes { copied_minutes, correct, march, meeting_count, mended_note }
import ./testing/old_books { stray_periods }
import ./testing/opening { open_march, open_practice, open_with_shed }
import ./testing/saving { choose_backup, restored_on_a_phone, saved_backup, stored_book }

with test_tabs

const not_saved = "Not saved on this device. Save a backup under Archive before closing this page."

test "while storage is full, every screen warns of it, and a backup has what was recorded" {
  tab = open_with_shed()
  second(tab)
  tab.set_storage_full(true)
  expect not tab.is_visible(not_saved)
  decide(tab, "Carried")
  expect tab.is_visible(not_saved)
  move(tab, "That we sing.")
  adjourn(tab)
  for screen in ["Meeting", "Minutes", "Archive", "Rules"] {
    tab.click(screen)
    tab.press("escape")
    wait(1m)
    expect tab.is_visible(not_saved) and not tab.screen().contains("Dismiss")
  }

  minutes = copied_minutes(tab, march)
  expect minutes.contains("That we sing.") and not minutes.contains("Not saved")
  phone = restored_on_a_phone(saved_backup(tab))
  expect copied_minutes(phone, march) == minutes

  tab.set_storage_full(false)
  for label in ["Meeting", "Call to order"] { tab.click(label) }
  expect not tab.is_visible(not_saved)
  tab.reload()
  expect meeting_count(tab) == 2
}

fn note(tab: BrowserTab, words: Str) {
  for label in ["Meeting", "Note"] { tab.click(label) }
  tab.type("For the minutes", words)
  tab.press("enter")
}

test "whatever two tabs do as storage fills and frees, one whose book isn't stored warns of it" {
  set_time_limit(120s)
  tab = open_with_shed()
  empty = json.encode(Book())
  for step in 0..each(6, 9, 12, 15) {
    tab.set_storage_full(Sim.below(2) == 0)
    match Sim.below(5) {
      0 => for label in ["Meeting", "Undo"] { tab.click(label) }
      1 => {
        tab.click("Rules")
        tab.type("Quorum", "{step % 3}")
      }
      2 => {
        choose_backup(tab, empty)
        tab.click("Cancel")
      }
      3 if step > 4 => note(open_tab("/"), "From another tab.")
      else => note(tab, "Note {step}.")
    }

    wait(1s)  // A browser drops downloads that come too quickly.
    backup = saved_backup(tab)
    expect stored_book(tab).bytes.contains(backup) or tab.is_visible(not_saved)
  }
}

test "unsaved changes outlast practice, a question and another tab's save, and so does the warning" {
  tab = open_march()
  tab.set_storage_full(true)
  correct(tab, "the note", mended_note)
  tab.set_storage_full(false)
  open_tab("/").click("Call to order")
  choose_backup(tab, stray_periods)
  for label in ["Cancel", "Meeting", "Try a practice meeting", "Leave practice"] {
    tab.click(label)
    expect tab.is_visible(not_saved)
  }

  expect saved_backup(tab).contains(mended_note)
  tab.reload()
  expect meeting_count(tab) == 2 and not tab.is_visible(not_saved)
}

test "the warning stays in sight and clear of the keypad at any size, and isn't printed" {
  set_time_limit(120s)
  (width, height) = each((1280, 800), (844, 390), (740, 360), (320, 568))
  tab = open_practice()
  tab.resize(width, height)
  tab.set_storage_full(true)
  decide(tab, "Carried")
  for label in ["Meeting", "Amended", "Back to the keys", "Minutes", "Archive", "Rules"] {
    tab.click(label)
    for distance in [-2000.0, 200.0] {
      tab.scroll_by(css(".unsaved"), 0.0, distance)
      wait(1s)
      warning = tab.bounding_box(css(".unsaved"))
      expect 0.0 <= warning.y and warning.y + warning.height <= F64(height)
      expect 0.0 <= warning.x and warning.x + warning.width <= F64(width)
      if tab.is_visible(css(".keypad")) {
        expect not warning.overlaps(tab.bounding_box(css(".controls")))
      }
    }
  }

  tab.set_printing(true)
  expect not tab.is_visible(not_saved)
}
