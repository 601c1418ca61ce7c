// A stored book that can't be read is reported, and is never lost.
import json
import test_tabs { css, open_tab }
import ./rules/book { Book }
import ./testing/minutes { archived_wordings }
import ./testing/old_books { stray_periods, stray_wordings }
import ./testing/saving { as_stored, choose_backup, restored_on_a_phone, store_book }

with test_tabs

test "a saved book that can't be read is reported" {
  tab = open_tab("/")
  store_book(tab, "damaged")
  tab.reload()
  expect tab.has_text(css(".alert"), "can’t be read")
}

test "a book that can't be read can still be saved after a spell of practice" {
  tab = open_tab("/")
  store_book(tab, "damaged")
  tab.reload()
  for label in ["Try a practice meeting", "Leave practice", "Archive"] { tab.click(label) }
  expect tab.is_visible("Save the unreadable book")
}

test "whatever is done next, an unreadable book can be saved, mended and restored" {
  damaged = as_stored(stray_periods.replace_first(`"seconded"`, `"secnoded"`))
  tab = open_tab("/")
  store_book(tab, damaged)
  tab.reload()
  match each(0..4) {
    0 => {}
    1 => tab.type("Club", "Tea Club")
    2 => tab.click("Call to order")
    else => {
      choose_backup(tab, json.encode(Book()))
      tab.click("Restore")
    }
  }

  if each(false, true) { tab.reload() }
  tab.click("Archive")
  tab.click("Save the unreadable book")
  saved = tab.downloads()[0].body.utf8_lossy()
  expect saved == damaged

  phone = restored_on_a_phone(saved.replace("secnoded", "seconded"))
  expect archived_wordings(phone) == stray_wordings
  expect not phone.is_visible("Save the unreadable book")
}
