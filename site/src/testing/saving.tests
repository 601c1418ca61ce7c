// The book in the browser's storage, and its backups, in a page test.
import test_tabs { BrowserTab, css, open_tab }

// This is written apart from the page's own, since books are already saved under it.
const storage_key = "minute-book"

pub fn stored_book(tab: BrowserTab) -> Text {
  tab.stored(:unsent, storage_key) else panic("no book is stored")
}

// The page takes this for another tab's save, which it may not hear of.
pub fn store_book(tab: BrowserTab, text: Str?, is_heard: Bool = true) {
  tab.store(:unsent, storage_key, text, is_heard: is_heard)
}

// The text that's stored for a club whose book is this backup.
pub fn as_stored(backup: Str) -> Text { `{"own":` + backup + `}` }

pub fn saved_backup(tab: BrowserTab) -> List<u8> {
  for label in ["Archive", "Save a backup"] { tab.click(label) }
  (tab.downloads().last() else panic("nothing was downloaded")).body
}

pub fn choose_backup(tab: BrowserTab, bytes: [u8]) {
  tab.click("Archive")
  tab.add_file("book.json", "application/json", bytes)
  tab.type(css("input[type=file]"), "book.json")
}

// Another browser, with this backup restored in it.
pub fn restored_on_a_phone(backup: [u8]) -> BrowserTab {
  phone = open_tab("/", browser: "phone")
  choose_backup(phone, backup)
  phone.click("Restore")
  phone
}
