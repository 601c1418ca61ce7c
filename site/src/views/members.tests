import json
import test_tabs { BrowserTab, css, open_tab }
import ../testing/books { march_first, spring_book }
import ../testing/keypad { adjourn }
import ../testing/minutes {
  approved_march, april, copied_minutes, march, may, objections, pick, respell,
}
import ../testing/opening { open_saved }
import ../testing/saving { as_stored, restored_on_a_phone, saved_backup, store_book, stored_book }

with test_tabs

const five_members: List<Text> = ["Ana Ruiz", "Ben Okafer", "Cy Marsh", "Di Patel", "Ed Lowe"]

fn open_spring() -> BrowserTab { open_saved(json.encode(spring_book())) }

fn open_respelling(tab: BrowserTab) {
  for label in ["Archive", "Respell a member"] { tab.click(label) }
}

fn respell_in_book(tab: BrowserTab, name: Str, typed: Str) {
  open_respelling(tab)
  respell(tab, name, typed)
}

fn to_pick_from(tab: BrowserTab) -> List<Text> {
  open_respelling(tab)
  members = tab.texts(css("dialog option"))
  tab.click("Cancel")
  members
}

fn all_minutes(tab: BrowserTab) -> List<Text> {
  [march, april, may].map(meeting => copied_minutes(tab, meeting))
}

// The names that the next roll offers to tap.
fn next_roll(tab: BrowserTab) -> Text {
  tab.click("Meeting")
  tab.texts(css(".roll .names button:not(.ghost)")).join(" ")
}

// The three sets of minutes, with just Ben's name mended by hand.
fn with_okafor(minutes: [Text]) -> List<Text> {
  [
    minutes[0].replace("Okafer,", "Okafor,"),
    minutes[1].replace("Okafer,", "Okafor,").replace("ben okafer arrived", "Ben Okafor arrived"),
    minutes[2],
  ]
}

const roll_with_okafor = "+ Ana Ruiz + Ben Okafor + Cy Marsh + Di Patel + Ed Lowe"

test "a member is respelled in both of his meetings, in Archive and on the next roll" {
  tab = open_spring()
  at_first = all_minutes(tab)
  expect to_pick_from(tab) == five_members
  respell_in_book(tab, "Ben Okafer", "Ben Okafor")
  expect tab.is_visible("Respelled in 2 meetings.") and tab.count(css("dialog")) == 0
  tab.reload()
  minutes = all_minutes(tab)
  expect minutes == with_okafor(at_first)
  for (at, words) in [
    (0, "Present (4): Ana Ruiz, Ben Okafor, Cy Marsh, Di Patel."),
    (0, "Ben Okafer reported."),
    (1, "Ben Okafor arrived."),
    (1, "Brought forward from the last meeting. Moved by Ben Okafor, seconded by Cy Marsh.\n"),
    (1, "That Ben Okafer buy a shed."),
  ] {
    expect minutes[at].contains(words)
  }

  tab.click("Archive")
  expect tab.texts(css("tbody :is(.wording, .brief)")).join(" | ")
    == "That we sing. | Ed Lowe | Unfinished | That Ben Okafer buy a shed. | Ben Okafor | Carried"
  expect next_roll(tab) == roll_with_okafor
}

test "a spelling that one meeting already has is joined, so Add all counts him once" {
  tab = open_spring()
  at_first = all_minutes(tab)
  tab.type("Which meeting", march)
  pick(tab, "the spelling of a name")
  respell(tab, "Ben Okafer", "Ben Okafor")
  other = open_tab("/")
  other.click("Add all")
  expect other.is_visible("6 present. A quorum is 3.")
  expect to_pick_from(tab)[..3] == ["Ana Ruiz", "ben okafer", "Ben Okafor"]
  respell_in_book(tab, "ben okafer", "Ben Okafor")
  expect tab.is_visible("Respelled in 1 meeting.")
  expect all_minutes(tab) == with_okafor(at_first)
  for label in ["Meeting", "Add all"] { tab.click(label) }
  expect tab.is_visible("5 present. A quorum is 3.")
}

test "the secretary is respelled in every signature, at the next call to order and in a backup" {
  tab = open_spring()
  respell_in_book(tab, "Di Patel", "Di Patil")
  expect tab.is_visible("Respelled in 3 meetings.")
  minutes = all_minutes(tab)
  expect minutes.all(text => text.ends_with("\nDi Patil, Secretary\n"))
  tab.click("Meeting")
  expect tab.value("Secretary") == "Di Patil" and tab.value("Chair") == ""
  expect all_minutes(restored_on_a_phone(saved_backup(tab))) == minutes
}

test "what isn't a name, or joins two who were at one meeting, is refused and changes nothing" {
  tab = open_spring()
  at_first = all_minutes(tab)
  open_respelling(tab)
  for (name, typed, reason) in [
    ("Ben Okafer", "", "That can’t be left blank."),
    ("Ben Okafer", "Okafor, Ben", "A name can’t have a comma, since commas separate names."),
    ("Ben Okafer", "Jr.", "That isn’t a name by itself. Type it after the name, with no comma."),
    ("Ben Okafer", "Cy Marsh", "Both names are in the minutes of March 1, 2027."),
    ("Cy Marsh", "ed lowe", "Both names are in the minutes of May 3, 2027."),
  ] {
    respell(tab, name, typed)
    expect objections(tab) == [reason]
  }

  respell(tab, "Ana Ruiz", "Ana Ruiz")
  expect tab.is_visible("Nothing to respell.")
  expect all_minutes(tab) == at_first
}

test "business goes forward under the new spelling, and an open meeting stops any more" {
  tab = open_spring()
  respell_in_book(tab, "Ed Lowe", "Ed Low")
  expect tab.is_visible("Respelled in 1 meeting.")
    and not tab.is_visible("Adjourn the meeting first.")
  open_respelling(tab)
  other = open_tab("/")
  for label in ["Call to order", "Minutes"] { other.click(label) }
  expect other.is_visible(
    "Brought forward from the last meeting. Moved by Ed Low, seconded by Ana Ruiz."
  )
  other.click("Archive")
  expect other.is_disabled("Respell a member") and other.is_visible("Adjourn the meeting first.")
  before = stored_book(tab)
  respell(tab, "Ana Ruiz", "Ana Ruis")
  expect objections(tab) == ["Adjourn the meeting first."]
  expect stored_book(tab) == before
}

fn reopening_drops_corrections(tab: BrowserTab) -> Bool {
  for label in ["Meeting", "Reopen that meeting"] { tab.click(label) }
  tab.has_text(css("dialog"), "Its corrections will be dropped.")
}

test "reopening drops a respelling from that meeting alone, and says so if there is one" {
  tab = open_spring()
  respell_in_book(tab, "Ben Okafer", "Ben Okafor")
  expect not reopening_drops_corrections(tab)
  tab.click("Cancel")
  respell_in_book(tab, "Cy Marsh", "Cy March")
  expect reopening_drops_corrections(tab)
  for label in ["Reopen", "Redo"] { tab.click(label) }
  expect all_minutes(tab).map(text => (text.contains("Cy March"), text.contains("Cy Marsh")))
    == [(true, false), (true, false), (false, true)]
}

test "in practice, just the practice book is respelled" {
  tab = open_spring()
  at_first = all_minutes(tab)
  for label in ["Meeting", "Try a practice meeting"] { tab.click(label) }
  adjourn(tab)
  respell_in_book(tab, "Ada", "Ida")
  expect tab.is_visible("Respelled in 1 meeting.")
  expect to_pick_from(tab).join(" ") == "Bruno Carmen Dev Edith Farid Grace Hugo Ida Imani"
  tab.click("Leave practice")
  expect all_minutes(tab) == at_first and to_pick_from(tab) == five_members
}

test "a book that names nobody has nothing to respell" {
  tab = open_tab("/")
  open_respelling(tab)
  expect tab.is_visible("Nothing to respell.") and tab.count(css("dialog")) == 0
}

test "approved minutes stay word for word, and the next roll still has just the new spelling" {
  tab = open_saved(json.encode(spring_book(approving: [0])))
  (in_march, in_april) = (copied_minutes(tab, approved_march), copied_minutes(tab, april))
  respell_in_book(tab, "Ben Okafer", "Ben Okafor")
  expect tab.is_visible("Respelled in 1 meeting.")
  tab.reload()
  expect copied_minutes(tab, approved_march) == in_march
    and in_march.contains("Moved by Ben Okafer")
  expect copied_minutes(tab, april) == with_okafor([in_march, in_april, ""])[1]
  expect to_pick_from(tab) == ["Ana Ruiz", "Ben Okafor", "Cy Marsh", "Di Patel", "Ed Lowe"]
  expect next_roll(tab) == roll_with_okafor
  tab.click("Add all")
  expect tab.is_visible("5 present. A quorum is 3.")
}

test "a roll that's begun stays as it is" {
  tab = open_spring()
  for label in ["+ Ben Okafer", "+ Cy Marsh"] { tab.click(label) }
  respell_in_book(tab, "Ben Okafer", "Ben Okafor")
  for label in ["Meeting", "Call to order", "Minutes"] { tab.click(label) }
  expect tab.is_visible("Present (2): Ben Okafer, Cy Marsh.")
}

test "two tabs respell at once, and each goes by the book as it is when it saves" {
  tab = open_spring()
  other = open_tab("/")
  open_respelling(tab)
  respell_in_book(other, "Cy Marsh", "Cy March")
  respell(tab, "Ed Lowe", "Cy March")
  expect objections(tab) == ["Both names are in the minutes of May 3, 2027."]
  respell(tab, "Ben Okafer", "Ben Okafor")
  open_respelling(tab)
  respell_in_book(other, "Ed Lowe", "Ed Low")
  respell(tab, "Ed Lowe", "Ed Loe")
  expect tab.is_visible("Nothing to respell.")
  expect next_roll(other) == "+ Ana Ruiz + Ben Okafor + Cy March + Di Patel + Ed Low"
}

test "a tab that hasn't heard of a call to order is refused too" {
  tab = open_spring()
  open_respelling(tab)
  var book = spring_book()
  book.call_to_order(march_first() + 24h * 98, "UTC", [])
  saved = as_stored(json.encode(book))
  store_book(tab, saved, is_heard: false)
  respell(tab, "Ana Ruiz", "Ana Ruis")
  expect objections(tab) == ["Adjourn the meeting first."]
  expect stored_book(tab) == saved
}

test "a form never respells the other book, though both have the member" {
  tab = open_spring()
  respell_in_book(tab, "Ana Ruiz", "Ada")
  in_practice = each(false, true)
  other = open_tab("/")
  if not in_practice { open_respelling(tab) }
  other.click("Try a practice meeting")
  adjourn(other)
  if in_practice {
    open_respelling(tab)
    other.click("Leave practice")
  }

  before = stored_book(tab)
  respell(tab, "Ada", "Ida")
  expect objections(tab) == ["Another tab has started or left practice. Close this, and try again."]
  expect stored_book(tab) == before
}

test "on a phone, a long name with an accent is respelled, and sorts among the others" {
  set_time_limit(120s)
  tab = open_spring()
  tab.resize(360, 740)
  long_name = "Álvaro Maximiliano de Montgomery-Featherstonehaugh y Villanueva"
  respell_in_book(tab, "Ed Lowe", long_name)
  expect tab.is_visible("Respelled in 1 meeting.")
  open_respelling(tab)
  expect tab.texts(css("dialog option")) == [long_name] + five_members[..4]
  expect not tab.overflows_horizontally(css("html"))
  expect not tab.overflows_horizontally(css("dialog"))
  form = tab.bounding_box(css("dialog"))
  expect 0.0 <= form.x and form.x + form.width <= 360.0
}

fn hold_a_meeting(tab: BrowserTab, present: Str) {
  tab.click("Meeting")
  tab.type("Present", present)
  tab.click("Call to order")
  adjourn(tab)
}

test "a roll forgets a member after six meetings without him, but he can still be respelled" {
  tab = open_tab("/")
  hold_a_meeting(tab, "Ana Ruiz, Ed Lowe")
  for _ in 0..5 { hold_a_meeting(tab, "Ana Ruiz") }
  expect next_roll(tab) == "+ Ana Ruiz + Ed Lowe"
  hold_a_meeting(tab, "Ana Ruiz")
  expect next_roll(tab) == "+ Ana Ruiz"
  expect to_pick_from(tab) == ["Ana Ruiz", "Ed Lowe"]
}
