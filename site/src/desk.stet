// The secretary's desk holds the minute book, which is saved in the browser at every change.
import json { Json }
import locale
import storage
import ./rules/book { Book, Club }
import ./rules/bylaws { Bylaws, MotionRule }
import ./rules/corrections { Correction, Objection }
import ./rules/event { Approval, Event }
import ./rules/meeting { Entry, Meeting, Opening }
import ./rules/question { Kind }
import ./rules/sample { practice_book }

// While there's a practice book, the page shows and changes that one in place of the club's own.
data Saved { own: Book, practice: Book? = none }
Saved is Json

const storage_key = "minute-book"

live store = storage.slot(
  storage_key,
  Saved { own: Book() },
  area: :unsent,
  shows_notice: false,
  on.outside_change: @undone.clear(),
)

pub live book = @store.value.practice else @store.value.own
pub live is_unreadable = @store.is_unreadable
pub live is_unsaved = @store.has_failed
pub live is_practice = @store.value.practice is not none

// What Undo has taken back and Redo can restore, with the next one last.
pub var undone: List<Entry> = []

fn change<R: Owned, E>(make_change: pure fn(edit Book) -> R fails E) -> R fails E {
  @store.change(saved => {
    if edit saved.practice is some(practice) { return make_change(edit practice) }
    make_change(edit saved.own)
  })
}

pub fn set_club(club: Club) { change(it => it.club = copy club) }

pub fn set_bylaws(bylaws: Bylaws) { change(it => it.bylaws = copy bylaws) }

pub fn set_rule(kind: Kind, rule: MotionRule) { change(it => it.bylaws.motions[kind] = rule) }

pub fn call_to_order(present: [Text]) {
  (now, zone) = (Clock.now(), locale.zone_name() else "")
  change(it => it.call_to_order(now, zone, present))
  @undone.clear()
}

// Fails with a Refusal if the event is out of order.
pub fn record(event: Event) {
  now = Clock.now()
  change(it => it.record(now, event))
  @undone.clear()
}

pub fn undo() {
  if change(it => it.undo()) is some(entry) { @undone.push(entry) }
}

// The meeting and its book are named, since another tab may have moved on while this one was
// asking. Returns whether it was reopened.
pub fn reopen(position: Int, asked: Meeting, in_practice: Bool) -> Bool {
  taken_back = @store.change(saved => {
    if not in_practice { return saved.own.reopen(position, asked) }
    if edit saved.practice is some(practice) { practice.reopen(position, asked) } else { none }
  })

  entry = taken_back else return false
  if in_practice == @is_practice { @undone.push(entry) }
  true
}

// Fails with a Refusal if the club's rules no longer allow the event.
pub fn redo() {
  entry = copy (@undone.last() else return)
  change(it => it.record(entry.at, entry.event, folding: entry.folding))
  @undone.pop()
}

// Fails with an Objection if the correction isn't allowed.
pub fn correct(position: Size, seen: Meeting, correction: Correction) {
  if change(it => it.correct(position, seen, correction)) { @undone.clear() }
}

// The book is named, since another tab may have started or left practice while she typed. Returns
// how many meetings changed, or none if nothing did.
pub fn respell(name: Str, typed: Str, in_practice: Bool) -> Size? {
  changed = @store.change(saved => {
    if in_practice != (saved.practice is not none) { fail Objection.other_book }
    if edit saved.practice is some(practice) { return practice.respell(name, typed) }
    saved.own.respell(name, typed)
  })

  if changed is not none { @undone.clear() }
  changed
}

// The text of a book that couldn't be read. The slot moves it to another key before saving over it.
pub fn unreadable_text() -> Text? {
  Storage.get(:unsent, if @is_unreadable { storage_key } else { "{storage_key}.unread" })
}

// This also reads the text of an unreadable book, once that's been mended.
pub fn read_backup(text: Str) -> Book? {
  json.try_decode<Book>(text) else json.try_decode<Saved>(text)?.own
}

// The club's own book as it stands. If another tab has saved text that can't be read here, the slot
// keeps the last book that it could read, so that text counts too.
pub data Snapshot { book: Book, unreadable: Text? }

pub fn snapshot() -> Snapshot {
  @store.read_again()
  Snapshot { book: @store.value.own, unreadable: unreadable_text() }
}

// This and `discard` are about the club's own book, even if another tab has since started practice.
// Returns whether it was restored.
pub fn restore(asked: Snapshot, backup: Book) -> Bool {
  if snapshot().unreadable != asked.unreadable { return false }
  @store.change(saved => saved.own.restore(asked.book, backup)) catch _ { return false }
  @undone.clear()
  true
}

// The meeting is named, since another tab may have opened a newer one while this one was asking.
// Returns whether it was discarded.
pub fn discard(opening: Opening, approvals: [Approval]) -> Bool {
  is_discarded = @store.change(saved => saved.own.discard(opening, approvals))
  @undone.clear()
  is_discarded
}

pub fn start_practice() {
  practice = practice_book(Clock.now(), locale.zone_name() else "")
  @store.change(saved => saved.practice = copy practice)
  @undone.clear()
}

pub fn leave_practice() {
  @store.change(saved => saved.practice = none)
  @undone.clear()
}
