// The secretary's desk holds the minute book, which is saved in the browser at every change.
import json { Json }
import locale
import storage
import ./rules/book { Book, BookChanged, Club }
import ./rules/bylaws { Bylaws, MotionRule }
import ./rules/corrections { Correction }
import ./rules/event { Approval, Event }
import ./rules/meeting { Entry, Meeting, Opening }
import ./rules/question { Kind }
import ./rules/sample { practice_book }

// While there's a practice book, the page shows and changes that one in place of the club's own.
data Saved { own: Book, practice: Book? = none }
Saved is Json

// Another tab may start or leave practice while she's being asked something. So a question notes
// which book it's about, and its answer names that one.
pub type Volume = own | practice

fn Saved.showing(self) -> Volume {
  if @practice is none { :own } else { :practice }
}

fn Saved.book(self, volume: Volume) -> edit Book fails BookChanged {
  if volume == :own { return @own }
  @practice else fail BookChanged {}
}

fn Saved.shown_book(self) -> edit Book {
  @book(@showing()) catch _ { panic("the book that's showing isn't there") }
}

const storage_key = "minute-book"

live store = storage.slot(
  storage_key,
  Saved { own: Book() },
  area: :unsent,
  shows_notice: false,
  on.outside_change: @undone.clear(),
)

pub live book = @store.value.shown_book()
pub live showing = @store.value.showing()
pub live is_practice = @showing == :practice
pub live is_unreadable = @store.is_unreadable
pub live is_unsaved = @store.has_failed

// What Undo has taken back and Redo can restore, with the next one last.
pub var undone: List<Entry> = []

// Whatever changes the record comes through here, and ends Redo, `unless` its result says that it
// changed nothing. The club's settings, Undo, Redo and reopening go straight to the store.
fn revise<R: Owned, E>(
  make_change: pure fn(edit Saved) -> R fails E,
  unless: fn(R) -> Bool = in_no_case,
) -> R fails E {
  outcome = @store.change(make_change)
  if not unless(outcome) { @undone.clear() }
  outcome
}

fn in_no_case<R>(_: R) -> Bool { false }

pub fn set_club(club: Club) { @store.change(it => it.shown_book().club = copy club) }

pub fn set_bylaws(bylaws: Bylaws) { @store.change(it => it.shown_book().bylaws = copy bylaws) }

pub fn set_rule(kind: Kind, rule: MotionRule) {
  @store.change(it => it.shown_book().bylaws.motions[kind] = rule)
}

pub fn call_to_order(present: [Text]) {
  (now, zone) = (Clock.now(), locale.zone_name() else "")
  revise(it => it.shown_book().call_to_order(now, zone, present))
}

// Fails with a Refusal if the event is out of order.
pub fn record(event: Event) {
  now = Clock.now()
  revise(it => it.shown_book().record(now, event))
}

pub fn undo() {
  if @store.change(it => it.shown_book().undo()) is some(entry) { @undone.push(entry) }
}

// Fails with a Refusal if the club's rules no longer allow the event.
pub fn redo() {
  entry = copy (@undone.last() else return)
  @store.change(it => it.shown_book().record(entry.at, entry.event, folding: entry.folding))
  @undone.pop()
}

// Fails with an Objection if the correction isn't allowed.
pub fn correct(position: Size, seen: Meeting, correction: Correction) {
  _ = revise(
    it => it.shown_book().correct(position, seen, correction),
    unless: is_changed => not is_changed,
  )
}

pub fn start_practice() {
  practice = practice_book(Clock.now(), locale.zone_name() else "")
  revise(it => it.practice = copy practice)
}

pub fn leave_practice() { revise(it => it.practice = none) }

// The next four answer a question or a form, and are told what that was about. Each fails with
// BookChanged if another tab has moved on meanwhile.

// Redo is only offered in the book that it belongs to.
pub fn reopen(volume: Volume, position: Int, asked: Meeting) {
  entry = @store.change(it => it.book(volume).reopen(position, asked))
  if volume == @showing { @undone.push(entry) }
}

// Returns how many meetings changed, or none if nothing did.
pub fn respell(volume: Volume, name: Str, typed: Str) -> Size? {
  revise(it => {
    if it.showing() != volume { fail BookChanged {} }
    it.book(volume).respell(name, typed)
  }, unless: changed => changed is none)
}

// This and `restore` are about the club's own book, even if another tab has since started practice.
pub fn discard(opening: Opening, approvals: [Approval]) {
  revise(it => it.book(:own).discard(opening, approvals))
}

pub fn restore(asked: Snapshot, backup: Book) {
  if snapshot().unreadable != asked.unreadable { fail BookChanged {} }
  revise(it => it.book(:own).restore(asked.book, backup))
}

// The text of a book that couldn't be read. The slot moves it to another key before saving over it.
pub fn unreadable_text() -> Text? {
  Storage.get(:unsent, if @is_unreadable { storage_key } else { "{storage_key}.unread" })
}

// This also reads the text of an unreadable book, once that's been mended.
pub fn read_backup(text: Str) -> Book? {
  json.try_decode<Book>(text) else json.try_decode<Saved>(text)?.own
}

// The club's own book as it stands. If another tab has saved text that can't be read here, the slot
// keeps the last book that it could read, so that text counts too.
pub data Snapshot { book: Book, unreadable: Text? }

pub fn snapshot() -> Snapshot {
  @store.read_again()
  Snapshot { book: @store.value.own, unreadable: unreadable_text() }
}
