// The secretary's desk holds the minute book, which is saved in the browser at every change.
import json { Json }
import locale
import storage
import ./rules/book { Book, Club }
import ./rules/event { Event }
import ./rules/sample { practice_book }

// While there's a practice book, the page shows and changes that one in place of the club's own.
data Saved { own: Book, practice: Book? = none }
Saved is Json

live store = storage.slot("minute-book", Saved { own: Book() }, area: :unsent)

pub live book = @store.value.practice else @store.value.own
pub live is_practice = @store.value.practice is not none

fn change<R: Owned, E>(make_change: pure fn(edit Book) -> R fails E) -> R fails E {
  @store.change(saved => {
    if edit saved.practice is some(practice) { return make_change(edit practice) }
    make_change(edit saved.own)
  })
}

pub fn set_club(club: Club) { change(it => it.club = copy club) }

pub fn call_to_order(present: [Text]) {
  (now, zone) = (Clock.now(), locale.zone_name() else "")
  change(it => it.call_to_order(now, zone, present))
}

// Fails with a Refusal if the event is out of order.
pub fn record(event: Event) {
  now = Clock.now()
  change(it => it.record(now, event))
}

pub fn start_practice() {
  practice = practice_book(Clock.now(), locale.zone_name() else "")
  @store.change(saved => saved.practice = copy practice)
}

pub fn leave_practice() { @store.change(saved => saved.practice = none) }
