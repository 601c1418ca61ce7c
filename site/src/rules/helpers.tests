// A book to correct and approve minutes in.
import time
import ./book { Book, Club }
import ./event { Event }
import ./question { Proposal }
import ./vote { Tally }
import ./wording { Passage }

// This is when a page test begins.
pub fn march_first() -> Moment { time.parse("2027-03-01T09:00:00Z") else panic("not a time") }

// The shed is at position 0, its amendment at 1, the plant sale at 2 and its postponement at 3. The
// note is at step 0. Any more events come just before the adjournment, from step 12.
pub fn march_book(more: [Event] = []) -> Book {
  var book = Book { ..Book(), club: Club { secretary: "Di Patel" } }
  book.bylaws.quorum = 3
  roll: List<Text> = ["Ana Ruiz", "Ben Okafer", "Cy Marsh", "Di Patel", "Ed Lowe"]
  book.call_to_order(march_first(), "UTC", roll)
  passage = Passage { before: "That we by a ", struck: "red", after: " shed." }
  events: List<Event> = [
    :noted("Ben Okafer reported a balance of $1,420."),
    :moved(Proposal { kind: :main, words: passage.whole() }, "Ben Okafer"),
    :seconded("Cy Marsh"),
    :moved(Proposal { kind: :amendment, words: "green", passage }, ""),
    :seconded(""),
    :voted(:voice(true)),
    :voted(:counted(Tally { ayes: 4, noes: 1 }, :majority)),
    :moved(Proposal { kind: :main, words: "That the plant sale be held on May 8." }, "Ben Okafer"),
    :seconded("Di Patel"),
    :moved(Proposal { kind: :postpone, words: "the next meeting" }, ""),
    :seconded(""),
    :voted(:voice(true)),
  ]
  for event in events + more + [:attendance([], ["Ed Lowe"]), :adjourned] {
    book.record(march_first(), event)
  }

  book
}
