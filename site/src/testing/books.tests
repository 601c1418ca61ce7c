// Books to correct, approve and respell minutes in, for tests of the rules and of the page.
import time
import ../rules/book { Book, Club }
import ../rules/event { Approval, Event }
import ../rules/question { Proposal }
import ../rules/vote { Tally }
import ../rules/wording { Passage }

// This is when a page test begins.
pub fn march_first() -> Moment { time.parse("2027-03-01T09:00:00Z") else panic("not a time") }

// The shed is at position 0, its amendment at 1, the plant sale at 2 and its postponement at 3. The
// note is at step 0. Any more events come just before the adjournment, from step 12.
pub fn march_book(more: [Event] = []) -> Book {
  var book = Book { ..Book(), club: Club { secretary: "Di Patel" } }
  book.bylaws.quorum = 3
  roll: List<Text> = ["Ana Ruiz", "Ben Okafer", "Cy Marsh", "Di Patel", "Ed Lowe"]
  book.call_to_order(march_first(), "UTC", roll)
  passage = Passage { before: "That we by a ", struck: "red", after: " shed." }
  events: List<Event> = [
    :noted("Ben Okafer reported a balance of $1,420."),
    :moved(Proposal { kind: :main, words: passage.whole() }, "Ben Okafer"),
    :seconded("Cy Marsh"),
    :moved(Proposal { kind: :amendment, words: "green", passage }, ""),
    :seconded(""),
    :voted(:voice(true)),
    :voted(:counted(Tally { ayes: 4, noes: 1 }, :majority)),
    :moved(Proposal { kind: :main, words: "That the plant sale be held on May 8." }, "Ben Okafer"),
    :seconded("Di Patel"),
    :moved(Proposal { kind: :postpone, words: "the next meeting" }, ""),
    :seconded(""),
    :voted(:voice(true)),
  ]
  for event in events + more + [:attendance([], ["Ed Lowe"]), :adjourned] {
    book.record(march_first(), event)
  }

  book
}

fn hold(edit book: Book, weeks: Int, roll: Str, events: [Event]) {
  at = march_first() + 24h * 7 * weeks
  book.call_to_order(at, "UTC", roll.split_text(", ").list().map(name => Text(name)))
  for event in events + [:adjourned] { book.record(at, event) }
}

// Meetings on March 1, April 5 and May 3. Ben is misspelled in the first two, and Ed is only at the
// last, which approves the minutes at the given positions.
pub fn spring_book(approving: [Size] = []) -> Book {
  var book = Book { ..Book(), club: Club { secretary: "Di Patel" } }
  book.bylaws.quorum = 3
  hold(edit book, 0, "Ana Ruiz, Ben Okafer, Cy Marsh, Di Patel", [
    :noted("Ben Okafer reported."),
    :moved(Proposal { kind: :main, words: "That Ben Okafer buy a shed." }, "Ben Okafer"),
    :seconded("Cy Marsh"),
    :moved(Proposal { kind: :postpone, words: "the next meeting" }, ""),
    :seconded(""),
    :voted(:voice(true)),
  ])
  hold(edit book, 5, "Ana Ruiz, Cy Marsh, Di Patel", [
    :attendance(["ben okafer"], []),
    :taken_up(0),
    :voted(:counted(Tally { ayes: 3, noes: 1 }, :majority)),
  ])
  approvals = approving.map(position => Event.approved(Approval {
    position,
    held_at: book.meetings[position].opening.at,
    zone: "UTC",
    is_corrected: false,
  }))

  hold(
    edit book,
    9,
    "Ana Ruiz, Cy Marsh, Di Patel, Ed Lowe",
    approvals + [
      :moved(Proposal { kind: :main, words: "That we sing." }, "Ed Lowe"),
      :seconded("Ana Ruiz"),
      :moved(Proposal { kind: :lay_on_table }, ""),
      :seconded(""),
      :voted(:voice(true)),
    ],
  )
  book
}
