import messages
import ../testing/books { march_book, march_first }
import ./book { Book }
import ./event { Event, Point }
import ./sample { practice_book }

with Intl = messages.English {}

const evening = Moment.epoch() + 20h

test "the minutes of a whole meeting" {
  var book = practice_book(evening, "UTC")
  for event in [
    Event.voted(:consent),
    :point_raised(Point { raised_by: "Dev", words: "Hugo has spoken twice" }),
    :ruled(:well_taken),
    :voted(:voice(false)),
    :attendance([], ["Hugo"]),
  ] {
    book.record(evening, event)
  }

  book.record(evening + 5m, :adjourned)
  expect write(book.meetings[0]).plain_text() == """
    Larkspur Garden Club: Minutes
    Thursday, January 1, 1970

    The meeting was called to order at 7:30 PM, with Edith in the chair.

    Present (9): Ada, Bruno, Carmen, Dev, Edith, Farid, Grace, Hugo, Imani.

    The treasurer reported a balance of $1,840. (7:32 PM)

    Motion 1: That the plant sale be held on the first Saturday in May.
    Moved by Grace, seconded by Dev.
    Carried with 7 for and 1 against.

    Motion 2: That the club keep two hives of bees.
    Moved by Hugo, seconded by Ada.
    Unfinished. Postponed until the next meeting.

        Motion 2.1: To postpone the motion until the next meeting.
        Moved by Farid, seconded by Carmen.
        Carried by voice vote.

    Motion 3, as amended: That the club spend up to $650 on a tool shed for the north plots.
    Moved by Ada, seconded by Bruno. As first moved: That the club spend up to $400 on a tool shed for the north plots.
    Defeated by voice vote.

        Amendment 3.1: To strike “$400” and insert “$650”.
        Moved by Carmen, seconded by Farid.
        Carried without objection.

        Dev raised a point of order: Hugo has spoken twice. (8:00 PM)

        The chair ruled the point well taken. (8:00 PM)

    Hugo left. (8:00 PM)

    The meeting adjourned at 8:05 PM.

    Business carried over:

    - That the club keep two hives of bees.
      Postponed until the next meeting.

    Imani, Secretary

    """
}

test "a meeting with no names and no business has a short draft" {
  var book = Book()
  book.call_to_order(evening, "UTC", [])
  expect write(book.meetings[0]).plain_text().split_text("\n\n") == [
    "Draft minutes\nThursday, January 1, 1970",
    "The meeting was called to order at 8:00 PM.",
    "The meeting has not yet adjourned.",
    "Business carried over: none.\n",
  ]
}

test "a meeting that's adjourned the next day doesn't end before it began" {
  var book = Book()
  book.call_to_order(evening, "UTC", [])
  book.record(evening + 23h, :adjourned)
  expect write(book.meetings[0]).closing == "The meeting adjourned at 7:00 PM on January 2, 1970."
}

test "each time in the minutes, read with their date, is when the thing happened" (later: u16) {
  at = evening + 1m * later
  var book = Book()
  book.call_to_order(evening, "UTC", [])
  for event in [Event.recessed, :resumed, :noted("Tea."), :adjourned] { book.record(at, event) }
  time = locale.moment_time(at, zone: "UTC")
  day = if later < 4 * 60 { "" } else { " on {locale.moment_date(at, :long, "UTC")}" }
  expect write(book.meetings[0]).plain_text().split_text("\n\n")[2..6] == [
    "The chair declared a recess. ({time}{day})",
    "The meeting resumed. ({time}{day})",
    "Tea. ({time}{day})",
    "The meeting adjourned at {time}{day}.",
  ]
}

test "an approval is a timed remark in one meeting's minutes, and comes last in the other's" {
  var book = march_book()
  april = march_first() + 24h * 35
  book.call_to_order(april, "UTC", ["Ana", "Cy", "Di"])
  book.record(
    april + 25h,
    :approved(book.approval_to_record(0) else panic("March awaits approval")),
  )
  expect write(book.meetings[1]).plain_text().split_text("\n\n")[3]
    == "The minutes of March 1, 2027 were approved as read. (10:00 AM on April 6, 2027)"
  expect write(book.meetings[0], stamp: book.stamp_on(0)).plain_text()
    == write(book.meetings[0])
      .plain_text()
      .replace("Di Patel, Secretary", "Approved as read on April 5, 2027.\n\nDi Patel, Secretary")
}
