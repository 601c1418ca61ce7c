import messages
import ../testing/books { march_first, spring_book }
import ./report

with Intl = messages.English {}

fn minutes(book: Book, position: Size) -> Text {
  report.write(book.meetings[position], stamp: book.stamp_on(position)).plain_text()
}

fn correct_spelling(edit book: Book, position: Size, name: Str, typed: Str) {
  expect book.correct(position, copy book.meetings[position], :spelling(name, typed))
}

test "respelling is Spelling of a name in each meeting that has the member, and in no other" {
  var book = spring_book(), by_hand = spring_book()
  expect book.respell("BEN OKAFER", " Ben  Okafor") == 2
  for position in 0..2 {
    correct_spelling(edit by_hand, position, "Ben Okafer", "Ben Okafor")
  }

  expect book == by_hand and book.corrected == [0, 1]
}

test "a meeting that already has the member in those capitals isn't corrected" {
  var book = spring_book()
  expect book.respell("Ben Okafer", "Ben Okafer") == 1 and book.corrected == [1]
  expect book.respell("Ben Okafer", "Ben Okafer") is none and book.corrected == [1]
}

test "the next officers follow, even if no meeting names them" {
  var book = spring_book()
  book.club = Club { name: "Flo Tan", chair: " flo  tan", secretary: "Di Patel " }
  expect book.members() == ["Ana Ruiz", "Ben Okafer", "Cy Marsh", "Di Patel", "Ed Lowe", "flo tan"]
  expect book.respell("Di Patel", "Di Patel") is none
  expect book.respell("flo tan", "Flo Tam") == 0 and book.respell("Di Patel", "Di Patil") == 3
  expect book.club == Club { name: "Flo Tan", chair: "Flo Tam", secretary: "Di Patil" }
}

test "a join that only a later meeting rules out leaves the earlier ones alone" {
  var book = spring_book()
  expect book.respell("Di Patel", "ed lowe") fails RespellingRefusal.both_named(Day {
    at: march_first() + 24h * 63,
    zone: "UTC",
  })

  expect book == spring_book()
}

test "approved minutes are passed over, though they still keep two members apart" {
  var book = spring_book(approving: [0])
  march = minutes(book, 0)
  expect book.respell("Ben Okafer", "Cy Marsh") fails RespellingRefusal.both_named(Day {
    at: march_first(),
    zone: "UTC",
  })

  expect book.respell("Ben Okafer", "Ben Okafor") == 1 and book.corrected == [1]
  expect minutes(book, 0) == march and minutes(book, 1).contains("Ben Okafor arrived.")
}

test "a meeting that's reopened approves just the respelled minutes as corrected" {
  var book = spring_book()
  correct_spelling(edit book, 0, "Ben Okafer", "Ben Okafor")
  book.call_to_order(march_first() + 24h * 98, "UTC", [])
  expect book.respell("Ben Okafer", "Ben Okafor") fails RespellingRefusal.meeting_is_open
  book.record(march_first() + 24h * 98, :adjourned)
  expect book.respell("Ben Okafer", "Ben Okafor") == 1
  _ = book.reopen(3, copy book.meetings[3])
  expect [0, 1, 2].map(at => book.approval_to_record(at)?.is_corrected) == [false, true, false]
}

fn spellings_of_ben(names: [Text]) -> List<Text> {
  names.filter(name => name.lower_ascii().starts_with("ben"))
}

test "the roll follows each respelling of a member whom only approved minutes name" {
  var book = spring_book(approving: [0, 1])
  expect book.respell("Ana Ruiz", "Ana Ruiz") is none
  for (name, typed) in [("Ben Okafer", "Ben Okafur"), ("Ben Okafur", "Ben Okafor")] {
    expect book.respell(name, typed) == 0 and book.respell(name, typed) is none
    expect spellings_of_ben(book.regulars()) == [typed]
    expect spellings_of_ben(book.members()) == [typed]
  }

  expect book.respell("Ben Okafor", "Ben Okafer") == 0
  expect spellings_of_ben(book.regulars()) == ["Ben Okafer"]
  expect book.meetings == spring_book(approving: [0, 1]).meetings and book.corrected.is_empty()
}

test "approved minutes keep two members apart under the old spelling and the new" {
  var book = spring_book(approving: [0, 1])
  _ = book.respell("Ben Okafer", "Ben Okafor")
  (name, typed) =
    each(("Ben Okafor", "Cy Marsh"), ("Cy Marsh", "Ben Okafor"), ("Cy Marsh", "Ben Okafer"))
  expect book.respell(name, typed) fails RespellingRefusal.both_named(Day {
    at: march_first(),
    zone: "UTC",
  })
}

fn discard_latest(edit book: Book) {
  latest = copy (book.meetings.last() else panic("there's no meeting"))
  expect book.discard(latest.opening, latest.approvals()) succeeds
}

test "minutes whose approval is taken back can be respelled, and the roll never goes back" {
  var book = spring_book(approving: [0])
  _ = book.respell("Ben Okafer", "Ben Okafor")
  discard_latest(edit book)
  expect spellings_of_ben(book.regulars()) == ["Ben Okafor"]
  expect spellings_of_ben(book.members()) == ["Ben Okafer", "Ben Okafor"]
  expect book.respell("Ben Okafer", "Ben Okafor") == 1 and book.roll_spellings.is_empty()
}

test "a meeting doesn't inherit the spellings of one that was discarded" {
  var book = spring_book(approving: [0])
  _ = book.respell("Ben Okafer", "Ben Okafor")
  for _ in 0..3 { discard_latest(edit book) }
  book.call_to_order(march_first(), "UTC", ["Ben Okafer"])
  expect book.regulars() == ["Ben Okafer"]
}
