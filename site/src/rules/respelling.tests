import messages
import ./helpers { march_first, spring_book }
import ./report

with Intl = messages.English {}

fn minutes(book: Book, position: Size) -> Text {
  report.write(book.meetings[position], approved: book.approval_of(position)).plain_text()
}

fn correct_spelling(edit book: Book, position: Size, name: Str, typed: Str) {
  expect book.correct(position, copy book.meetings[position], :spelling(name, typed))
}

test "respelling is Spelling of a name in each meeting that has the member, and in no other" {
  var book = spring_book(), by_hand = spring_book()
  expect book.respell("BEN OKAFER", " Ben  Okafor") == 2
  for position in 0..2 {
    correct_spelling(edit by_hand, position, "Ben Okafer", "Ben Okafor")
  }

  expect book == by_hand and book.corrected == [0, 1]
}

test "a meeting that already has the member in those capitals isn't corrected" {
  var book = spring_book()
  expect book.respell("Ben Okafer", "Ben Okafer") == 1 and book.corrected == [1]
  expect book.respell("Ben Okafer", "Ben Okafer") is none and book.corrected == [1]
}

test "the next officers follow, even if no meeting names them" {
  var book = spring_book()
  book.club = Club { name: "Flo Tan", chair: " flo  tan", secretary: "Di Patel " }
  expect book.members() == ["Ana Ruiz", "Ben Okafer", "Cy Marsh", "Di Patel", "Ed Lowe", "flo tan"]
  expect book.respell("Di Patel", "Di Patel") is none
  expect book.respell("flo tan", "Flo Tam") == 0 and book.respell("Di Patel", "Di Patil") == 3
  expect book.club == Club { name: "Flo Tan", chair: "Flo Tam", secretary: "Di Patil" }
}

test "a join that only a later meeting rules out leaves the earlier ones alone" {
  var book = spring_book()
  expect book.respell("Di Patel", "ed lowe") fails BothNamed {
    at: march_first() + 24h * 63,
    zone: "UTC",
  }

  expect book == spring_book()
}

test "approved minutes are passed over, though they still keep two members apart" {
  var book = spring_book(approving: [0])
  march = minutes(book, 0)
  expect book.respell("Ben Okafer", "Cy Marsh") fails BothNamed { at: march_first(), zone: "UTC" }
  expect book.respell("Ben Okafer", "Ben Okafor") == 1 and book.corrected == [1]
  expect minutes(book, 0) == march and minutes(book, 1).contains("Ben Okafor arrived.")
}

test "a meeting that's reopened approves just the respelled minutes as corrected" {
  var book = spring_book()
  correct_spelling(edit book, 0, "Ben Okafer", "Ben Okafor")
  book.call_to_order(march_first() + 24h * 98, "UTC", [])
  expect book.respell("Ben Okafer", "Ben Okafor") fails Objection.meeting_is_open
  book.record(march_first() + 24h * 98, :adjourned)
  expect book.respell("Ben Okafer", "Ben Okafor") == 1
  _ = book.reopen(3, copy book.meetings[3])
  expect [0, 1, 2].map(at => book.approval_for(at)?.is_corrected) == [false, true, false]
}
