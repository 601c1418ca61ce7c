import ./bylaws { Preset }
import ./question { Proposal }

const now = Moment.epoch()

fn book_with_motion() -> Book {
  var book = Book()
  book.call_to_order(now, "", [])
  book.record(now, :moved(Proposal { kind: :main, words: "Buy a shed." }, "Ana"))
  book
}

test "an event is held to the rules of the moment, and new rules don't rewrite it" {
  var book = book_with_motion()
  expect book.record(now, :voted(:consent)) fails Refusal.awaits_second
  book.bylaws.motions = Preset.small_board.motions()
  book.record(now, :voted(:consent))
  book.bylaws = Bylaws.standard()
  expect json.decode<Book>(json.encode(book)) == book
}

test "one meeting is open at a time, and it starts with what the last one left" {
  var book = book_with_motion()
  book.call_to_order(now, "", [])
  expect book.meetings.size == 1
  book.record(now, :adjourned)
  expect book.record(now, :noted("Late.")) fails Refusal.no_meeting
  book.call_to_order(now, "", [])
  expect book.meetings[1].floor.questions.map(question => question.wording) == ["Buy a shed."]
  expect book.undo() is none
}
