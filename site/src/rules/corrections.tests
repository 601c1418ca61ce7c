import json
import messages
import ../testing/books { march_book, march_first }
import ./book { Book, Club }
import ./event { Event, Point }
import ./names { BadName }
import ./phrases
import ./question { Proposal }
import ./report
import ./wording { Passage }

with Intl = messages.English {}

fn correct(edit book: Book, correction: Correction) -> Bool {
  book.correct(0, copy book.meetings[0], correction)
}

fn minutes(book: Book) -> Text { report.write(book.meetings[0]).plain_text() }

// The lines that a correction gives the minutes, which they didn't have before.
fn new_lines(edit book: Book, correction: Correction) -> List<Text> {
  before = minutes(book)
  expect correct(edit book, correction)
  expect json.decode<Book>(json.encode(book)) == book
  after = minutes(book)
  after.lines().filter(line => not before.lines().has(line)).map(line => Text(line.trim()))
}

// These are at steps 12 to 15, and the motion is at position 4.
fn a_point_and_a_lapse() -> List<Event> {
  [
    :point_raised(Point { raised_by: "Ben Okafer", words: "Ben Okafer had the floor" }),
    :ruled(:well_taken),
    :moved(Proposal { kind: :main, words: "Ban  tea. " }, ""),
    :dropped(:unseconded),
  ]
}

test "a name, a note or a point is corrected where it stands, and leaves no other mark" {
  (spot, typed, line) = each(
    (Spot.club, " Garden   Club", "Garden Club: Minutes"),
    (Spot.chair, "Ana", "The meeting was called to order at 9:00 AM, with Ana in the chair."),
    (Spot.secretary, "Cy Marsh", "Cy Marsh, Secretary"),
    (Spot.mover(1), "Ana", "Moved by Ana, and seconded."),
    (Spot.mover(2), "", "Seconded by Di Patel."),
    (Spot.seconder(2), "", "Moved by Ben Okafer, and seconded."),
    (Spot.seconder(3), "Ana", "Seconded by Ana."),
    (Spot.words(0), "It was $1,240.", "It was $1,240. (9:00 AM)"),
    (Spot.raiser(12), "", "A member raised a point of order: Ben Okafer had the floor. (9:00 AM)"),
    (Spot.words(12), "No notice", "Ben Okafer raised a point of order: No notice. (9:00 AM)"),
  )
  var book = march_book(more: a_point_and_a_lapse())
  expect new_lines(edit book, :text(spot, typed)) == [line]
}

test "nothing else can be corrected, and words can't be corrected to nothing" {
  var book = march_book(more: a_point_and_a_lapse())
  for spot in [Spot.seconder(4), :wording(1), :wording(2), :wording(3), :words(13), :raiser(0)] {
    expect correct(edit book, :text(spot, "Ana")) fails Objection.not_correctable
  }

  for spot in [Spot.words(0), :words(12), :wording(0)] {
    expect correct(edit book, :text(spot, " \n")) fails Objection.blank
  }

  expect book == march_book(more: a_point_and_a_lapse())
}

test "a motion keeps the wording that it was settled in, odd spaces and all, until it's typed back" {
  var book = march_book(more: a_point_and_a_lapse())
  at_first = minutes(book)
  expect not correct(edit book, :text(:wording(4), "Ban  tea. "))
  expect new_lines(edit book, :text(:wording(4), "Ban coffee.")).size == 2
  expect minutes(book).contains("\nMotion 3: Ban coffee.\nAs recorded: Ban  tea. \nNot seconded.\n")
  expect correct(edit book, :text(:wording(4), "Ban tea."))
  expect minutes(book) == at_first and book.meetings[0].corrections == Corrections {}
}

test "a meeting that has been reopened, or isn't the one that was seen, isn't corrected" {
  var book = march_book()
  seen = copy book.meetings[0]
  fix = Correction.text(:club, "Garden Club")
  expect book.correct(1, seen, fix) fails Objection.has_changed
  _ = book.reopen(0, seen)
  expect book.correct(0, seen, fix) fails Objection.has_changed
  expect correct(edit book, fix) fails Objection.not_correctable
  book.record(march_first() + 1h, :adjourned)
  expect book.correct(0, seen, fix) fails Objection.has_changed
}

test "a defeated count stays defeated, and a voice vote has no count" {
  motion = Event.moved(Proposal { kind: :main, words: "Ban tea." }, "")
  vote = Event.voted(:counted(Tally { ayes: 3, noes: 2 }, :two_thirds))
  var book = march_book(more: [motion, :seconded(""), vote])
  expect correct(edit book, :count(4, Tally { ayes: 4, noes: 2 })) fails Objection.changes_result
  expect correct(edit book, :count(1, Tally { ayes: 4, noes: 0 })) fails Objection.not_correctable
  expect not correct(edit book, :count(4, Tally { ayes: 3, noes: 2 }))
  expect new_lines(edit book, :count(4, Tally { ayes: 5, noes: 3 }))
    == ["Defeated with 5 for and 3 against (two thirds needed)."]
}

test "a backup that was edited by hand can't overturn a vote by a correction" {
  var book = march_book()
  _ = correct(edit book, :count(0, Tally { ayes: 3, noes: 2 }))
  expect json.try_decode<Book>(json.encode(book).replace(`"ayes":3`, `"ayes":5`)) is not none
  expect json.try_decode<Book>(json.encode(book).replace(`"ayes":3`, `"ayes":2`)) is none
}

test "a member is respelled in every role and in any capitals, and can be spelled back" {
  var book = march_book(
    more: a_point_and_a_lapse() + [:attendance([], ["Ben Okafer"]), :attendance(["Ben Okafer"], [])]
  )
  _ = correct(edit book, :text(:chair, "BEN OKAFER"))
  _ = correct(edit book, :text(:secretary, "ben okafer"))
  _ = correct(edit book, :text(:seconder(3), "Ben Okafer"))
  expect new_lines(edit book, :spelling("Ben Okafer", " Ben  Okafor")) == [
    "The meeting was called to order at 9:00 AM, with Ben Okafor in the chair.",
    "Present (5): Ana Ruiz, Ben Okafor, Cy Marsh, Di Patel, Ed Lowe.",
    "Moved by Ben Okafor, seconded by Cy Marsh. As first moved: That we by a red shed.",
    "Moved by Ben Okafor, seconded by Di Patel.",
    "Seconded by Ben Okafor.",
    "Ben Okafor raised a point of order: Ben Okafer had the floor. (9:00 AM)",
    "Ben Okafor left. (9:00 AM)",
    "Ben Okafor arrived. (9:00 AM)",
    "Ben Okafor, Secretary",
  ]
  expect not correct(edit book, :spelling("Ben Okafor", "Ben Okafor"))
  expect correct(edit book, :spelling("Ben Okafer", "Ben")) fails Objection.has_changed
  expect correct(edit book, :spelling("Ben Okafor", "Ben okafor"))
  expect correct(edit book, :spelling("Ben okafor", "Ben Okafer"))
  expect book.meetings[0].corrections.texts.keys() == [:chair, :secretary, :seconder(3)]
}

test "a latecomer's name is taken, and stays off the roll under its new spelling" {
  var book = march_book(more: [:attendance(["Gus"], [])])
  _ = correct(edit book, :text(:mover(1), "Hal"))
  for name in ["GUS", "hal"] {
    expect correct(edit book, :spelling("Ana Ruiz", name)) fails Objection.name_is_taken
  }

  expect correct(edit book, :roll(["gus"], [])) fails Objection.came_or_went
  expect new_lines(edit book, :spelling("Gus", "Guy")) == ["Guy arrived. (9:00 AM)"]
  expect correct(edit book, :roll(["Guy"], [])) fails Objection.came_or_went
  expect correct(edit book, :roll(["III"], [])) fails BadName.lone_suffix
  expect correct(edit book, :roll([], ["Flo Tan"])) fails Objection.has_changed
  expect new_lines(edit book, :roll(["Gus", "gus", "ED LOWE"], ["Ana Ruiz"]))
    == ["Present (5): Ben Okafer, Cy Marsh, Di Patel, Ed Lowe, Gus."]
}

test "a latecomer is offered under a new spelling, and an open amendment takes its new names along" {
  passage = Passage { before: "Ban ", struck: "tea", after: "." }
  var book = march_book(more: [
    :attendance(["Gus"], []),
    :moved(Proposal { kind: :main, words: "Ban tea." }, ""),
    :seconded("Gus"),
    :moved(Proposal { kind: :amendment, words: "gin", passage }, "Gus"),
  ])
  for (name, typed) in [("Gus", "Guy"), ("Ed Lowe", "Ed Low")] {
    _ = correct(edit book, :spelling(name, typed))
  }

  expect book.regulars() == ["Ana Ruiz", "Ben Okafer", "Cy Marsh", "Di Patel", "Ed Low", "Guy"]
  book.call_to_order(march_first() + 24h, "UTC", [])
  expect book.meetings[1].floor.questions.map(it => phrases.credit(it))
    == ["Moved by Ben Okafer, seconded by Di Patel.", "Seconded by Guy.", "Moved by Guy."]
}
