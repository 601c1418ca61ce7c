// A book is saved as its events, so a change to how any event is recorded would rewrite minutes
// that have been signed. If this test fails, keep the old behavior for old events, and list it in
// earlier_versions.stet.
import json
import messages
import ../testing/old_books { every_event }
import ./book { Book }
import ./meeting { Meeting }
import ./report

with Intl = messages.English {}

fn decisions(meeting: Meeting) -> List<Text> {
  report.write(meeting).paragraphs.filter_map(paragraph => {
    :motion(account) = paragraph.content else return none
    some("{account.wording} {account.result}")
  })
}

test "a book that was saved earlier replays to the same decisions" {
  [first, second] = json.decode<Book>(every_event).meetings else panic("there were two meetings")
  expect decisions(first) == [
    "That we meet in the (very small) hall, or the “café”, at 7 p.m. sharp. Carried with 5 for and 0 against (a unanimous vote needed).",
    "To strike “noon” and insert “7 p.m.”. Carried without objection.",
    "To substitute “7 p.m.” for “dusk”. Carried by voice vote.",
    "To insert “sharp” at the end. Carried with 3 for and 1 against, 1 abstaining (three quarters needed).",
    "To insert “very” after “the (”. Carried by voice vote.",
    "To insert “, or the “café”,” after “small) hall”. Carried by voice vote.",
    "To strike “sharp.”. Defeated with 2 for and 2 against.",
    "To close debate, and vote at once. Carried with 2 for and 1 against (two thirds needed).",
    "That we ban coffee. Not seconded.",
    "That we buy a red kettle. Unfinished. Postponed until June.",
    "To strike “red” and insert “pale blue”. Unfinished. Postponed until June.",
    "To strike “pale”. Unfinished. Postponed until June.",
    "To postpone the motion until June. Carried by voice vote.",
    "To substitute “June” for “May”. Carried by voice vote.",
    "That we sell mugs. Unfinished. Laid on the table.",
    "To lay the motion on the table. Carried by voice vote.",
  ]
  expect decisions(second) == [
    "That we buy a blue kettle. Unfinished. Referred to the board.",
    "To strike “red” and insert “blue”. Carried by voice vote.",
    "To strike “pale”. Carried by voice vote.",
    "To strike “kettle” and insert “yacht”. Ruled out of order.",
    "To refer the motion to the board. Carried by voice vote.",
    "That we sell mugs. Withdrawn.",
    "To recess for ten minutes. Defeated by voice vote.",
    "To adjourn. Carried by voice vote.",
  ]
  expect first.present == ["Ana", "Ben", "Cy", "Zoë", "Eve"]
  expect first.is_adjourned() and second.is_adjourned()
}
