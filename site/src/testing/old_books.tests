// Backups that earlier versions of the page saved. Don't save them afresh.

// This has every kind of event, motion and vote.
pub const every_event: Str = embed "old_books/every_event.json"

// From a version that kept both periods where two met. Its second meeting is in the middle of an
// amendment, and has another that was brought forward.
pub const stray_periods: Str = embed "old_books/stray_periods.json"

// Its motions, as Archive lists them.
pub const stray_wordings: List<Text> = [
  "That we buy a barn..",
  "That we close at noon.",
  "That we meet at 7 a.m.. on Fridays.",
]

// From a version that took "Jr." for a member, and let motions be dropped without a quorum. Its
// quorum is 3, and both of its meetings are adjourned.
pub const false_quorums: Str = embed "old_books/false_quorums.json"

// From before minutes could be corrected or approved. Its meetings were on March 1 to 5.
pub const five_meetings: Str = embed "old_books/five_meetings.json"

// This is what that version gave to copy.
pub const five_sets_of_minutes: Str = embed "old_books/five_meetings.txt"

// From a version that tapped ")." as one piece, and put a space before a lone straight quote. It
// has adopted one such quote, and another has been moved.
pub const joined_marks: Str = embed "old_books/joined_marks.json"
