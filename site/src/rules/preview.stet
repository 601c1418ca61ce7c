// What's shown before a vote on an amendment, and why that's the wording which the vote adopts.
import ./book { Book }
import ./floor { Floor }
import ./vote { Vote }
import ./wording { Passage }

// A wording with an amendment marked in it, in the order that it's read.
pub data Marked { before: Text, struck: Text, inserted: Text, after: Text }

pub fn Marked.as_adopted(self) -> Text { @before + @inserted + @after }

pub fn mark_up(passage: Passage, words: Str) -> Marked {
  claim result.before + result.inserted + result.after == passage.replaced_by(words)
  claim result.before == passage.before and result.struck == passage.struck
  claim result.inserted.is_empty() == words.is_empty()

  Marked {
    before: passage.before,
    struck: passage.struck,
    inserted: passage.padded(words),
    after: passage.rest_after(words),
  }
}

// How the question at a position would be changed.
pub data Preview { amended: Size, marked: Marked }

// If the top question is an amendment, this is what it would do.
pub fn if_carried(floor: Floor) -> Preview? {
  claim (result is not none) == (floor.current()?.moved.kind == :amendment)

  amendment = try floor.current()
  Preview {
    amended: amendment.parent,
    marked: mark_up(try amendment.moved.passage, amendment.wording),
  }
}

// An amendment to an amendment is also followed through to the motion.
pub fn if_both_carry(floor: Floor) -> Preview? {
  claim (result is not none)
    == (floor.current() is some(top)
      and top.moved.kind == :amendment
      and floor.questions[top.parent].moved.kind == :amendment)

  first = try if_carried(floor)
  outer = floor.questions[first.amended]
  Preview {
    amended: outer.parent,
    marked: mark_up(try outer.moved.passage, first.marked.as_adopted()),
  }
}

// The page doesn't run the rest. It takes the votes as the page does, for a proof about any book.

pub fn one_vote_adopts_its_preview(take book: Book, at: Moment, vote: Vote) -> Bool {
  require vote.is_carried()
  claim if succeeds { result }

  shown = if_carried((book.open_meeting() else return true).floor) else return true
  book.record(at, :voted(vote))
  has_adopted(book, shown)
}

pub fn two_votes_adopt_their_preview(
  take book: Book,
  at: Moment,
  first: Vote,
  later: Moment,
  second: Vote,
) -> Bool {
  require first.is_carried() and second.is_carried()
  claim if succeeds { result }

  shown = if_both_carry((book.open_meeting() else return true).floor) else return true
  spec before = book.meetings[book.meetings.size - 1].floor
  book.record(at, :voted(first))
  prove before.current() is some(top)
    and book.meetings[book.meetings.size - 1].floor.top() == top.parent
  book.record(later, :voted(second))
  has_adopted(book, shown)
}

fn has_adopted(book: Book, shown: Preview) -> Bool {
  book.meetings.last()?.floor.questions.get(shown.amended)?.wording == shown.marked.as_adopted()
}
