// What an earlier version of the page adopted or moved has to stay as it was. A meeting is replayed
// from its events, so each change to punctuation has left a flag in what's saved. Old data lacks
// the flag, and gets the old way. These are all three, oldest first.
//
// 1. `Folding` is on each entry of a meeting, and is saved as `MeetingLog.one_period_from`. An old
//    vote folds its words in verbatim, even where that doubles a period or leaves none.
// 2. `Passage.knows_quotes` is on each amendment. An old one takes a straight quote for a letter,
//    whenever it's voted on, and so puts a space beside it.
// 3. `Filling.counts_each_mark` is on each half-typed form. An old one counted a run of marks as
//    one piece, and a straight quote as none, so its taps may now fall on other pieces.
import ./pieces { pieces_in }
import ./taps { Selection }

pub type Folding = one_period | verbatim

// Taps that were counted the old way only stand if they come before the wording's first mark.
pub fn surviving_taps(picked: Selection, wording: Str) -> Selection? {
  pieces = pieces_in(wording)
  for at in 1..min(picked.last + 1, pieces.size) {
    if pieces[at - 1].to == pieces[at].from { return none }
  }

  picked
}
