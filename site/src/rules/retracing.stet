// The reverse of drafting, so that an amendment that's undone can be opened again and mended.
import ./drafting { Change }
import ./pieces { pieces_in }
import ./taps { Placement, Selection }

// The taps that give this amendment.
pub fn taps_for(change: Change) -> (Selection?, Placement) {
  text = change.passage.whole()
  from = change.passage.before.size
  to = from + change.passage.struck.size
  all = pieces_in(text)
  if all.find_where(piece => piece.from >= from) is some(first)
      and all.find_last_where(piece => piece.to <= to) is some(last)
      and first <= last {
    return (Selection { first, last }, :instead)
  }

  if change.is_addition() { return (none, :instead) }
  previous = all.find_last_where(piece => piece.to <= from)
    else return (Selection { first: 0, last: 0 }, :before)
  if change.passage.before.ends_with(" ") {
    return (Selection { first: previous + 1, last: previous + 1 }, :before)
  }

  (Selection { first: previous, last: previous }, :after)
}
