// Which pieces of a wording the secretary has tapped, and where she wants the new words.
import ./pieces { pieces_in }

// A run of pieces, which includes both of its ends.
pub data Selection { first: Size, last: Size } where first <= last

pub fn Selection.has(self, index: Int) -> Bool { @first <= index <= @last }

// One tap picks a word, and a second stretches the pick or lets it go. A third starts again.
pub fn after_tap(selection: Selection?, index: Size) -> Selection? {
  if selection is some(picked) and picked.first == picked.last {
    if picked.first == index { return none }
    return Selection { first: min(picked.first, index), last: max(picked.first, index) }
  }

  Selection { first: index, last: index }
}

// Where the new words go, relative to the selected ones.
pub table Placement | label: Str {
  instead           | "Replace"
  before            | "Insert before"
  after             | "Insert after"
}

// The byte offsets at which the picked pieces start and end, or none if there are none.
pub fn span(text: Str, selection: Selection?) -> (Int, Int)? {
  picked = try selection
  all = pieces_in(text)
  ((try all.get(picked.first)).from, (try all.get(picked.last)).to)
}
