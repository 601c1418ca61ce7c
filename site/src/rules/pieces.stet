// Splits a wording into the pieces that the secretary can tap.
import unicode
import ./punctuation { is_mark }

// A word or a punctuation mark that can be tapped, by its byte offsets in the wording.
pub data Piece { from: Int, to: Int }

// Each mark is split from the ends of a word, so that "$200" can be struck from "($200).".
pub fn pieces_in(text: Str) -> List<Piece> {
  var found = List<Piece>(), at = 0
  for word in text.split(' ') {
    (opening, rest) = split_opening(word)
    (middle, closing) = split_closing(rest)
    for part in each_mark(opening) + [middle] + each_mark(closing) {
      if not part.is_empty() { found.push(Piece { from: at, to: at + part.size }) }
      at += part.size
    }

    at += 1
  }

  found
}

// "..." counts as one.
fn each_mark(run: Str) -> List<Str> {
  var marks = List<Str>(), rest = run
  while not rest.is_empty() {
    mark = rest.first_chars(if rest.starts_with("...") { 3 } else { 1 })
    marks.push(mark)
    rest = rest[mark.size..]
  }

  marks
}

// ".5" keeps its point.
fn split_opening(word: Str) -> (Str, Str) {
  (opening, rest) = unicode.split_prefix_where(word, is_mark)
  if rest.is_empty() or not opening.ends_with(".") or opening.ends_with("..") {
    return (opening, rest)
  }

  (word[..opening.size - 1], word[opening.size - 1..])
}

// An abbreviation keeps its last period.
fn split_closing(word: Str) -> (Str, Str) {
  (middle, closing) = unicode.split_suffix_where(word, is_mark)
  end = middle.size + 1
  if closing.starts_with(".") and is_abbreviation(word[..end]) { return (word[..end], word[end..]) }
  (middle, closing)
}

// That's letters with two or more periods, as in "p.m." or "Ph.D.". Single letters count even if
// they're joined to something else, as in "7p.m." or "non-U.S.".
pub fn is_abbreviation(word: Str) -> Bool {
  if word.char_list().reversed() is ['.', last, '.', previous, ..]
      and unicode.is_letter(last)
      and unicode.is_letter(previous) {
    return true
  }

  parts = (word.strip_suffix(".") else return false).split_text(".")
  parts.size > 1
    and parts.all(part => not part.is_empty() and part.char_list().all(unicode.is_letter))
}

pub fn ends_in_abbreviation(text: Str) -> Bool { is_abbreviation(text.cut_last(' ').1 else text) }
