// Turns the words that the secretary taps and types into an amendment.
import json { Json }
import unicode
import ./wording {
  Passage, clings_to_the_left, is_closing_mark, is_opening_mark, needs_space, tidy,
}

// An amendment as it's moved: where it applies, and the words that go there.
pub data Change { passage: Passage, words: Text }
Change is Json

pub fn Change.outcome(self) -> Text { @passage.replaced_by(@words) }

// A word or a run of punctuation that can be tapped, by its byte offsets in the wording.
pub data Token { from: Int, to: Int }

// Punctuation is split from the ends of a word, so that "$200" can be struck from "$200.".
pub fn tokens(text: Str) -> List<Token> {
  var found = List<Token>(), at = 0
  for word in text.split(' ') {
    (opening, rest) = unicode.split_prefix_where(word, is_opening_mark)
    (middle, closing) = unicode.split_suffix_where(rest, is_closing_mark)
    for part in [opening, middle, closing] {
      if not part.is_empty() { found.push(Token { from: at, to: at + part.size }) }
      at += part.size
    }

    at += 1
  }

  found
}

// A run of tokens, which includes both of its ends.
pub data Selection { first: Size, last: Size } where first <= last

pub fn Selection.has(self, index: Int) -> Bool { @first <= index <= @last }

// One tap picks a word, and a second stretches the pick or lets it go. A third starts again.
pub fn after_tap(selection: Selection?, index: Size) -> Selection? {
  if selection is some(picked) and picked.first == picked.last {
    if picked.first == index { return none }
    return Selection { first: min(picked.first, index), last: max(picked.first, index) }
  }

  Selection { first: index, last: index }
}

// Where the new words go, relative to the selected ones.
pub table Placement | label: Str {
  instead           | "Replace"
  before            | "Insert before"
  after             | "Insert after"
}

// With nothing selected, the words are added at the end.
pub fn draft(text: Str, selection: Selection?, placement: Placement, typed: Str) -> Change {
  words = tidy(typed)
  (from, to) = span(text, selection) else return addition(text, words)
  passage = match placement {
    :instead if words.is_empty() => removal(text, from, to)
    :instead if clings_to_the_left(words) => cut(text, skip_space_before(text, from), to)
    :instead => cut(text, from, to)
    :before => cut(text, skip_space_before(text, from), skip_space_before(text, from))
    :after => cut(text, to, to)
  }

  Change { passage, words }
}

fn span(text: Str, selection: Selection?) -> (Int, Int)? {
  picked = try selection
  all = tokens(text)
  ((try all.get(picked.first)).from, (try all.get(picked.last)).to)
}

// A whole new sentence follows the final period, and anything else goes inside it, unless the
// period belongs to an abbreviation such as "p.m.".
fn addition(text: Str, words: Str) -> Change {
  starts_upper = words.first_chars(1).char_list().any(unicode.is_upper)
  last_word = text.cut_last(' ').1 else text
  has_final_period = last_word.ends_with(".") and not is_abbreviation(last_word)
  if not has_final_period or (starts_upper and words.ends_with(".")) {
    return Change { passage: cut(text, text.size, text.size), words }
  }

  Change { passage: cut(text, text.size - 1, text.size - 1), words: words.trim_suffix(".").trim() }
}

fn is_abbreviation(word: Str) -> Bool {
  word.count(".") > 1 and word.char_list().all(it => it == '.' or unicode.is_letter(it))
}

// Struck words take a space with them, unless their neighbors need it.
fn removal(text: Str, from: Int, to: Int) -> Passage {
  start = skip_space_before(text, from)
  end = text.size - text[to..].trim_start().size
  if not needs_space(text[..start], text[end..]) { return cut(text, start, end) }
  if end > to { cut(text, start, to) } else { cut(text, from, to) }
}

fn skip_space_before(text: Str, at: Int) -> Int { text[..at].trim_end().size }

fn cut(text: Str, from: Int, to: Int) -> Passage {
  Passage { before: text[..from], struck: text[from..to], after: text[to..] }
}
