// Turns the words that the secretary taps and types into an amendment.
import json { Json }
import unicode
import ./punctuation {
  end_of, has_final_mark, is_mark, needs_space, start_of, start_of_new, starts_with_a_period,
}
import ./question { Kind }
import ./wording { Passage, tidy }

// An amendment as it's moved: where it applies, and the words that go there.
pub data Change { passage: Passage, words: Text }
Change is Json

pub fn Change.outcome(self) -> Text { @passage.replaced_by(@words) }

// A word or a punctuation mark that can be tapped, by its byte offsets in the wording.
pub data Token { from: Int, to: Int }

// Each mark is split from the ends of a word, so that "$200" can be struck from "($200).".
pub fn tokens(text: Str) -> List<Token> {
  var found = List<Token>(), at = 0
  for word in text.split(' ') {
    (opening, rest) = split_opening(word)
    (middle, closing) = split_closing(rest)
    for part in each_mark(opening) + [middle] + each_mark(closing) {
      if not part.is_empty() { found.push(Token { from: at, to: at + part.size }) }
      at += part.size
    }

    at += 1
  }

  found
}

// "..." counts as one.
fn each_mark(run: Str) -> List<Str> {
  var marks = List<Str>(), rest = run
  while not rest.is_empty() {
    mark = rest.first_chars(if rest.starts_with("...") { 3 } else { 1 })
    marks.push(mark)
    rest = rest[mark.size..]
  }

  marks
}

// ".5" keeps its point.
fn split_opening(word: Str) -> (Str, Str) {
  (opening, rest) = unicode.split_prefix_where(word, is_mark)
  if rest.is_empty() or not opening.ends_with(".") or opening.ends_with("..") {
    return (opening, rest)
  }

  (word[..opening.size - 1], word[opening.size - 1..])
}

// An abbreviation keeps its last period.
fn split_closing(word: Str) -> (Str, Str) {
  (middle, closing) = unicode.split_suffix_where(word, is_mark)
  end = middle.size + 1
  if closing.starts_with(".") and is_abbreviation(word[..end]) { return (word[..end], word[end..]) }
  (middle, closing)
}

// That's letters with two or more periods, as in "p.m." or "Ph.D.". Single letters count even if
// they're joined to something else, as in "7p.m." or "non-U.S.".
fn is_abbreviation(word: Str) -> Bool {
  if word.char_list().reversed() is ['.', last, '.', previous, ..]
      and unicode.is_letter(last)
      and unicode.is_letter(previous) {
    return true
  }

  parts = (word.strip_suffix(".") else return false).split_text(".")
  parts.size > 1
    and parts.all(part => not part.is_empty() and part.char_list().all(unicode.is_letter))
}

fn ends_in_abbreviation(text: Str) -> Bool { is_abbreviation(text.cut_last(' ').1 else text) }

// A run of tokens, which includes both of its ends.
pub data Selection { first: Size, last: Size } where first <= last

pub fn Selection.has(self, index: Int) -> Bool { @first <= index <= @last }

// One tap picks a word, and a second stretches the pick or lets it go. A third starts again.
pub fn after_tap(selection: Selection?, index: Size) -> Selection? {
  if selection is some(picked) and picked.first == picked.last {
    if picked.first == index { return none }
    return Selection { first: min(picked.first, index), last: max(picked.first, index) }
  }

  Selection { first: index, last: index }
}

// Where the new words go, relative to the selected ones.
pub table Placement | label: Str {
  instead           | "Replace"
  before            | "Insert before"
  after             | "Insert after"
}

// Drafts an amendment to a question of this kind, whose wording is `text`.
pub fn draft(
  text: Str,
  selection: Selection?,
  placement: Placement,
  typed: Str,
  kind: Kind = :main,
) -> Change {
  // Whatever was tapped, the amendment fits that wording, so it can be moved.
  claim result.passage.before + result.passage.struck + result.passage.after == text

  // Beyond what she picked to replace, it only ever strikes spaces and periods.
  claim every at in result.passage.before.size..text.size - result.passage.after.size {
    text[at].is_space()
      or text[at] == '.'
      or (placement == :instead and span(text, selection) is some((from, to)) and from <= at < to)
  }

  words = tidy(typed)
  var change = placed(text, selection, placement, words)

  // A sentence ends with one mark. So new words lose a period that would follow one, and a "!" or
  // a "?" strikes the period that would follow it.
  if has_final_mark(change.passage.before) and starts_with_a_period(words) {
    change = placed(text, selection, placement, words[1..].trim())
  }

  if change.words.bytes.last() is some('!' | '?') and starts_with_a_period(change.passage.after) {
    change.passage =
      cut(text, change.passage.before.size, text.size - change.passage.after.size + 1)
  }

  // Only a main motion is a sentence. Its final mark is at risk if it's an abbreviation's too, or
  // is among the new words, which may yet be amended.
  change.passage.ends_sentence = kind == :main
    and change.passage.after.is_empty()
    and (ends_in_abbreviation(text) or has_final_mark(change.words))
  change
}

// The taps that give this amendment, so that it can be opened again and mended.
pub fn taps_for(change: Change) -> (Selection?, Placement) {
  text = change.passage.whole()
  from = change.passage.before.size
  to = from + change.passage.struck.size
  all = tokens(text)
  if all.find_where(token => token.from >= from) is some(first)
      and all.find_last_where(token => token.to <= to) is some(last)
      and first <= last {
    return (Selection { first, last }, :instead)
  }

  untapped = addition(text, change.words)
  if untapped.passage.before.size == from and untapped.words == change.words {
    return (none, :instead)
  }

  previous = all.find_last_where(token => token.to <= from)
    else return (Selection { first: 0, last: 0 }, :before)
  if change.passage.before.ends_with(" ") {
    return (Selection { first: previous + 1, last: previous + 1 }, :before)
  }

  (Selection { first: previous, last: previous }, :after)
}

// With nothing selected, the words are added at the end.
fn placed(text: Str, selection: Selection?, placement: Placement, words: Str) -> Change {
  (from, to) = span(text, selection) else return addition(text, words)
  sides = sides_of(words, is_opening: placement == :before or end_of(text[..to]).clings)
  passage = match placement {
    :instead if words.is_empty() => removal(text, from, to)
    :instead => replacement(text, from, to, sides)
    :before => insertion(text, from, sides)
    :after => insertion(text, to, sides)
  }

  Change { passage, words }
}

// The sides on which new words take no space, as ", and" takes none on its left.
data Sides { left: Bool, right: Bool }

// A straight quote by itself could face either way, so the taps say whether it's an opening one.
fn sides_of(words: Str, is_opening: Bool) -> Sides {
  if words == `"` { return Sides { left: not is_opening, right: is_opening } }
  Sides { left: start_of_new(words).clings, right: end_of(words).clings }
}

fn replacement(text: Str, from: Int, to: Int, sides: Sides) -> Passage {
  start = if sides.left { skip_space_before(text, from) } else { from }
  cut(text, start, if sides.right { skip_space_after(text, to) } else { to })
}

// The wording's own space follows the new words, unless they take none there.
fn insertion(text: Str, at: Int, sides: Sides) -> Passage {
  (start, end) = (skip_space_before(text, at), skip_space_after(text, at))
  if not sides.right { return cut(text, start, start) }
  cut(text, if sides.left { start } else { end }, end)
}

fn span(text: Str, selection: Selection?) -> (Int, Int)? {
  picked = try selection
  all = tokens(text)
  ((try all.get(picked.first)).from, (try all.get(picked.last)).to)
}

// A whole new sentence follows the final period, and anything else goes inside it, unless the
// period belongs to "..." or to an abbreviation such as "p.m.".
fn addition(text: Str, words: Str) -> Change {
  starts_upper = words.first_chars(1).char_list().any(unicode.is_upper)
  is_lone_abbreviation = not words.has(' ') and is_abbreviation(words)
  is_sentence = starts_upper and has_final_mark(words) and not is_lone_abbreviation
  has_final_period =
    text.ends_with(".") and not text.ends_with("...") and not ends_in_abbreviation(text)
  if not has_final_period or is_sentence {
    return Change { passage: cut(text, text.size, text.size), words }
  }

  inserted = if ends_in_abbreviation(words) { words } else { words.trim_suffix(".").trim() }
  Change { passage: cut(text, text.size - 1, text.size - 1), words: inserted }
}

// Struck words take a space with them, unless their neighbors need it. They also take a period
// that would be left just after a final mark.
fn removal(text: Str, from: Int, to: Int) -> Passage {
  start = skip_space_before(text, from)
  end = skip_space_after(text, to)

  // A straight quote with a space on each side could face either way, so it's left that way.
  touches_a_quote = [end_of(text[..from]), start_of(text[to..])].has(:straight_quote)
  if not needs_space(end_of(text[..start]), start_of(text[end..]), touches_a_quote) {
    joins_marks = has_final_mark(text[..start])
      and text[end..].starts_with(".")
      and not text[end..].starts_with("...")
    return cut(text, start, if joins_marks { end + 1 } else { end })
  }

  if end > to { cut(text, start, to) } else { cut(text, from, to) }
}

fn skip_space_before(text: Str, at: Int) -> Int { text[..at].trim_end().size }
fn skip_space_after(text: Str, at: Int) -> Int { text.size - text[at..].trim_start().size }

fn cut(text: Str, from: Int, to: Int) -> Passage {
  Passage { before: text[..from], struck: text[from..to], after: text[to..], knows_quotes: true }
}
