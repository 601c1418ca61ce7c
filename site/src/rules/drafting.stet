// Turns the words that the secretary taps and types into an amendment.
import json { Json }
import unicode
import ./pieces { ends_in_abbreviation, is_abbreviation }
import ./punctuation {
  end_of, has_final_mark, needs_space, start_of, start_of_new, starts_with_a_period,
}
import ./question { Kind }
import ./taps { Placement, Selection, span }
import ./wording { Passage, tidy }

// An amendment as it's moved: where it applies, and the words that go there.
pub data Change { passage: Passage, words: Text }
Change is Json

pub fn Change.outcome(self) -> Text { @passage.replaced_by(@words) }

// Drafts an amendment to a question of this kind, whose wording is `text`.
pub fn draft(
  text: Str,
  selection: Selection?,
  placement: Placement,
  typed: Str,
  kind: Kind = :main,
) -> Change {
  // Whatever was tapped, the amendment fits that wording, so it can be moved.
  claim result.passage.before + result.passage.struck + result.passage.after == text

  // Beyond what she picked to replace, it only ever strikes spaces and periods.
  claim every at in result.passage.before.size..text.size - result.passage.after.size {
    text[at].is_space()
      or text[at] == '.'
      or (placement == :instead and span(text, selection) is some((from, to)) and from <= at < to)
  }

  words = tidy(typed)
  var change = placed(text, selection, placement, words)

  // A sentence ends with one mark. So new words lose a period that would follow one, and a "!" or
  // a "?" strikes the period that would follow it.
  if has_final_mark(change.passage.before) and starts_with_a_period(words) {
    change = placed(text, selection, placement, words[1..].trim())
  }

  if change.words.bytes.last() is some('!' | '?') and starts_with_a_period(change.passage.after) {
    change.passage =
      cut(text, change.passage.before.size, text.size - change.passage.after.size + 1)
  }

  // Only a main motion is a sentence. Its final mark is at risk if it's an abbreviation's too, or
  // is among the new words, which may yet be amended.
  change.passage.ends_sentence = kind == :main
    and change.passage.after.is_empty()
    and (ends_in_abbreviation(text) or has_final_mark(change.words))
  change
}

// With nothing selected, the words are added at the end.
fn placed(text: Str, selection: Selection?, placement: Placement, words: Str) -> Change {
  (from, to) = span(text, selection) else return addition(text, words)
  sides = sides_of(words, is_opening: placement == :before or end_of(text[..to]).clings)
  passage = match placement {
    :instead if words.is_empty() => removal(text, from, to)
    :instead => replacement(text, from, to, sides)
    :before => insertion(text, from, sides)
    :after => insertion(text, to, sides)
  }

  Change { passage, words }
}

// The sides on which new words take no space, as ", and" takes none on its left.
data Sides { left: Bool, right: Bool }

// A straight quote by itself could face either way, so the taps say whether it's an opening one.
fn sides_of(words: Str, is_opening: Bool) -> Sides {
  if words == `"` { return Sides { left: not is_opening, right: is_opening } }
  Sides { left: start_of_new(words).clings, right: end_of(words).clings }
}

fn replacement(text: Str, from: Int, to: Int, sides: Sides) -> Passage {
  start = if sides.left { skip_space_before(text, from) } else { from }
  cut(text, start, if sides.right { skip_space_after(text, to) } else { to })
}

// The wording's own space follows the new words, unless they take none there.
fn insertion(text: Str, at: Int, sides: Sides) -> Passage {
  (start, end) = (skip_space_before(text, at), skip_space_after(text, at))
  if not sides.right { return cut(text, start, start) }
  cut(text, if sides.left { start } else { end }, end)
}

// A whole new sentence follows the final period, and anything else goes inside it, unless the
// period belongs to "..." or to an abbreviation such as "p.m.".
pub fn addition(text: Str, words: Str) -> Change {
  starts_upper = words.first_chars(1).char_list().any(unicode.is_upper)
  is_lone_abbreviation = not words.has(' ') and is_abbreviation(words)
  is_sentence = starts_upper and has_final_mark(words) and not is_lone_abbreviation
  has_final_period =
    text.ends_with(".") and not text.ends_with("...") and not ends_in_abbreviation(text)
  if not has_final_period or is_sentence {
    return Change { passage: cut(text, text.size, text.size), words }
  }

  inserted = if ends_in_abbreviation(words) { words } else { words.trim_suffix(".").trim() }
  Change { passage: cut(text, text.size - 1, text.size - 1), words: inserted }
}

// Struck words take a space with them, unless their neighbors need it. They also take a period
// that would be left just after a final mark.
fn removal(text: Str, from: Int, to: Int) -> Passage {
  start = skip_space_before(text, from)
  end = skip_space_after(text, to)

  // A straight quote with a space on each side could face either way, so it's left that way.
  touches_a_quote = [end_of(text[..from]), start_of(text[to..])].has(:straight_quote)
  if not needs_space(end_of(text[..start]), start_of(text[end..]), touches_a_quote) {
    joins_marks = has_final_mark(text[..start])
      and text[end..].starts_with(".")
      and not text[end..].starts_with("...")
    return cut(text, start, if joins_marks { end + 1 } else { end })
  }

  if end > to { cut(text, start, to) } else { cut(text, from, to) }
}

fn skip_space_before(text: Str, at: Int) -> Int { text[..at].trim_end().size }
fn skip_space_after(text: Str, at: Int) -> Int { text.size - text[at..].trim_start().size }

fn cut(text: Str, from: Int, to: Int) -> Passage {
  Passage { before: text[..from], struck: text[from..to], after: text[to..], knows_quotes: true }
}
