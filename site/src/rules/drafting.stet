// Turns the words that the secretary taps and types into an amendment.
import json { Json }
import unicode
import ./pieces { ends_in_abbreviation, is_abbreviation }
import ./punctuation {
  Edges, edges_of_new, end_of, has_final_mark, needs_space, start_of, starts_with_a_period,
}
import ./question { Kind }
import ./taps { Placement, Selection, span }
import ./wording { Passage, tidy }

// An amendment as it's moved: where it applies, and the words that go there.
pub data Change { passage: Passage, words: Text }
Change is Json

pub fn Change.outcome(self) -> Text { @passage.replaced_by(@words) }

// Drafts an amendment to a question of this kind, whose wording is `text`.
pub fn draft(
  text: Str,
  selection: Selection?,
  placement: Placement,
  typed: Str,
  kind: Kind = :main,
) -> Change {
  // Whatever was tapped, the amendment fits that wording, so it can be moved.
  claim result.passage.before + result.passage.struck + result.passage.after == text

  // Beyond what she picked to replace, it only ever strikes spaces and periods.
  claim every at in result.passage.before.size..text.size - result.passage.after.size {
    text[at].is_space()
      or text[at] == '.'
      or (placement == :instead and span(text, selection) is some((from, to)) and from <= at < to)
  }

  picked = span(text, selection)
  words = new_words(text, picked, placement, tidy(typed))
  (from, to) = struck_span(text, picked, placement, words)

  // Only a main motion is a sentence. Its final mark is at risk if it's an abbreviation's too, or
  // is among the new words, which may yet be amended.
  ends_sentence =
    kind == :main and to == text.size and (ends_in_abbreviation(text) or has_final_mark(words))
  passage = Passage {
    before: text[..from],
    struck: text[from..to],
    after: text[to..],
    ends_sentence,
    knows_quotes: true,
  }

  Change { passage, words }
}

// A sentence ends with one mark, so what's typed loses a period that would follow or precede one.
fn new_words(text: Str, picked: (Int, Int)?, placement: Placement, typed: Str) -> Text {
  follows_a_mark = starts_with_a_period(typed) and has_final_mark(lead_up(text, picked, placement))
  words = if follows_a_mark { typed[1..].trim() } else { typed }
  if picked is none { as_added(text, words) } else { words }
}

// What would come just before a period that's typed.
fn lead_up(text: Str, picked: (Int, Int)?, placement: Placement) -> Str {
  (from, to) = picked else return text[..addition_point(text, ".")]
  text[..if placement == :after { to } else { from }].trim_end()
}

// The byte offsets of what the new words take the place of. With nothing picked, they're added.
fn struck_span(text: Str, picked: (Int, Int)?, placement: Placement, words: Str) -> (Int, Int) {
  (from, to) = if picked is some((first, last)) {
    around_pick(text, first, last, placement, words)
  } else {
    at = addition_point(text, words)
    (at, at)
  }

  // A "!" or a "?" takes the place of a period that would follow it.
  takes_a_period = words.bytes.last() is some('!' | '?') and starts_with_a_period(text[to..])
  (from, if takes_a_period { to + 1 } else { to })
}

fn around_pick(text: Str, from: Int, to: Int, placement: Placement, words: Str) -> (Int, Int) {
  // A straight quote by itself could face either way, so it goes on the piece that was tapped.
  edges = edges_of_new(words, placement == :before or end_of(text[..to]).clings)
  match placement {
    :instead if words.is_empty() => removal(text, from, to)
    :instead => replacement(text, from, to, edges)
    :before => insertion(text, from, edges)
    :after => insertion(text, to, edges)
  }
}

// New words that cling to a neighbor strike the space on that side.
fn replacement(text: Str, from: Int, to: Int, edges: Edges) -> (Int, Int) {
  start = if edges.start.clings { skip_space_before(text, from) } else { from }
  (start, if edges.end.clings { skip_space_after(text, to) } else { to })
}

// The wording's own space follows the new words, unless they take none there.
fn insertion(text: Str, at: Int, edges: Edges) -> (Int, Int) {
  (start, end) = (skip_space_before(text, at), skip_space_after(text, at))
  if not edges.end.clings { return (start, start) }
  (if edges.start.clings { start } else { end }, end)
}

// Struck words take a space with them, unless their neighbors need it. They also take a period
// that would be left just after a final mark.
fn removal(text: Str, from: Int, to: Int) -> (Int, Int) {
  (start, end) = (skip_space_before(text, from), skip_space_after(text, to))
  (left, right) = (end_of(text[..start]), start_of(text[end..]))

  // A straight quote only faces the struck words if it touches them.
  touches_a_quote =
    (left == :straight_quote and start == from) or (right == :straight_quote and end == to)
  if needs_space(left, right, touches_a_quote) {
    return (if end > to { start } else { from }, to)
  }

  joins_marks = has_final_mark(text[..start])
    and text[end..].starts_with(".")
    and not text[end..].starts_with("...")
  (start, if joins_marks { end + 1 } else { end })
}

fn skip_space_before(text: Str, at: Int) -> Int { text[..at].trim_end().size }
fn skip_space_after(text: Str, at: Int) -> Int { text.size - text[at..].trim_start().size }

// Whether these words would go just here, and stay as they are, with nothing tapped.
pub fn Change.is_addition(self) -> Bool {
  text = @passage.whole()
  addition_point(text, @words) == @passage.before.size and as_added(text, @words) == @words
}

// A whole new sentence follows the final period, and anything else goes inside it, unless the
// period belongs to "..." or to an abbreviation such as "p.m.".
fn addition_point(text: Str, words: Str) -> Int {
  starts_upper = words.first_chars(1).char_list().any(unicode.is_upper)
  is_lone_abbreviation = not words.has(' ') and is_abbreviation(words)
  is_sentence = starts_upper and has_final_mark(words) and not is_lone_abbreviation
  has_final_period =
    text.ends_with(".") and not text.ends_with("...") and not ends_in_abbreviation(text)
  if has_final_period and not is_sentence { text.size - 1 } else { text.size }
}

// Words that go inside the final period need none of their own, except for an abbreviation's.
fn as_added(text: Str, words: Str) -> Str {
  keeps_its_period = addition_point(text, words) == text.size or ends_in_abbreviation(words)
  if keeps_its_period { words } else { words.trim_suffix(".").trim() }
}
