// How an amendment's words are folded into the wording that it amends.
import json { Json }
import unicode
import ./earlier_versions { Folding }
import ./punctuation { end_of, has_final_mark, needs_space, start_of, start_of_new }

// A wording, cut around the place that an amendment changes. An insertion strikes nothing.
pub data Passage {
  before: Text,
  struck: Text,
  after: Text,
  // Whether the wording has to end with a period here, whatever the new words are amended to.
  ends_sentence: Bool = false,
  // Whether spaces are kept out of straight quotes, as they are of curly ones. See
  // earlier_versions.stet.
  knows_quotes: Bool = false,
}

Passage is Json

pub fn Passage.whole(self) -> Text { @before + @struck + @after }

// The wording with `words` in place of what's struck.
pub fn Passage.replaced_by(self, words: Str, folding: Folding = :one_period) -> Text {
  // The one exception to `gap` needs a straight quote there, which the space would be just inside.
  spec is_quote_before = ends_by_opening_a_quote(@before)
    or (starts_by_closing_a_quote(words) and not words.starts_with(`"...`))
  spec is_quote_after = ends_by_opening_a_quote(words) or starts_by_closing_a_quote(@after)
  spec lead = if @knows_quotes and is_quote_before { "" } else { gap(@before, words) }
  spec trail = if @knows_quotes and is_quote_after { "" } else { gap(words, @after) }
  spec start = @before + lead + words + trail
  spec shares_a_period =
    folding == :one_period and words.ends_with(".") and @after.starts_with(".") and trail.is_empty()
  spec gains_a_period = folding == :one_period
    and @ends_sentence
    and @after.is_empty()
    and not is_finished(@before + words)

  // New words that end with a period, and land just before one, leave one period there.
  claim if shares_a_period { result == start + @after.trim_prefix(".") }

  // A period is added only at the very end of a sentence that would have no final mark.
  claim if gains_a_period { result == start + "." }

  // Otherwise every character is kept, and only spaces are added.
  claim if not shares_a_period and not gains_a_period { result == start + @after }

  // "7 p.m.." never comes of it. A wording only ends in two periods if one of its parts did, or if
  // a period is all that's put after one.
  claim if folding == :one_period and result.ends_with("..") and words != "" and words != "." {
    words.ends_with("..") or @after.ends_with("..")
  }

  // A sentence isn't left without its final mark.
  claim if folding == :one_period and @ends_sentence and @after.is_empty() {
    result.ends_with(".") or result.ends_with("!") or result.ends_with("?")
  }

  match folding {
    :one_period => @before + @padded(words) + @rest_after(words)
    :verbatim => @before + @padded(words) + @after
  }
}

// What follows the new words in the amended wording.
pub fn Passage.rest_after(self, words: Str) -> Text {
  if @ends_sentence and @after.is_empty() and not has_final_mark(@before + words) { return "." }
  if words.ends_with(".") and not @needs_space_after(words) {
    @after.trim_prefix(".")
  } else {
    @after
  }
}

// The new words, with the spaces that keep them from running into their neighbors.
pub fn Passage.padded(self, words: Str) -> Text {
  lead = if @needs_space_before(words) { " " } else { "" }
  trail = if @needs_space_after(words) { " " } else { "" }
  lead + words + trail
}

fn Passage.needs_space_before(self, words: Str) -> Bool {
  needs_space(end_of(@before), start_of_new(words), @knows_quotes)
}

fn Passage.needs_space_after(self, words: Str) -> Bool {
  needs_space(end_of(words), start_of(@after), @knows_quotes)
}

// What was typed, on one line and with single spaces. Wording is tidied once, as it's entered.
pub fn tidy(typed: Str) -> Text { unicode.words(typed).join(" ") }

// The rest is what the claims above mean. It lists the marks for itself and calls nothing in
// punctuation.stet, so that a slip there can't change both the code and its claim.

spec fn is_finished(text: [u8]) -> Bool { text.last() is some('.' | '!' | '?') }

// A space goes between two pieces, unless one is missing, there's a space already, the first ends
// by opening a bracket or a quote, or the second starts with nothing but closing marks.
spec fn gap(left: Str, right: Str) -> Str {
  if is_open(left) or is_closing(right.cut(' ').0) { "" } else { " " }
}

spec fn ends_by_opening_a_quote(text: Str) -> Bool {
  text.strip_suffix(`"`) is some(rest) and is_open(rest)
}

spec fn starts_by_closing_a_quote(text: Str) -> Bool {
  text.cut(' ').0.cut('"') is (marks, some(more)) and is_closing(marks) and is_closing(more)
}

spec fn is_open(text: Str) -> Bool {
  text.char_list().last() is none | some(' ' | '(' | '[' | '“')
}

spec fn is_closing(marks: Str) -> Bool {
  every mark in marks.char_list() { mark is '.' | ',' | ';' | ':' | '!' | '?' | ')' | ']' | '”' }
}
