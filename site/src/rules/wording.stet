// How an amendment's words are folded into the wording that it amends.
import json { Json }
import unicode

// A wording, cut around the place that an amendment changes. An insertion strikes nothing.
pub data Passage {
  before: Text,
  struck: Text,
  after: Text,
  // Whether the wording has to end with a period here, whatever the new words are amended to.
  ends_sentence: Bool = false,
  // Whether spaces are kept out of straight quotes, as they are of curly ones. An amendment that an
  // earlier version of the page moved takes them for letters, and is still folded in that way.
  knows_quotes: Bool = false,
}

Passage is Json

pub fn Passage.whole(self) -> Text { @before + @struck + @after }

// Earlier versions of the page folded words in verbatim, even where that doubled a period. A vote
// that they recorded is still replayed their way, since that's the wording which it adopted.
pub type Folding = one_period | verbatim

// The wording with `words` in place of what's struck.
pub fn Passage.replaced_by(self, words: Str, folding: Folding = :one_period) -> Text {
  spec lead = if @has_quote_before(words) { "" } else { gap(@before, words) }
  spec trail = if @has_quote_after(words) { "" } else { gap(words, @after) }
  spec start = @before + lead + words + trail
  spec shares_a_period = folding == :one_period
    and words.ends_with(".")
    and @after.starts_with(".")
    and (clings_to_the_left(@after) or @has_quote_after(words))
  spec gains_a_period = folding == :one_period
    and @ends_sentence
    and @after.is_empty()
    and not is_finished(@before + words)

  // New words that end with a period, and land just before one, leave one period there.
  claim if shares_a_period { result == start + @after.trim_prefix(".") }

  // A period is added only at the very end of a sentence that would have no final mark.
  claim if gains_a_period { result == start + "." }

  // Otherwise every character is kept, and only spaces are added.
  claim if not shares_a_period and not gains_a_period { result == start + @after }

  // "7 p.m.." never comes of it. A wording only ends in two periods if one of its parts did, or if
  // a period is all that's put after one.
  claim if folding == :one_period and result.ends_with("..") and words != "" and words != "." {
    words.ends_with("..") or @after.ends_with("..")
  }

  // A sentence isn't left without its final mark.
  claim if folding == :one_period and @ends_sentence and @after.is_empty() {
    result.ends_with(".") or result.ends_with("!") or result.ends_with("?")
  }

  match folding {
    :one_period => @before + @padded(words) + @rest_after(words)
    :verbatim => @before + @padded(words) + @after
  }
}

spec fn is_finished(text: [u8]) -> Bool { text.last() is some('.' | '!' | '?') }

// A space goes between two pieces, unless one is missing, there's a space already, the first ends
// by opening a bracket or a quote, or the second clings to it.
spec fn gap(left: Str, right: Str) -> Str {
  is_open = left.char_list().last() is none | some(' ' | '(' | '[' | '“')
  if is_open or clings_to_the_left(right) { "" } else { " " }
}

// What follows the new words in the amended wording.
pub fn Passage.rest_after(self, words: Str) -> Text {
  if @ends_sentence and @after.is_empty() and not has_final_mark(@before + words) { return "." }
  is_close = clings_to_the_left(@after) or @has_quote_after(words)
  if words.ends_with(".") and is_close { @after.trim_prefix(".") } else { @after }
}

// The new words, with the spaces that keep them from running into their neighbors.
pub fn Passage.padded(self, words: Str) -> Text {
  lead = if needs_space(@before, words) and not @has_quote_before(words) { " " } else { "" }
  trail = if needs_space(words, @after) and not @has_quote_after(words) { " " } else { "" }
  lead + words + trail
}

// Whether a space before the new words would be just inside a straight quote.
fn Passage.has_quote_before(self, words: Str) -> Bool {
  claim if not @knows_quotes { not result }

  @knows_quotes and (opens_quote(@before) or words_close_quote(words))
}

// The same for a space after them.
fn Passage.has_quote_after(self, words: Str) -> Bool {
  claim if not @knows_quotes { not result }

  @knows_quotes and (opens_quote(words) or closes_quote(@after))
}

// Whether text ends with a straight quote that starts a word.
pub fn opens_quote(text: Str) -> Bool {
  last = (text.strip_suffix(`"`) else return false).char_list().last() else return true
  last == ' ' or is_opening_mark(last)
}

// Whether text starts with a straight quote that ends a word, perhaps among other closing marks.
pub fn closes_quote(text: Str) -> Bool {
  (before, some(after)) = text.cut(' ').0.cut('"') else return false
  clings_to_the_left(before) and clings_to_the_left(after)
}

// New words that start with a quote and "..." are a quotation that starts in mid-sentence.
pub fn words_close_quote(words: Str) -> Bool {
  closes_quote(words) and not words.starts_with(`"...`)
}

pub fn needs_space(left: Str, right: Str) -> Bool {
  last = left.char_list().last() else return false
  last != ' ' and not is_opening_mark(last) and not clings_to_the_left(right)
}

// Whether text takes no space before it. That's so of ", and", but not of ".5 acres".
pub fn clings_to_the_left(text: Str) -> Bool {
  claim result == every mark in text.cut(' ').0.char_list() {
    mark is '.' | ',' | ';' | ':' | '!' | '?' | ')' | ']' | '”'
  }

  text.cut(' ').0.char_list().all(is_closing_mark)
}

pub fn has_final_mark(text: Str) -> Bool { [".", "!", "?"].any(mark => text.ends_with(mark)) }

pub fn is_opening_mark(mark: Char) -> Bool { mark is '(' | '[' | '“' }

pub fn is_closing_mark(mark: Char) -> Bool {
  mark is '.' | ',' | ';' | ':' | '!' | '?' | ')' | ']' | '”'
}

// What was typed, on one line and with single spaces. Wording is tidied once, as it's entered.
pub fn tidy(typed: Str) -> Text { unicode.words(typed).join(" ") }
