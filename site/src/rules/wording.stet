// How an amendment's words are folded into the wording that it amends.
import json { Json }
import unicode

// A wording, cut around the place that an amendment changes. An insertion strikes nothing.
pub data Passage { before: Text, struck: Text, after: Text }
Passage is Json

pub fn Passage.whole(self) -> Text { @before + @struck + @after }

// The wording with `words` in place of what's struck.
pub fn Passage.replaced_by(self, words: Str) -> Text {
  // Every other character is kept, and at most a space is added on each side of the new words.
  claim any lead in ["", " "] {
    any trail in ["", " "] { result == @before + lead + words + trail + @after }
  }

  // New words that end with a period, and land just before one, leave one period there.
  claim if words.ends_with(".") and @after.starts_with(".") and clings_to_the_left(@after) {
    any lead in ["", " "] { result == @before + lead + words + @after.trim_prefix(".") }
  }

  @before + @padded(words) + @after
}

// The new words, with the spaces that keep them from running into their neighbors.
pub fn Passage.padded(self, words: Str) -> Text {
  lead = if needs_space(@before, words) { " " } else { "" }
  trail = if needs_space(words, @after) { " " } else { "" }
  lead + words + trail
}

pub fn needs_space(left: Str, right: Str) -> Bool {
  last = left.char_list().last() else return false
  last != ' ' and not is_opening_mark(last) and not clings_to_the_left(right)
}

// Whether text takes no space before it. That's so of ", and", but not of ".5 acres".
pub fn clings_to_the_left(text: Str) -> Bool { text.cut(' ').0.char_list().all(is_closing_mark) }

pub fn is_opening_mark(mark: Char) -> Bool { mark is '(' | '[' | '“' }

pub fn is_closing_mark(mark: Char) -> Bool {
  mark is '.' | ',' | ';' | ':' | '!' | '?' | ')' | ']' | '”'
}

// What was typed, on one line and with single spaces. Wording is tidied once, as it's entered.
pub fn tidy(typed: Str) -> Text { unicode.words(typed).join(" ") }
