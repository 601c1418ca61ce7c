// The marks, and where a space goes beside one. Two stretches of text meet at their edges, so find
// the end of one and the start of the other, and `needs_space` has the answer.

// What's at the edge of some text. One that clings takes no space between it and its neighbor.
pub table Edge   | clings: Bool {
  // A space, or no text at all.
  blank          | false
  // A word, or a mark that faces away from the neighbor, such as a comma at the end.
  word           | false
  // An opening mark at the end, or closing marks at the start.
  mark           | true
  // A straight quote that opens at the end, or closes at the start.
  straight_quote | true
}

// A space goes between two words. Without `knows_quotes`, a straight quote is taken for a letter.
pub table needs_space(left: Edge, right: Edge, knows_quotes: Bool) -> Bool {
  :word                    | :word                    | _     => true
  :word or :straight_quote | :word or :straight_quote | false => true
  _                        | _                        | _     => false
}

// A straight quote opens if it starts a word.
pub fn end_of(text: Str) -> Edge {
  if text.strip_suffix(`"`) is some(rest) and plain_end_of(rest) != :word { return :straight_quote }
  plain_end_of(text)
}

fn plain_end_of(text: Str) -> Edge {
  match text.char_list().last() {
    none | some(' ') => :blank
    some(last) => if opens(last) { :mark } else { :word }
  }
}

// Marks only close if no word is joined to them. So ", and" starts with one, and ".5" doesn't.
pub fn start_of(text: Str) -> Edge {
  first_word = text.cut(' ').0
  if first_word.is_empty() { return :blank }
  if all_close(first_word) { return :mark }
  (marks, some(more)) = first_word.cut('"') else return :word
  if all_close(marks) and all_close(more) { :straight_quote } else { :word }
}

// New words that start with a quote and "..." are a quotation that starts in mid-sentence.
pub fn start_of_new(words: Str) -> Edge {
  if words.starts_with(`"...`) { :word } else { start_of(words) }
}

pub data Edges { start: Edge, end: Edge }

// A straight quote that's typed by itself either opens or closes, and only its caller knows which.
pub fn edges_of_new(words: Str, lone_quote_opens: Bool) -> Edges {
  if words != `"` {
    return Edges { start: start_of_new(words), end: end_of(words) }
  }

  if lone_quote_opens {
    Edges { start: :word, end: :straight_quote }
  } else {
    Edges { start: :straight_quote, end: :word }
  }
}

// That's not so of "..." or ".5".
pub fn starts_with_a_period(text: Str) -> Bool {
  text.starts_with(".") and not text.starts_with("..") and start_of(text).clings
}

pub fn has_final_mark(text: Str) -> Bool { [".", "!", "?"].any(mark => text.ends_with(mark)) }

pub fn is_mark(mark: Char) -> Bool { opens(mark) or closes(mark) or mark == '"' }

fn opens(mark: Char) -> Bool { mark is '(' | '[' | '“' }

fn closes(mark: Char) -> Bool { mark is '.' | ',' | ';' | ':' | '!' | '?' | ')' | ']' | '”' }

fn all_close(marks: Str) -> Bool { marks.char_list().all(closes) }
