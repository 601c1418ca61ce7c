import ../rules/wording { Passage }

// A wording with an amendment marked in it. Less its struck words, it's what a vote would adopt.
pub view Redline(passage: Passage, words: Str) {
  {passage.before}
  if not passage.struck.is_empty() { <del>{passage.struck}</del> }
  if not words.is_empty() { <ins>{passage.padded(words)}</ins> }
  {passage.rest_after(words)}
}
