import ../rules/preview { Marked }

// A wording with an amendment marked in it. Less its struck words, it's what a vote would adopt.
pub view Redline(marked: Marked) {
  {marked.before}
  if not marked.struck.is_empty() { <del>{marked.struck}</del> }
  if not marked.inserted.is_empty() { <ins>{marked.inserted}</ins> }
  {marked.after}
}
