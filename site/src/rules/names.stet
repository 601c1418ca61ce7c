// Which entries on a roll are members.

const suffixes: List<Text> = ["jr", "sr", "ii", "iii", "iv"]

// Commas separate names, so "Bob Smith, Jr." leaves an entry that's only the end of one.
pub fn is_suffix(entry: Str) -> Bool {
  suffixes.has((entry.strip_suffix(".") else entry).lower_ascii())
}
