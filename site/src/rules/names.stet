// Which entries on a roll are members.
import unicode
import ./wording { tidy }

const suffixes: List<Text> = ["jr", "sr", "ii", "iii", "iv"]

// Commas separate names, so "Bob Smith, Jr." leaves an entry that's only the end of one.
pub fn is_suffix(entry: Str) -> Bool {
  suffixes.has((entry.strip_suffix(".") else entry).lower_ascii())
}

// "Ana" and "ana" are one member, and mustn't count twice toward a quorum.
pub fn member_key(name: Str) -> Text { unicode.name_key(tidy(name)) }

// Those of `names` who aren't among `others`, in any capitals.
pub fn members_not_in(names: [Text], others: [Text]) -> List<Text> {
  keys = Set.of(others.map(name => member_key(name)))
  names.filter(name => not keys.has(member_key(name)))
}

pub fn distinct(names: [Text]) -> List<Text> {
  var by_key = Map<Text, Text>()
  for name in names {
    if not name.is_empty() { _ = by_key.get_or_insert(member_key(name), name) }
  }

  by_key.values()
}
