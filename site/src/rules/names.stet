// The rules for members' names: what can be one, and when two of them are the same member.
import unicode
import ./wording { tidy }

pub type BadName = blank | has_comma | lone_suffix

pub fn BadName.reason(self, subject: Str = "That") -> Text {
  match self {
    :blank => "{subject} can’t be left blank."
    :has_comma => "A name can’t have a comma, since commas separate names."
    :lone_suffix => "{subject} isn’t a name by itself. Type it after the name, with no comma."
  }
}

// For a name that's typed to correct the minutes.
pub fn check_name(name: Str) {
  if name.is_empty() { fail BadName.blank }
  if name.has(',') { fail BadName.has_comma }
  if is_suffix(name) { fail BadName.lone_suffix }
}

// Why an entry can't go on a roll that's being taken. Its field has dealt with blanks and commas.
pub fn complaint_about_entry(entry: Str) -> Text? {
  if is_suffix(entry) { BadName.lone_suffix.reason(subject: "“{entry}”") } else { none }
}

const suffixes: List<Text> = ["jr", "sr", "ii", "iii", "iv"]

// Commas separate names, so "Bob Smith, Jr." leaves an entry that's only the end of one.
pub fn is_suffix(entry: Str) -> Bool {
  suffixes.has((entry.strip_suffix(".") else entry).lower_ascii())
}

// An earlier version of the page took a suffix for a member, and it mustn't be offered again.
pub fn without_suffixes(entries: [Text]) -> List<Text> {
  entries.filter(entry => not is_suffix(entry))
}

// Whom a name stands for. "Ana" and "ana" are one member, and mustn't count twice toward a quorum.
pub type Member { key: Text }

pub fn Member.new(name: Str) -> Member { Member { key: unicode.name_key(tidy(name)) } }

pub fn Member.goes_by(self, name: Str) -> Bool { Member(name) == self }

pub fn Member.is_among(self, names: [Text]) -> Bool { names.any(name => @goes_by(name)) }

pub fn members_not_in(names: [Text], others: [Text]) -> List<Text> {
  members = Set.of(others.map(name => Member(name)))
  names.filter(name => not members.has(Member(name)))
}

pub fn share_a_member(names: [Text], others: [Text]) -> Bool {
  members_not_in(names, others).size < names.size
}

// Each member once, under the first of their spellings.
pub fn distinct(names: [Text]) -> List<Text> {
  var by_member = Map<Member, Text>()
  for name in names {
    if not name.is_empty() { _ = by_member.get_or_insert(Member(name), name) }
  }

  by_member.values()
}
