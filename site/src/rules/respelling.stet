// Respelling a member through the whole book.
part of book

// Two members can't be joined, since the meeting that was called to order then names both.
pub data BothNamed { at: Moment, zone: Text }

// Everyone whom the book names, once each.
pub fn Book.members(self) -> List<Text> {
  officers = [tidy(@club.chair), tidy(@club.secretary)]
  distinct(@meetings.flat_map(meeting => meeting.members()) + officers)
}

// Returns how many meetings' minutes changed, or none if nothing at all did.
pub fn Book.respell(edit self, name: Str, typed: Str) -> Size? {
  if @open_meeting() is not none { fail Objection.meeting_is_open }
  (key, spelling) = (member_key(name), tidy(typed))
  check_name(spelling)
  if @meetings.first_where(it => names_both(it, key, member_key(spelling))) is some(meeting) {
    fail BothNamed { at: meeting.opening.at, zone: meeting.opening.zone }
  }

  // This works on a copy, so that a meeting which objects leaves the others as they were.
  var book = copy self
  approved = @approved()
  for position, meeting in @meetings {
    if approved.has(position) or not meeting.members().any(it => member_key(it) == key) { continue }
    if book.meetings[position].correct(:spelling(name, spelling)) { book.corrected.push(position) }
  }

  book.club.chair = respelled(@club.chair, key, spelling)
  book.club.secretary = respelled(@club.secretary, key, spelling)
  if book == self { return none }
  changed = book.corrected.size - @corrected.size
  self = book
  changed
}

fn names_both(meeting: Meeting, key: Str, other_key: Str) -> Bool {
  keys = meeting.members().map(name => member_key(name))
  key != other_key and keys.has(key) and keys.has(other_key)
}

// An officer's name is kept as it was typed, so spaces alone don't make it another spelling.
fn respelled(officer: Str, key: Str, spelling: Str) -> Text {
  if member_key(officer) == key and tidy(officer) != spelling { spelling } else { officer }
}
