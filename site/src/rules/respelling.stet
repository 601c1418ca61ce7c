// Respelling a member through the whole book.
part of book

// Two members can't be joined, since the meeting that was called to order then names both.
pub data BothNamed { at: Moment, zone: Text }

// How a roll spells someone whom a meeting's minutes name.
fn Book.roll_spelling(self, position: Size, name: Text) -> Text {
  @roll_spellings.get((position, name)) else name
}

// Everyone whom the book names, once each. A spelling that only approved minutes have kept can't be
// mended any further, so its member goes by the new one.
pub fn Book.members(self) -> List<Text> {
  approved = @approved()
  var names = List<Text>()
  for position, meeting in @meetings {
    for name in meeting.members() {
      names.push(if approved.has(position) { @roll_spelling(position, name) } else { name })
    }
  }

  distinct(names + [tidy(@club.chair), tidy(@club.secretary)])
}

// Returns how many meetings' minutes changed, or none if nothing at all did.
pub fn Book.respell(edit self, name: Str, typed: Str) -> Size? {
  claim if fails or result is none { identical(self, old self) }
  claim if old @open_meeting() is not none { fails }

  // No wording, count or outcome changes, nor how many were present.
  claim @meetings.size == old @meetings.size
    and every at, was in old @meetings { differs_only_in_names(was, @meetings[at]) }

  claim @bylaws == old @bylaws and @club.name == old @club.name
  claim keeps_approved_minutes(old self, self)
  claim every at in 0..@meetings.size { @approval_of(at) == (old self).approval_of(at) }

  // It's a correction of each meeting that it changes and of no other, and those are what it
  // counts.
  claim if succeeds and result is some(count) {
    @corrected.size == old @corrected.size + count
      and @corrected[..old @corrected.size] == old @corrected
      and every at: Size {
        @corrected.count(it => it == at) - (old @corrected).count(it => it == at)
          == if @meetings.get(at) == (old @meetings).get(at) { 0 } else { 1 }
      }
  }

  if @open_meeting() is not none { fail Objection.meeting_is_open }
  (member, spelling) = (Member(name), tidy(typed))
  check_name(spelling)
  for position, meeting in @meetings {
    if @names_both(position, member, Member(spelling)) {
      fail BothNamed { at: meeting.opening.at, zone: meeting.opening.zone }
    }
  }

  // This works on a copy, so that a meeting which objects leaves the others as they were.
  var book = Book { ..self, roll_spellings: @with_roll_spelling(member, spelling) }
  approved = @approved()
  for position, meeting in @meetings {
    invariant every at in position..@meetings.size { identical(book.meetings[at], @meetings[at]) }
    invariant every at: Size {
      book.corrected.count(it => it == at) - @corrected.count(it => it == at)
        == if book.meetings.get(at) == @meetings.get(at) { 0 } else { 1 }
    }

    if approved.has(position) or not member.is_among(meeting.members()) { continue }
    if book.meetings[position].correct(:spelling(name, spelling)) { book.corrected.push(position) }
  }

  book.club.chair = respelled(@club.chair, member, spelling)
  book.club.secretary = respelled(@club.secretary, member, spelling)
  if book == self { return none }
  changed = book.corrected.size - @corrected.size
  self = book
  changed
}

// A member is known by the spelling in the minutes, and by the one on the roll.
fn Book.names_both(self, position: Size, key: Member, other_key: Member) -> Bool {
  if key == other_key { return false }
  members = @meetings[position].members()
    .map(name => [Member(name), Member(@roll_spelling(position, name))])
  members.any(one => one.has(key) and members.any(other => other != one and other.has(other_key)))
}

// The roll's spellings once a member is respelled. Minutes that will have the new one need none.
fn Book.with_roll_spelling(self, member: Member, spelling: Str) -> Map<(Size, Text), Text> {
  approved = @approved()
  var spellings = @roll_spellings
  for position, meeting in @meetings {
    for name in Set.of(meeting.members() + meeting.corrected_roll() + meeting.corrected_present()) {
      is_mended = not approved.has(position) and member.goes_by(name)
      if not is_mended and not member.goes_by(@roll_spelling(position, name)) { continue }
      if is_mended or name == spelling {
        _ = spellings.swap_remove((position, name))
      } else {
        spellings[(position, name)] = spelling
      }
    }
  }

  spellings
}

// An officer's name is kept as it was typed, so spaces alone don't make it another spelling.
fn respelled(officer: Str, member: Member, spelling: Str) -> Text {
  if member.goes_by(officer) and tidy(officer) != spelling { spelling } else { officer }
}
