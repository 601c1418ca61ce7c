// Respelling a member through the whole book.
part of book

// Why the book can't take a respelling. Two members can't be joined if one meeting names both.
pub type RespellingRefusal = meeting_is_open | both_named(Day)

pub fn RespellingRefusal.reason(self) -> Text {
  match self {
    :meeting_is_open => "Adjourn the meeting first."
    :both_named(day) => "Both names are in the minutes of {day.long_date()}."
  }
}

// Everyone whom the book names, once each. A spelling that only approved minutes have kept can't be
// mended any further, so its member goes by the new one.
pub fn Book.members(self) -> List<Text> {
  approved = @approved_positions()
  var names = List<Text>()
  for position, meeting in @meetings {
    for name in meeting.members() {
      names.push(if approved.has(position) { @roll_spelling(position, name) } else { name })
    }
  }

  distinct(names + [tidy(@club.chair), tidy(@club.secretary)])
}

// Returns how many meetings' minutes changed, or none if nothing at all did.
pub fn Book.respell(edit self, name: Str, typed: Str) -> Size? {
  claim if fails or result is none { identical(self, old self) }
  claim if old @open_meeting() is not none { fails }

  // No wording, count or outcome changes, nor how many were present.
  claim @meetings.size == old @meetings.size
    and every at, was in old @meetings { differs_only_in_names(was, @meetings[at]) }

  claim @bylaws == old @bylaws and @club.name == old @club.name
  claim keeps_approved_minutes(old self, self)
  claim every at in 0..@meetings.size { @stamp_on(at) == (old self).stamp_on(at) }

  // It's a correction of each meeting that it changes and of no other, and those are what it
  // counts.
  claim if succeeds and result is some(count) {
    @corrected.size == old @corrected.size + count
      and @corrected[..old @corrected.size] == old @corrected
      and every at: Size {
        @corrected.count(it => it == at) - (old @corrected).count(it => it == at)
          == if @meetings.get(at) == (old @meetings).get(at) { 0 } else { 1 }
      }
  }

  if @open_meeting() is not none { fail RespellingRefusal.meeting_is_open }
  (member, spelling) = (Member(name), tidy(typed))
  check_name(spelling)
  for position, meeting in @meetings {
    if @tells_apart(position, member, Member(spelling)) {
      fail RespellingRefusal.both_named(meeting.opening.day())
    }
  }

  // This works on a copy, so that a meeting which objects leaves the others as they were.
  var book = Book { ..self, roll_spellings: @roll_spellings_after(member, spelling) }
  approved = @approved_positions()
  for position, meeting in @meetings {
    invariant every at in position..@meetings.size { identical(book.meetings[at], @meetings[at]) }
    invariant every at: Size {
      book.corrected.count(it => it == at) - @corrected.count(it => it == at)
        == if book.meetings.get(at) == @meetings.get(at) { 0 } else { 1 }
    }

    if approved.has(position) or not member.is_among(meeting.members()) { continue }
    if book.meetings[position].correct(:spelling(name, spelling)) { book.corrected.push(position) }
  }

  book.club.chair = respelled(@club.chair, member, spelling)
  book.club.secretary = respelled(@club.secretary, member, spelling)
  if book == self { return none }
  changed = book.corrected.size - @corrected.size
  self = book
  changed
}

// Someone whom a meeting names. The two differ if its minutes were approved before a respelling.
data Named { in_minutes: Member, on_roll: Member }

fn Named.is_known_as(self, member: Member) -> Bool { member == @in_minutes or member == @on_roll }

// Whether a meeting names these as two different people, so that a respelling mustn't join them.
fn Book.tells_apart(self, position: Size, one: Member, other: Member) -> Bool {
  if one == other { return false }
  everyone = @meetings[position].members().map(name => Named {
    in_minutes: Member(name),
    on_roll: Member(@roll_spelling(position, name)),
  })

  everyone.any(first => {
    first.is_known_as(one) and everyone.any(second => second != first and second.is_known_as(other))
  })
}

// An officer's name is kept as it was typed, so spaces alone don't make it another spelling.
fn respelled(officer: Str, member: Member, spelling: Str) -> Text {
  if member.goes_by(officer) and tidy(officer) != spelling { spelling } else { officer }
}
