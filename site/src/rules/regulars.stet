// The names that a roll offers. They come from recent minutes, so there's no list of members to
// keep up.
//
// Approved minutes can't be respelled. If March's are approved when "Ben Okafer" is respelled as
// "Ben Okafor", they keep the old spelling, and a roll would offer Ben twice. So `roll_spellings`
// notes that a roll offers March's "Ben Okafer" as "Ben Okafor". It has no note for a name that's
// offered as the minutes spell it.
part of book

const meetings_remembered = 6

// Those who were at the start or the end of any recent meeting.
pub fn Book.regulars(self) -> List<Text> {
  var entries = List<Text>()
  for position in max(0, @meetings.size - meetings_remembered)..@meetings.size {
    names = @meetings[position].corrected_roll() + @meetings[position].corrected_present()
    entries.extend(names.map(name => @roll_spelling(position, name)))
  }

  Set.of(without_suffixes(entries)).keys()
}

// How a roll spells someone whom a meeting's minutes name.
fn Book.roll_spelling(self, position: Size, name: Text) -> Text {
  @roll_spellings.get((position, name)) else name
}

// What `roll_spellings` has to be for every roll to offer a member under a new spelling.
fn Book.roll_spellings_after(self, member: Member, spelling: Str) -> Map<(Size, Text), Text> {
  approved = @approved_positions()
  var notes = @roll_spellings
  for position, meeting in @meetings {
    // Notes go by exact spelling, and one meeting may have a member in two sets of capitals.
    for name in Set.of(meeting.members() + meeting.corrected_roll() + meeting.corrected_present()) {
      if not approved.has(position) and member.goes_by(name) {
        // These minutes are about to be respelled themselves.
        _ = notes.swap_remove((position, name))
      } else if member.goes_by(@roll_spelling(position, name)) {
        // These keep their spelling, which needs a note unless it's the new one.
        if name == spelling {
          _ = notes.swap_remove((position, name))
        } else {
          notes[(position, name)] = spelling
        }
      }
    }
  }

  notes
}
