// The screen for a meeting that's under way.
import ../desk
import ../rules/meeting { Meeting }
import ./stack { Stack }

pub view Session(meeting: Meeting) {
  <Stack meeting={meeting} bylaws={desk.book.bylaws}/>
}
