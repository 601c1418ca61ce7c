// The screen for a meeting that's under way.
import icons { Icon }
import ../desk
import ../rules/meeting { Meeting }
import ./journal { Journal }
import ./keypad { Keypad }
import ./shelf { Shelf }
import ./stack { Stack }
import ./unapproved { Unapproved }

pub view Session(meeting: Meeting) {
  <div class="session">
    <div class="floor">
      <Stack meeting={meeting} bylaws={desk.book.bylaws}/>
      <Unapproved/>
      <Shelf meeting={meeting}/>
      <p class="wide-only muted">
        <Icon name={icons.projector}/>" "
        <a href="?view=room" target="_blank">"Show the room"</a>
        " the question in large type, in a second tab that follows along."
      </p>
    </div>
    <div class="controls"><Keypad meeting={meeting}/></div>
    <Journal meeting={meeting}/>
  </div>
}
