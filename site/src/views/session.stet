// The screen for a meeting that's under way.
import ../desk
import ../rules/meeting { Meeting }
import ./journal { Journal }
import ./keypad { Keypad }
import ./shelf { Shelf }
import ./stack { Stack }

pub view Session(meeting: Meeting) {
  <div class="session">
    <div class="floor">
      <Stack meeting={meeting} bylaws={desk.book.bylaws}/>
      <Shelf meeting={meeting}/>
    </div>
    <div class="controls"><Keypad meeting={meeting}/></div>
    <Journal meeting={meeting}/>
  </div>
}
