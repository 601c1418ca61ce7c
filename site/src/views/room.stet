// The question in large type for a projector. It's a second tab, which follows what's saved.
import ../desk
import ./stack { Stack }

pub view Room() {
  <main class="room">
    <h1 class="muted">
      {desk.book.club.name} if desk.is_practice { " (practice)" }
    </h1>
    if desk.book.open_meeting() is some(meeting) {
      <Stack meeting={meeting} bylaws={desk.book.bylaws}/>
    } else {
      <p class="wording">"No meeting is in session."</p>
    }
  </main>
}
