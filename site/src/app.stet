import icons { Icon }
import widgets/toasts
import ./desk
import ./views/lobby { Lobby }
import ./views/session { Session }

view Page() {
  <div class="page">
    <header class="masthead">
      <h1><Icon name={icons.gavel}/>"Motions and Minutes"</h1>
    </header>
    if desk.is_practice { <PracticeBanner/> }
    <main>
      if desk.book.open_meeting() is some(meeting) {
        <Session meeting={meeting}/>
      } else {
        <Lobby/>
      }
    </main>
    <toasts.ToastList/>
  </div>
}

view PracticeBanner() {
  <aside class="practice">
    <p>
      <strong>"This is practice."</strong>
      <span class="wide-only">" Your own minute book is untouched."</span>
    </p>
    <button class="link" on.click={desk.leave_practice()}>"Leave practice"</button>
  </aside>
}
