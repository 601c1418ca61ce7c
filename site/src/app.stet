import icons { Icon }
import router
import widgets/dialog
import widgets/tabs
import widgets/toasts
import ./desk
import ./forms/correcting { CorrectionDialog }
import ./forms/respelling { RespellingDialog }
import ./keyboard
import ./pad
import ./rules/meeting { Meeting }
import ./screens { Screen }
import ./views/document { MinutesScreen }
import ./views/lobby { Lobby }
import ./views/members { Members }
import ./views/register { Register }
import ./views/room { Room }
import ./views/rulebook { Rulebook }
import ./views/safekeeping { Safekeeping }
import ./views/session { Session }

// A meeting is only discarded, or the book replaced by a backup, after a yes.
claim before desk.discard(_, _) { dialog.confirm returned true }
claim before desk.restore(_, _) { dialog.confirm returned true }

// Whatever asks for it, an adjournment is only taken back after a yes.
claim before Meeting.undo(undone) { not undone.is_adjourned() or dialog.confirm returned true }

view Page() {
  if router.query("view") == "room" { <Room/> } else { <Workspace/> }
}

view Workspace() {
  // On a phone the keys stay put as the page scrolls, so each use brings the question back in
  // sight. A correction isn't such a use, and leaves the minutes where they're being read.
  live latest = desk.book.meetings.last().map(meeting => (meeting.opening, meeting.entries))
  task return_to_top {
    restart on screens.current, pad.open_form, @latest

    Window.scroll_to("page")
  }

  <div id="page" class="page" on.keydown={keyboard.press(event)}>
    if desk.is_unsaved {
      <p class="unsaved" role="alert">
        "Not saved on this device. Save a backup under Archive before closing this page."
      </p>
    }
    <header class="masthead">
      <h1><Icon name={icons.gavel}/>"Motions and Minutes"</h1>
      <tabs.Tabs
        id="screens"
        aria-label="Screens"
        items={Screen.all}
        selected={screens.current}
        on.select={screens.show(value)}
      >
        view label(screen) { {screen.label} }
      </tabs.Tabs>
    </header>
    if desk.is_practice { <PracticeBanner/> }
    if desk.is_unreadable {
      <p class="alert danger" role="alert">
        "The minute book in this browser can’t be read. Under Archive, you can save a copy of it, or restore a backup."
      </p>
    }
    <main><tabs.Panel id="screens"><CurrentScreen/></tabs.Panel></main>
    <CorrectionDialog/>
    <RespellingDialog/>
    <dialog.ConfirmDialog/>
    <toasts.ToastList/>
  </div>
}

view CurrentScreen() {
  // The meeting is only hidden, so that a half-filled form outlasts a look at another screen.
  <div hidden={screens.current != :meeting}>
    if desk.book.open_meeting() is some(meeting) {
      <Session meeting={meeting}/>
    } else {
      <Lobby key={desk.is_practice}/>
    }
  </div>
  match screens.current {
    :meeting => {}
    :minutes => <MinutesScreen book={desk.book}/>
    :archive => <div class="stack">
      <Register meetings={desk.book.meetings}/>
      <Members is_dark={desk.book.open_meeting() is not none}/>
      if not desk.is_practice { <Safekeeping key={desk.is_unreadable} book={desk.book}/> }
    </div>
    :rules => <Rulebook bylaws={desk.book.bylaws}/>
  }
}

view PracticeBanner() {
  <aside class="practice">
    <p>
      <strong>"This is practice."</strong>
      <span class="wide-only">" Your own minute book is untouched."</span>
    </p>
    <button class="link" on.click={desk.leave_practice()}>"Leave practice"</button>
  </aside>
}
