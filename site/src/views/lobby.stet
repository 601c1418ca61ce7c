// What shows between meetings.
import icons { Icon }
import json { Json }
import storage
import widgets/dialog
import widgets/toasts
import ../desk
import ../rules/book { BookChanged, Club }
import ../rules/meeting { Meeting }
import ../rules/report { closing_sentence, leftovers }
import ./roll { Roll, admit_or_complain }
import ./shelf { BusinessSummary }
import ./welcome { Welcome }

pub view Lobby() {
  <div class="lobby">
    if desk.book.meetings.last() is some(last) { <SinceLastTime last={last}/> } else { <Welcome/> }
    <div class="stack">
      <CallToOrder club={desk.book.club}/>
      if not desk.is_practice {
        <button class="large" on.click={desk.start_practice()}>"Try a practice meeting"</button>
      }
      <p class="muted fine-print">"Everything stays in this browser. Nothing is sent anywhere."</p>
    </div>
  </div>
}

// The names that have been taken so far, which are kept through a reload.
data RollCall { present: List<Text> = [] }
RollCall is Json

view CallToOrder(club: Club) {
  live roll = storage.slot(
    if desk.is_practice { "practice-roll" } else { "roll" },
    RollCall {},
    area: :session,
    shows_notice: false,
  )
  live present = @roll.value.present

  fn open_meeting() {
    // An earlier version of the page may have begun this roll.
    desk.call_to_order(@present.filter(entry => admit_or_complain(entry)))
    @roll.set(RollCall {})
  }

  <section class="paper stack">
    <h2>"Open a meeting"</h2>
    <label>
      "Club" <input value={club.name} on.input={desk.set_club(Club { ..club, name: value })}/>
    </label>
    <div class="officers">
      <label>
        "Chair" <input value={club.chair} on.input={desk.set_club(Club { ..club, chair: value })}/>
      </label>
      <label>
        "Secretary"
        <input value={club.secretary} on.input={desk.set_club(Club { ..club, secretary: value })}/>
      </label>
    </div>
    <Roll
      present={@present}
      regulars={desk.book.regulars()}
      on.change={@roll.set(RollCall { present: value })}
    />
    quorum = desk.book.bylaws.quorum
    <small class="muted">
      if quorum == 0 {
        "Any of these can be left blank."
      } else {
        "{@present.size} present. A quorum is {quorum}."
      }
    </small>
    <button class="primary large" on.click={open_meeting()}>
      <Icon name={icons.gavel}/>"Call to order"
    </button>
  </section>
}

view SinceLastTime(last: Meeting) {
  waiting = leftovers(last)

  <section class="stack">
    <h2>"Carried over from {last.opening.day().long_date()}"</h2>
    if waiting.is_empty() {
      <p class="paper muted">"Nothing. The next meeting starts with a clean slate."</p>
    }
    for index, leftover in waiting key index {
      <div class="paper">
        <BusinessSummary business={leftover.business} caption={leftover.reason}/>
      </div>
    }
    <p class="muted">
      "Adjourned too soon? "
      <button class="link" on.click={reopen(last)}>"Reopen that meeting"</button>
    </p>
  </section>
}

action reopen(latest: Meeting) {
  skip if running

  (volume, position) = (desk.showing, desk.book.meetings.size - 1)
  title = "Reopen the meeting of {latest.opening.day().long_date()}?"
  var detail = "{closing_sentence(latest)} Adjourning again records a new time."
  if latest.has_corrections() { detail.add(" Its corrections will be dropped.") }
  if await dialog.confirm(title, detail: detail, accept: "Reopen", is_destructive: true) {
    desk.reopen(volume, position, latest) catch BookChanged(_) {
      toasts.show("That meeting wasn’t reopened, since its book has changed.", kind: :error)
    }
  }
}
