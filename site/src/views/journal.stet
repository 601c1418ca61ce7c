// A running list of what has been recorded, newest first, to check each tap against.
import icons { Icon }
import locale
import ../desk
import ../pad
import ../rules/meeting { Entry, Meeting }
import ../rules/minutes { outcome, person, remark_for }
import ../rules/phrases

pub view Journal(meeting: Meeting) {
  zone = meeting.opening.zone

  <section class="journal">
    <header>
      <h2 class="eyebrow">"So far"</h2>
      if not desk.undone.is_empty() {
        <button class="small" on.click={pad.redo()}><Icon name={icons.redo_2}/>"Redo"</button>
      }
    </header>
    <ol>
      for step, entry in reverse meeting.entries key step {
        <li class.decision={entry.event is :voted(_) | :dropped(_)}>
          <span class="muted">{locale.moment_time(entry.at, zone: zone)}</span>
          <p>{describe(meeting, entry)}</p>
        </li>
      }
      <li>
        <span class="muted">{locale.moment_time(meeting.opening.at, zone: zone)}</span>
        <p>"Called to order."</p>
      </li>
    </ol>
  </section>
}

fn describe(meeting: Meeting, entry: Entry) -> Text {
  subject = entry.top.map(top => phrases.name(meeting.floor, top)) else ""
  match entry.event {
    :moved(proposal, mover) => {
      name = phrases.name(meeting.floor, entry.question_count)
      "{person(mover)} moved {name}: {phrases.proposal_text(proposal)}"
    }
    :seconded(seconder) => "{person(seconder)} seconded {subject}."
    :voted(vote) => "{subject}: {outcome(:voted(vote)).label} {phrases.vote_text(vote)}."
    :dropped(ending) => "{subject}: {outcome(:dropped(ending)).label}."
    else => remark_for(meeting, entry) else "Adjourned."
  }
}
