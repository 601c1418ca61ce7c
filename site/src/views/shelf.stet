// The business that has been put off, or brought forward from the last meeting.
import ../desk
import ../pad
import ../rules/business { Business, business_for }
import ../rules/meeting { Meeting }
import ../rules/minutes { is_brought_forward }
import ../rules/phrases

pub view Shelf(meeting: Meeting) {
  floor = meeting.floor
  waiting = floor.positions_where(it => it.kind() == :main and it.status is :waiting(_))

  if waiting.is_empty() { return }

  refusal = desk.book.refusal(:take_up)

  <section class="shelf">
    <header>
      <h2 class="eyebrow">"Waiting to be taken up"</h2>
      if refusal is some(refused) { <small class="muted">{refused.reason}</small> }
    </header>
    <ul>
      for at in waiting key at {
        name = phrases.name(floor, at)
        business = business_for(floor, floor.questions[at])
        origin = if is_brought_forward(meeting, at) { ", brought forward" } else { "" }
        <li class="paper">
          <BusinessSummary
            business={business}
            caption="{name}{origin} · {phrases.delay_text(business.delay)}"
          />
          <button
            aria-label="Take up {name}"
            disabled={refusal is not none}
            on.click={pad.take_up(at)}
          >
            "Take up"
          </button>
        </li>
      }
    </ul>
  </section>
}

pub view BusinessSummary(business: Business, caption: Str) {
  <div class="business">
    <p class="wording">{business.motion.proposal.words}</p>
    <small class="muted">{caption}</small>
    for index, line in phrases.open_amendments(business) key index {
      <small class="muted">{line}</small>
    }
  </div>
}
