// The earlier minutes that await approval, newest first.
import locale
import ../desk
import ../pad
import ../screens

const max_unfolded = 3

pub view Unapproved() {
  var is_unfolded = false
  live awaiting = desk.book.awaiting_approval()

  if @awaiting.is_empty() { return }

  refusal = desk.book.refusal(:approve)
  shown = if @is_unfolded { @awaiting.size } else { min(@awaiting.size, max_unfolded) }

  <section class="unapproved">
    <header>
      <h2 class="eyebrow">"Minutes awaiting approval"</h2>
      if refusal is some(refused) { <small class="muted">{refused.reason}</small> }
    </header>
    <ul>
      for position in @awaiting[..shown] key position {
        opening = desk.book.meetings[position].opening
        <Row position={position} at={opening.at} zone={opening.zone} is_dark={refusal is not none}/>
      }
    </ul>
    if @awaiting.size > max_unfolded {
      <button
        class="ghost fold"
        aria-expanded={@is_unfolded}
        on.click={@is_unfolded = not @is_unfolded}
      >
        if @is_unfolded { "Show fewer" } else { "Show {@awaiting.size - shown} more" }
      </button>
    }
  </section>
}

view Row(position: Size, at: Moment, zone: Str, is_dark: Bool) {
  date = locale.moment_date(at, :long, zone)

  <li class="paper">
    <button class="link" on.click={screens.show_minutes(position)}>"Minutes of {date}"</button>
    <button
      aria-label="Approve the minutes of {date}"
      disabled={is_dark}
      on.click={pad.approve(position)}
    >
      "Approve"
    </button>
  </li>
}
