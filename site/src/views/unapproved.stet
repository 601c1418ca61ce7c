// The earlier minutes that await approval, newest first.
import ../desk
import ../pad
import ../rules/day { Day }
import ../screens

const max_unfolded = 3

pub view Unapproved() {
  var is_unfolded = false
  live awaiting = desk.book.awaiting_approval()

  if @awaiting.is_empty() { return }

  refusal = desk.book.refusal(:approve)
  shown = if @is_unfolded { @awaiting.size } else { min(@awaiting.size, max_unfolded) }

  <section class="unapproved">
    <header>
      <h2 class="eyebrow">"Minutes awaiting approval"</h2>
      if refusal is some(refused) { <small class="muted">{refused.reason}</small> }
    </header>
    <ul>
      for position in @awaiting[..shown] key position {
        day = desk.book.meetings[position].opening.day()
        <Row position={position} day={day} is_dark={refusal is not none}/>
      }
    </ul>
    if @awaiting.size > max_unfolded {
      <button
        class="ghost fold"
        aria-expanded={@is_unfolded}
        on.click={@is_unfolded = not @is_unfolded}
      >
        if @is_unfolded { "Show fewer" } else { "Show {@awaiting.size - shown} more" }
      </button>
    }
  </section>
}

view Row(position: Size, day: Day, is_dark: Bool) {
  date = day.long_date()

  <li class="paper">
    <button class="link" on.click={screens.show_minutes(position)}>"Minutes of {date}"</button>
    <button
      aria-label="Approve the minutes of {date}"
      disabled={is_dark}
      on.click={pad.approve(position)}
    >
      "Approve"
    </button>
  </li>
}
