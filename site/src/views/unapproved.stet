// The earlier minutes that await approval, newest first.
import locale
import ../desk
import ../pad
import ../screens

const max_unfolded = 3

pub view Unapproved() {
  live awaiting = desk.book.awaiting_approval()

  if @awaiting.is_empty() { return }

  refusal = desk.book.refusal(:approve)
  fold = min(@awaiting.size, max_unfolded)

  <section class="unapproved">
    <header>
      <h2 class="eyebrow">"Minutes awaiting approval"</h2>
      if refusal is some(refused) { <small class="muted">{refused.reason}</small> }
    </header>
    <Rows positions={@awaiting[..fold]} is_dark={refusal is not none}/>
    if @awaiting.size > fold {
      <details>
        <summary>"{@awaiting.size - fold} more"</summary>
        <Rows positions={@awaiting[fold..]} is_dark={refusal is not none}/>
      </details>
    }
  </section>
}

view Rows(positions: List<Size>, is_dark: Bool) {
  <ul>
    for position in positions key position {
      opening = (desk.book.meetings.get(position) else continue).opening
      <Row position={position} at={opening.at} zone={opening.zone} is_dark={is_dark}/>
    }
  </ul>
}

view Row(position: Size, at: Moment, zone: Str, is_dark: Bool) {
  date = locale.moment_date(at, :long, zone)

  <li class="paper">
    <button class="link" on.click={screens.show_minutes(position)}>"Minutes of {date}"</button>
    <button
      aria-label="Approve the minutes of {date}"
      disabled={is_dark}
      on.click={pad.approve(position)}
    >
      "Approve"
    </button>
  </li>
}
