// Where a member is respelled through the whole book.
import ../roster
import ../rules/book { RespellingRefusal }

pub view Members(is_dark: Bool) {
  <section class="paper stack">
    <h2>"Members"</h2>
    <p class="muted">
      "Mend a misspelled name on the next roll, and in all the minutes that aren’t yet approved."
    </p>
    <div class="row">
      <button disabled={is_dark} on.click={roster.open()}>"Respell a member"</button>
      if is_dark {
        <small class="muted">{RespellingRefusal.meeting_is_open.reason()}</small>
      }
    </div>
  </section>
}
