// The first screen's introduction, with one real vote to try. Nothing here is saved.
import ../rules/sample { practice_book }
import ../rules/vote { Vote }
import ./stack { Stack }

pub view Welcome() {
  var book = practice_book(Clock.now(), "")
  var verdict: Vote? = none

  fn decide(vote: Vote) {
    @book.record(Clock.now(), :voted(vote)) catch _ { panic("the sample isn't ready for a vote") }
    @verdict = vote
  }

  fn start_over() {
    _ = @book.undo()
    @verdict = none
  }

  <section class="welcome">
    <h2>"“What exactly are we voting on?”"</h2>
    <p class="lead">
      "Tap moved, seconded, amended or voted, and type only the new words. "
      "The exact question is always on top, and the minutes are written when you adjourn."
    </p>
    <div class="row" tabindex="-1">
      if @verdict is some(vote) {
        <strong role="status">
          if vote.is_carried() {
            "The new words are folded in."
          } else {
            "The motion stands as it was."
          }
        </strong>
        <button on.click={start_over()}>"Take it back"</button>
      } else {
        <strong>"Try this vote:"</strong>
        <button on.click={decide(:voice(true))}>"It carries"</button>
        <button on.click={decide(:voice(false))}>"It fails"</button>
      }
    </div>
    <Stack meeting={@book.meetings[0]} bylaws={@book.bylaws}/>
  </section>
}
