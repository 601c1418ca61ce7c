// The form for members who arrive late or leave early.
import ../desk
import ../pad
import ../rules/meeting { Meeting }
import ../views/roll { Roll }
import ./parts { Form }

pub view AttendanceForm(meeting: Meeting) {
  var present = meeting.present

  fn submit() {
    arrived = @present.filter(name => not meeting.present.has(name))
    left = meeting.present.filter(name => not @present.has(name))
    if arrived.is_empty() and left.is_empty() { return pad.close_form() }
    pad.record(:attendance(arrived, left))
  }

  <Form title="Arrivals and departures" on.submit={submit()}>
    <Roll present={@present} regulars={desk.book.regulars()} on.change={@present = value}/>
    <button class="primary" autofocus>"Record who’s here"</button>
  </Form>
}
