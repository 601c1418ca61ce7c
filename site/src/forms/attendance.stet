// The form for members who arrive late or leave early.
import ../desk
import ../pad
import ../rules/meeting { Meeting }
import ../rules/names { members_not_in }
import ../views/roll { Roll }
import ./parts { PadForm }

pub view AttendanceForm(meeting: Meeting) {
  var present = meeting.present

  fn submit() {
    arrived = members_not_in(@present, meeting.present)
    left = members_not_in(meeting.present, @present)
    if arrived.is_empty() and left.is_empty() { return pad.close_form() }
    pad.record(:attendance(arrived, left))
  }

  <PadForm title="Arrivals and departures" on.submit={submit()}>
    <Roll
      present={@present}
      recorded={meeting.present}
      regulars={desk.book.regulars()}
      on.change={@present = value}
    />
    <button class="primary" autofocus>"Record who’s here"</button>
  </PadForm>
}
