// The state of correcting minutes: which form is open, and why it couldn't be saved.
import ./desk
import ./rules/corrections { Correction, Objection, Spot }
import ./rules/meeting { Meeting }
import ./rules/names { BadName }

// What the secretary can pick as being wrong.
pub type Target = text(Spot) | count(position: Size) | spelling | roll

// The meeting is as it was when she picked, since another tab may move on while she types.
pub data Pick { position: Size, meeting: Meeting, target: Target }

pub var picked: Pick? = none
pub var complaint: Text? = none

pub fn pick_target(position: Size, target: Target) {
  @picked = Pick { position, meeting: desk.book.meetings[position], target }
  @complaint = none
}

pub fn close_form() { @picked = none }

pub fn refuse(reason: Str) { @complaint = reason }

pub fn save(correction: Correction) {
  pick = copy (@picked else return)
  desk.correct(pick.position, pick.meeting, correction) catch failure {
    return refuse(match failure {
      Objection(objection) => Text(objection.reason)
      BadName(bad_name) => bad_name.reason()
    })
  }

  close_form()
}
