// The state of correcting minutes: which form is open, and why it couldn't be saved.
import ./desk
import ./rules/corrections { Correction, Spot }
import ./rules/meeting { Meeting }

// What the secretary can pick as being wrong.
pub type Target = text(Spot) | count(position: Size) | spelling | roll

// The meeting is as it was when she picked, since another tab may move on while she types.
pub data Pick { position: Size, meeting: Meeting, target: Target }

pub var picked: Pick? = none
pub var complaint: Text? = none

pub fn open_form(position: Size, target: Target) {
  @picked = Pick { position, meeting: desk.book.meetings[position], target }
  @complaint = none
}

pub fn close_form() { @picked = none }

pub fn refuse(reason: Str) { @complaint = reason }

pub fn save(correction: Correction) {
  pick = copy (@picked else return)
  desk.correct(pick.position, pick.meeting, correction) catch objection {
    return refuse(objection.reason)
  }

  close_form()
}
