// The state of correcting minutes: which form is open, and why it couldn't be saved.
import locale
import widgets/toasts
import ./desk { Volume }
import ./rules/book { BookChanged, BothNamed }
import ./rules/corrections { Correction, Objection, Spot }
import ./rules/meeting { Meeting }
import ./rules/names { BadName }

// What the secretary can pick as being wrong.
pub type Target = text(Spot) | count(position: Size) | spelling | roll

// The meeting is as it was when she picked, since another tab may move on while she types.
pub data Pick { position: Size, meeting: Meeting, target: Target }

// Whom she can respell through the book, and which book that was when she asked.
pub data Roster { members: List<Text>, volume: Volume }

pub var picked: Pick? = none
pub var roster: Roster? = none
pub var complaint: Text? = none

pub fn pick_target(position: Size, target: Target) {
  @picked = Pick { position, meeting: desk.book.meetings[position], target }
  @complaint = none
}

pub fn open_respelling() {
  var members = desk.book.members()
  if members.is_empty() { return report_respelling(none) }
  locale.sort_by(edit members, name => name)
  @roster = Roster { members, volume: desk.showing }
  @complaint = none
}

pub fn close_form() { (@picked, @roster) = (none, none) }

pub fn refuse(reason: Str) { @complaint = reason }

pub fn save(correction: Correction) {
  pick = copy (@picked else return)
  desk.correct(pick.position, pick.meeting, correction) catch failure {
    return refuse(match failure {
      Objection(objection) => Text(objection.reason)
      BadName(bad_name) => bad_name.reason()
    })
  }

  close_form()
}

pub fn respell(name: Str, typed: Str) {
  volume = @roster?.volume else return
  changed = desk.respell(volume, name, typed) catch refusal {
    return refuse(match refusal {
      Objection(objection) => Text(objection.reason)
      BadName(bad_name) => bad_name.reason()
      BookChanged(_) => "Another tab has started or left practice. Close this, and try again."
      BothNamed(both) => {
        "Both names are in the minutes of {both.day.long_date()}."
      }
    })
  }

  close_form()
  report_respelling(changed)
}

fn report_respelling(changed: Size?) {
  count = changed else return toasts.show("Nothing to respell.")
  toasts.show("Respelled in {count.with_noun("meeting", "meetings")}.", kind: :success)
}
