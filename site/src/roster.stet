// The state of respelling a member through the book: whom its form offers, and why it couldn't be
// saved.
import locale
import widgets/toasts
import ./desk { Volume }
import ./rules/book { BookChanged, RespellingRefusal }
import ./rules/corrections { Objection }
import ./rules/names { BadName }

// Whom she can respell, and which book that was when she asked.
pub data Roster { members: List<Text>, volume: Volume }

pub var offered: Roster? = none
pub var complaint: Text? = none

pub fn open() {
  var members = desk.book.members()
  if members.is_empty() { return report(none) }
  locale.sort_by(edit members, name => name)
  @offered = Roster { members, volume: desk.showing }
  @complaint = none
}

pub fn close_form() { @offered = none }

pub fn respell(name: Str, typed: Str) {
  volume = @offered?.volume else return
  changed = desk.respell(volume, name, typed) catch failure {
    @complaint = match failure {
      RespellingRefusal(refusal) => refusal.reason()
      BadName(bad_name) => bad_name.reason()
      Objection(objection) => Text(objection.reason)
      BookChanged(_) => "Another tab has started or left practice. Close this, and try again."
    }

    return
  }

  close_form()
  report(changed)
}

fn report(changed: Size?) {
  count = changed else return toasts.show("Nothing to respell.")
  toasts.show("Respelled in {count.with_noun("meeting", "meetings")}.", kind: :success)
}
