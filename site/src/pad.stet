// The keypad's state: which form is open, and which key was refused.
import widgets/toasts
import ./desk
import ./drafts
import ./keys { PadKey }
import ./rules/event { Event }
import ./screens

pub var open_form: PadKey? = none

// The key that was just pressed in vain, so that the display can say why.
var refused: PadKey? = none

pub live complaint = complaint_about(@refused)

fn complaint_about(pressed: PadKey?) -> Text? {
  key = try pressed
  "{key.label}: {(try desk.book.refusal(key.step)).reason}"
}

pub fn press(key: PadKey) {
  @refused = none
  if desk.book.refusal(key.step) is not none {
    @refused = key
  } else if key == :no_second {
    record(:dropped(:unseconded))
  } else if key == :resumed {
    record(:resumed)
  } else {
    drafts.forget_false_starts()
    @open_form = key
  }
}

pub fn record(event: Event) {
  drafted = if @open_form is some(key) { drafts.subject_of(key) } else { none }
  desk.record(event) catch refusal { return toasts.show(refusal.reason, kind: :error) }
  @open_form = none
  if drafted is some(subject) { drafts.forget(subject) }
  if desk.book.open_meeting() is none { screens.show(:minutes) }
}

// These don't come from a form, so one that's open keeps its words.
pub fn take_up(root: Size) {
  @open_form = none
  record(:taken_up(root))
}

pub fn approve(position: Size) {
  approval = desk.book.approval_to_record(position) else return
  @open_form = none
  record(:approved(approval))
}

pub fn redo() {
  desk.redo() catch refusal { toasts.show(refusal.reason, kind: :error) }
}

pub fn close_form() {
  if replace(edit @open_form, none) is some(key) { Window.focus("key-{key.name}") }
}

// If another tab moves the meeting on, an open form would be about the wrong question.
task follow_the_meeting {
  restart on desk.book.meetings.last()

  (@open_form, @refused) = (none, none)
}
