// The keypad's state: which form is open, and what has been typed in it.
import widgets/toasts
import ./desk
import ./keys { PadKey }
import ./rules/drafting { Change, Placement, Selection, taps_for }
import ./rules/event { Event }
import ./rules/procedure { step_for }
import ./screens

pub var open_form: PadKey? = none

// The key that was just pressed in vain, so that the display can say why.
var refused: PadKey? = none

pub live complaint = complaint_about(@refused)

// What has been typed and tapped in a form.
pub data Filling {
  words: Text = "",
  name: Text = "",
  selection: Selection? = none,
  placement: Placement = :instead,
}

// These outlast their form, so that an interruption doesn't cost a half-typed motion.
var drafts = Map<PadKey, Filling>()

fn complaint_about(pressed: PadKey?) -> Text? {
  key = try pressed
  "{key.label}: {(try desk.book.refusal(key.step)).reason}"
}

pub fn press(key: PadKey) {
  @refused = none
  if desk.book.refusal(key.step) is not none {
    @refused = key
  } else if key == :no_second {
    record(:dropped(:unseconded))
  } else if key == :resumed {
    record(:resumed)
  } else {
    // A name or a tap with no words was a false start, and mustn't stick to the next motion.
    @drafts.retain((_, kept) => not kept.words.is_blank())
    @open_form = key
  }
}

pub fn draft(key: PadKey) -> Filling { @drafts.get(key) else undone_filling(key) else Filling {} }

// After an Undo, its form is filled in again, so that a slip can be mended without retyping.
fn undone_filling(key: PadKey) -> Filling? {
  event = (try desk.undone.last()).event
  if not key.can_take(step_for(event)) { return none }
  match event {
    :moved(proposal, name) => {
      words = proposal.words
      passage = proposal.passage else return Filling { words, name }
      (selection, placement) = taps_for(Change { passage, words })
      Filling { words, name, selection, placement }
    }
    :point_raised(point) => Filling { words: point.words, name: point.raised_by }
    :noted(words) => Filling { words }
    else => none
  }
}

pub fn set_draft(key: PadKey, filling: Filling) { @drafts[key] = filling }

pub fn record(event: Event) {
  desk.record(event) catch refusal { return toasts.show(refusal.reason, kind: :error) }
  if replace(edit @open_form, none) is some(key) { @drafts.swap_remove(key) }
  if desk.book.open_meeting() is none { screens.show(:minutes) }
}

// This doesn't come from a form, so one that's open keeps its words.
pub fn take_up(root: Size) {
  @open_form = none
  record(:taken_up(root))
}

pub fn redo() {
  desk.redo() catch refusal { toasts.show(refusal.reason, kind: :error) }
}

pub fn close_form() {
  if replace(edit @open_form, none) is some(key) { Window.focus("key-{key.name}") }
}

// If another tab moves the meeting on, an open form would be about the wrong question.
task follow_the_meeting {
  restart on desk.book.meetings.last()

  (@open_form, @refused) = (none, none)
}

// Words that were meant for one question mustn't be offered for another.
task forget_drafts_about_the_question {
  restart on desk.book.open_meeting().map(meeting => meeting.floor.stack())

  @drafts.retain((key, _) => key is :moved | :note)
}

task forget_practice_drafts {
  restart on desk.is_practice

  @drafts.clear()
}
