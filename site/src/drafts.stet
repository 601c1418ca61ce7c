// What's in a form outlasts it, so that neither an interruption nor a reload costs a half-typed
// motion. Each tab has its own drafts, for one meeting.
import json { Json }
import storage
import ./desk
import ./keys { PadKey }
import ./rules/drafting { Change }
import ./rules/earlier_versions { surviving_taps }
import ./rules/procedure { step_for }
import ./rules/retracing { taps_for }
import ./rules/taps { Placement, Selection }

// What has been typed and tapped in a form.
pub data Filling {
  words: Text = "",
  name: Text = "",
  selection: Selection? = none,
  placement: Placement = :instead,
  // Whether the taps count pieces as they're split today. See rules/earlier_versions.stet.
  counts_each_mark: Bool = false,
}

// Words that were meant for one question mustn't be offered for another, nor taps for another
// wording. So a draft names its question by position and wording.
pub type Subject { meeting: Moment, form: Text, question: (Size, Text)? }
pub Subject is Json

data Drafts { kept: Map<Subject, Filling> = Map() }
Drafts is Json

// Stet's own notice of a failed save would cover a phone's keys. The book has a warning of its own.
live store = storage.slot("drafts", Drafts {}, area: :session, shows_notice: false)

// What a key's form would be about now.
pub fn subject_of(key: PadKey) -> Subject? {
  meeting = try desk.book.open_meeting()
  top = if key is :moved | :note { none } else { meeting.floor.top() }
  Subject {
    meeting: meeting.opening.at,
    form: key.name,
    question: top.map(at => (at, meeting.floor.questions[at].wording)),
  }
}

pub fn get(key: PadKey) -> Filling {
  if subject_of(key) is some(subject) and @store.value.kept.get(subject) is some(filling) {
    return Filling { ..filling, selection: sure_taps(filling, subject) }
  }

  undone_filling(key) else Filling {}
}

fn sure_taps(filling: Filling, subject: Subject) -> Selection? {
  if filling.counts_each_mark { return filling.selection }
  surviving_taps(try filling.selection, (try subject.question).1)
}

// After an Undo, its form is filled in again, so that a slip can be mended without retyping.
fn undone_filling(key: PadKey) -> Filling? {
  event = (try desk.undone.last()).event
  if not key.can_take(step_for(event)) { return none }
  match event {
    :moved(proposal, name) => {
      words = proposal.words
      passage = proposal.passage else return Filling { words, name }
      (selection, placement) = taps_for(Change { passage, words })
      Filling { words, name, selection, placement }
    }
    :point_raised(point) => Filling { words: point.words, name: point.raised_by }
    :noted(words) => Filling { words }
    else => none
  }
}

pub fn set(key: PadKey, filling: Filling) {
  subject = subject_of(key) else return
  @store.change(it => {
    it.kept.retain((other, _) => other.meeting == subject.meeting)
    it.kept[subject] = Filling { ..filling, counts_each_mark: true }
  })
}

pub fn forget(subject: Subject) { _ = @store.change(it => it.kept.swap_remove(subject)) }

// A name or a tap with no words was a false start, and mustn't stick to the next motion.
pub fn forget_false_starts() {
  @store.change(it => it.kept.retain((_, filling) => not filling.words.is_blank()))
}
