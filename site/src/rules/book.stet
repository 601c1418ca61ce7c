// A club's minute book: its officers, its rules and all of its meetings.
import json { Json }
import ./business { Business, carried_over, holds_just }
import ./bylaws { Bylaws }
import ./corrections { Correction, Objection }
import ./day { Day }
import ./earlier_versions { Folding }
import ./event { Approval, Event }
import ./meeting { Entry, Meeting, Opening, differs_only_in_names, fits, is_recorded }
import ./names { Member, check_name, distinct, without_suffixes }
import ./procedure { Refusal, Step, step_for }
import ./wording { tidy }

part approving
part regulars
part respelling

// A yes, or a form, came too late: the book is no longer as it was when she was asked.
pub data BookChanged {}

pub data Club { name: Text = "", chair: Text = "", secretary: Text = "" }

// The meetings are in the order that they were held, and only the latest one's record ever changes.
pub data Book {
  club: Club = Club {},
  bylaws: Bylaws,
  meetings: List<Meeting> = [],
  // The position of the meeting that each correction was made to, in order. This tells which came
  // after a call to order, whatever the clock said.
  corrected: List<Size> = [],
  // What a roll offers in place of a name in some minutes, by the meeting's position and that name.
  // regulars.stet says why.
  roll_spellings: Map<(Size, Text), Text> = Map(),
}

Book is Json

pub fn Book.new() -> Book { Book { bylaws: Bylaws.standard() } }

pub fn Book.open_meeting(self) -> read Meeting? {
  latest = try @meetings.last()
  if latest.is_adjourned() { return none }
  latest
}

pub fn Book.carried_over(self) -> List<Business> {
  carried_over((@meetings.last() else return []).renamed_floor())
}

// This does nothing if a meeting is already open.
pub fn Book.call_to_order(edit self, at: Moment, zone: Str, present: [Text]) {
  claim never panics
  claim identical(self, Book { ..old self, meetings: @meetings })
  claim every index, meeting in old @meetings { identical(@meetings[index], meeting) }
  claim keeps_approved_minutes(old self, self)

  // The new meeting starts with just the business that the last one carried over, under the
  // names that its minutes give now.
  spec held = old @meetings
  claim if held.last() is some(last) and not last.is_adjourned() {
    @meetings.size == held.size
  } else {
    @meetings.size == held.size + 1
      and @meetings.last() is some(opened)
      and opened.phase == :in_session
      and opened.entries.is_empty()
      and if held.last() is some(last) {
        holds_just(opened.floor, carried_over(last.renamed_floor()))
      } else {
        opened.floor.questions.is_empty()
      }
  }

  if @open_meeting() is not none { return }
  opening = Opening {
    club: @club.name.trim(),
    at,
    zone,
    chair: @club.chair.trim(),
    secretary: @club.secretary.trim(),
    present,
    brought_forward: @carried_over(),
    corrections_before: @corrected.size,
  }

  @meetings.push(Meeting(opening) catch _ { panic("business that was carried over didn't fit") })
}

pub fn Book.refusal(self, step: Step) -> Refusal? {
  procedure.refusal(@bylaws, @meetings.last() else return :no_meeting, step)
}

spec fn changes_only_the_latest(before: Book, after: Book) -> Bool {
  identical(after, Book { ..before, meetings: after.meetings })
    and after.meetings.size == before.meetings.size
    and every at in 0..before.meetings.size - 1 {
      identical(after.meetings[at], before.meetings[at])
    }
}

// Records an event in the open meeting, if the club's rules allow it.
pub fn Book.record(edit self, at: Moment, event: Event, folding: Folding = :one_period) {
  // An event is recorded just when it's allowed and fits the floor. A refused one changes nothing.
  claim succeeds
    == (old @refusal(step_for(event)) is none
      and old @meetings.last() is some(latest)
      and latest.can_fold(folding)
      and fits(latest.floor, event)
      and not old @is_outdated(event))
  claim if fails {
    identical(self, old self)
  } else {
    old @meetings.last() is some(before)
      and @meetings.last() is some(after)
      and is_recorded(before, after, at, event, folding)
  }

  claim changes_only_the_latest(old self, self)
  claim keeps_approved_minutes(old self, self)

  // Without a quorum, no business is settled, except by the chair's ruling or by withdrawing what
  // nobody has seconded.
  claim if old @meetings.last() is some(before)
      and @meetings.last() is some(after)
      and before.present.size < @bylaws.quorum {
    every position, question in before.floor.questions {
      if before.floor.questions[question.root].kind() == :main and question.is_unfinished() {
        after.floor.questions[position].is_unfinished()
          or event is :ruled(:out_of_order) | :dropped(:ruled_out)
          or (event == :dropped(:withdrawn) and question.seconder is none)
      }
    }
  }

  // Minutes are approved once, by a later meeting, and under that meeting's date.
  claim if succeeds and event is :approved(approval) {
    opening = @meetings[@meetings.size - 1].opening
    old @stamp_on(approval.position) is none
      and @stamp_on(approval.position) == Stamp {
        day: Day { at: opening.at, zone: opening.zone },
        is_corrected: approval.is_corrected,
      }
  }

  // It's the club's own rules that are asked, and about this very event.
  claim if event is :moved(proposal, _) and not @bylaws.rule(proposal.kind).is_allowed { fails }
  claim if old @meetings.last() is some(latest) and latest.can_fold(folding) {
    match event {
      :voted(_) => succeeds == (procedure.refusal(@bylaws, latest, :vote) is none)
      :adjourned => succeeds == (latest.phase is :in_session | :in_recess)
      else => true
    }
  }

  if @refusal(step_for(event)) is some(refusal) { fail refusal }
  if @is_outdated(event) { fail Refusal.not_awaiting }
  @meetings[@meetings.size - 1].record(at, event, folding: folding) catch _ {
    fail Refusal.does_not_fit
  }
}

spec fn is_taken_back(before: Meeting, after: Meeting, entry: Entry?) -> Bool {
  entry == before.entries.last()
    and after.opening == before.opening
    and after.entries == before.entries[..max(0, before.entries.size - 1)]
    and not after.has_corrections()
}

// Takes back the open meeting's last event.
pub fn Book.undo(edit self) -> Entry? {
  claim never panics
  claim changes_only_the_latest(old self, self)
  claim keeps_approved_minutes(old self, self)

  // Undo never reopens a meeting.
  claim if old @meetings.last() is some(latest) and latest.is_adjourned() {
    result is none and identical(self, old self)
  }

  claim if old @meetings.last() is some(before) and @meetings.last() is some(after) {
    before.is_adjourned() or is_taken_back(before, after, result)
  }

  if @open_meeting() is none { return none }
  @meetings[@meetings.size - 1].undo()
}

// Takes back the event that adjourned a meeting, and its corrections, if that meeting is still the
// latest, and is just as it was when it was asked about.
pub fn Book.reopen(edit self, position: Int, asked: Meeting) -> Entry {
  claim never panics
  claim changes_only_the_latest(old self, self)
  claim keeps_approved_minutes(old self, self)
  claim if asked.is_adjourned()
      and old @meetings.get(position) == asked
      and old @meetings.get(position + 1) is none {
    succeeds
      and @meetings.last() is some(after)
      and not after.is_adjourned()
      and is_taken_back(asked, after, result)
  } else {
    fails and identical(self, old self)
  }

  is_latest = position == @meetings.size - 1 and @meetings.last() == asked
  if not (is_latest and asked.is_adjourned()) { fail BookChanged {} }
  @meetings[position].undo() else panic("no event adjourned the meeting")
}

// Drops the latest meeting, if it's the one that was asked about and has given just the approvals
// that were mentioned.
pub fn Book.discard(edit self, opening: Opening, approvals: [Approval]) {
  claim keeps_approved_minutes(old self, self)
  claim succeeds
    == (old @meetings.last() is some(latest)
      and latest.opening == opening
      and latest.approvals() == approvals)
  claim identical(self, Book { ..old self, meetings: @meetings, roll_spellings: @roll_spellings })
  claim @meetings == (old @meetings)[..old @meetings.size - (if succeeds { 1 } else { 0 })]

  // Just that meeting's spellings go with it, so the next one doesn't inherit them.
  claim if fails { identical(self, old self) }
  claim if succeeds {
    every place: (Size, Text) {
      @roll_spellings.get(place)
        == if place.0 == @meetings.size { none } else { (old @roll_spellings).get(place) }
    }
  }

  latest = @meetings.last() else fail BookChanged {}
  if latest.opening != opening or latest.approvals() != approvals { fail BookChanged {} }
  @meetings.pop()
  discarded = @meetings.size
  @roll_spellings.retain((place, _) => place.0 != discarded)
}

// Puts a backup in the book's place, if the book is just as it was when it was asked about.
pub fn Book.restore(edit self, asked: Book, backup: Book) {
  claim succeeds == (old self == asked)
  claim identical(self, if succeeds { backup } else { old self })

  if self != asked { fail BookChanged {} }
  self = backup
}

// Corrects a meeting's minutes, if it still has the record that it had when they were looked at.
// Returns false if they already read that way.
pub fn Book.correct(edit self, position: Size, seen: Meeting, correction: Correction) -> Bool {
  claim if fails or not result { identical(self, old self) }
  claim if old @stamp_on(position) is not none { fails }
  claim keeps_approved_minutes(old self, self)

  // No meeting's record changes, and no other meeting's minutes do.
  claim identical(self, Book { ..old self, meetings: @meetings, corrected: @corrected })
  claim @meetings.size == old @meetings.size and every at, was in old @meetings {
    now = @meetings[at]
    if at == position {
      now.opening == was.opening and now.entries == was.entries and now.floor == was.floor
    } else {
      identical(now, was)
    }
  }

  claim every at in 0..@meetings.size { @stamp_on(at) == (old self).stamp_on(at) }

  // Until the minutes are approved, a count is taken just when it gives the same result.
  claim if correction is :count(at, tally)
      and old @meetings.get(position) == seen
      and seen.is_adjourned()
      and old @stamp_on(position) is none
      and seen.floor.questions.get(at)?.status is some(:voted(:counted(recorded, threshold))) {
    succeeds == (tally.meets(threshold) == recorded.meets(threshold))
      and (fails or @meetings[position].corrected_count(at) == tally)
  }

  if not (@meetings.get(position) is some(meeting) and meeting.has_same_record(seen)) {
    fail Objection.has_changed
  }

  if @stamp_on(position) is not none { fail Objection.approved }
  if not @meetings[position].correct(correction) { return false }
  @corrected.push(position)
  true
}
