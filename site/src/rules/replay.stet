// Why a reload, Undo and Redo give back the very same meeting. This is only for proofs, and the
// page runs none of it.
part of meeting

// All that follows from a meeting's opening and its events.
data Standing { floor: Floor, present: List<Text>, phase: Phase }

fn at_opening(opening: Opening) -> Standing? {
  floor = bring_forward(opening.brought_forward) catch _ { return none }
  Standing { floor, present: opening.present, phase: :in_session }
}

fn after_event(before: Standing, event: Event, folding: Folding) -> Standing? {
  var floor = before.floor, present = before.present, phase = before.phase
  apply(edit floor, edit present, edit phase, event, folding) catch _ { return none }
  Standing { floor, present, phase }
}

// How things stand after these entries, or none if they can't have happened.
spec fn replayed(opening: Opening, entries: [Entry]) -> Standing? {
  last = entries.last() else return at_opening(opening)
  before = try replayed(opening, entries[..entries.size - 1])
  if before.phase == :adjourned
      or last.top != before.floor.top()
      or last.question_count != before.floor.questions.size {
    return none
  }

  after_event(before, last.event, last.folding)
}

spec fn has_old_votes_first(entries: [Entry]) -> Bool {
  every step, entry in entries {
    every earlier in 0..step {
      if entry.folding == :verbatim { entries[earlier].folding == :verbatim }
    }
  }
}

// Whether a log holds these entries, and they could have happened.
spec fn is_log_of(log: MeetingLog, entries: [Entry]) -> Bool {
  log.events.size == entries.size
    and replayed(log.opening, entries) is some(standing)
    and can_hold(standing.floor, standing.phase, log.corrections)
    and every step, entry in entries {
      log.events[step] == (entry.at, entry.event)
        and (entry.folding == :one_period) == (log.one_period_from is some(from) and from <= step)
    }
}

proof fn replays_partway(opening: Opening, entries: [Entry]) {
  require replayed(opening, entries) is not none
  claim every count in 0..=entries.size { replayed(opening, entries[..count]) is not none }

  if not entries.is_empty() { replays_partway(opening, entries[..entries.size - 1]) }
}

// Every meeting can be replayed from what's saved of it, and comes back just as it was.
pub proof fn replays_as_saved(meeting: Meeting) {
  claim Meeting.from_stand_in(meeting.stand_in()) == meeting
}

// Undo puts a meeting back just as it was before the event.
pub fn undo_restores(before: Meeting, at: Moment, event: Event, folding: Folding) -> Bool {
  claim result

  var meeting = copy before
  meeting.record(at, event, folding: folding) catch _ { return true }
  _ = meeting.undo()
  meeting == before
}

// Redo, which records the entry that Undo returned, puts it back as it was before the Undo, less
// any corrections.
pub fn redo_restores(before: Meeting) -> Bool {
  claim succeeds and result

  var meeting = copy before
  if meeting.undo() is some(entry) {
    meeting.record(entry.at, entry.event, folding: entry.folding)
  }

  meeting == Meeting { ..before, corrections: Corrections {} }
}
