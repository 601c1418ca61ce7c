// A meeting is how it opened, the events since, and any corrections to its minutes. All else
// follows from those, so they're all that's saved, and Undo is the same meeting without its last
// event.
import json { Json }
import ./business { Business, bring_forward }
import ./corrections { Correction, Corrections, Objection, Spot }
import ./day { Day }
import ./earlier_versions { Folding }
import ./event { Approval, Event, Point }
import ./floor { Floor, OutOfOrder, has_decided }
import ./names { Member, check_name, distinct, members_not_in, share_a_member }
import ./question { Question, Status }
import ./vote { Tally, Vote }
import ./wording { tidy }

part overlay
part correction_rules
part effects
part replay

pub data Opening {
  club: Text,
  at: Moment,
  // The time zone where the meeting was held, so that its minutes read the same anywhere.
  zone: Text = "",
  chair: Text = "",
  secretary: Text = "",
  present: List<Text> = [],
  brought_forward: List<Business> = [],
  // How many corrections the book had had by then.
  corrections_before: Size = 0,
}

Opening is Json

pub fn Opening.day(self) -> Day { Day { at: @at, zone: @zone } }

pub type Phase = in_session | point_of_order(Point) | in_recess | adjourned

pub data Entry {
  at: Moment,
  event: Event,
  folding: Folding,
  // The top of the stack, and how many questions there were, just before the event.
  top: Size?,
  question_count: Size,
}

pub fn Entry.moves(self, position: Size) -> Bool {
  @event is :moved(_, _) and @question_count == position
}

pub fn Entry.brings_up(self, root: Size) -> Bool { @moves(root) or @event == :taken_up(root) }

pub type Meeting {
  pub readonly opening: Opening,
  pub readonly floor: Floor,
  pub readonly present: List<Text>,
  pub readonly entries: List<Entry> = [],
  pub readonly phase: Phase = :in_session,
  pub readonly corrections: Corrections = Corrections {},
}
  // A meeting is always just what replaying its entries would give.
  claim replayed(@opening, @entries) == Standing { floor: @floor, present: @present, phase: @phase }
  claim has_old_votes_first(@entries)
  claim can_hold(@floor, @phase, @corrections)
  // Business that has come up at this meeting only waits again if the meeting votes for that.
  claim every question in @floor.questions {
    if question.status is :waiting(delay)
        and @entries.any(entry => entry.brings_up(question.root)) {
      has_decided(@floor, question.root, delay)
    }
  }

// Only an adjourned meeting has corrections, and none of them overturns a vote.
fn can_hold(floor: Floor, phase: Phase, corrections: Corrections) -> Bool {
  if phase != :adjourned { return corrections == Corrections {} }
  corrections.counts.all((at, tally) => keeps_result(floor, at, tally))
}

pub fn Meeting.new(opening: Opening) -> Meeting {
  Meeting { opening, floor: bring_forward(opening.brought_forward), present: opening.present }
}

pub fn Meeting.is_adjourned(self) -> Bool { @phase is :adjourned }

// An old event can't follow a new one, since a saved meeting only says where the new ones begin.
pub fn Meeting.can_fold(self, folding: Folding) -> Bool {
  claim if folding == :one_period { result }

  folding == :one_period or @entries.last()?.folding != :one_period
}

// Whether an item of business was moved or taken up here, and not just brought forward.
pub fn Meeting.has_reached(self, root: Size) -> Bool {
  claim result == any entry in @entries {
    entry.event == :taken_up(root) or (entry.event is :moved(_, _) and entry.question_count == root)
  }

  @entries.any(entry => entry.brings_up(root))
}

// The approvals that this meeting has given to earlier minutes.
pub fn Meeting.approvals(self) -> List<Approval> {
  @entries.filter_map(entry => if entry.event is :approved(approval) {
    some(approval)
  } else {
    none
  })
}

// The position of the question that the latest event settled, if it settled one.
pub fn Meeting.just_settled(self) -> Size? {
  last = try @entries.last()
  if last.event is :voted(_) | :dropped(_) | :ruled(:out_of_order) { last.top } else { none }
}

// This doesn't ask the club's rules, since a meeting has to replay after those have changed.
pub fn Meeting.record(edit self, at: Moment, event: Event, folding: Folding = :one_period) {
  claim succeeds == (not old @is_adjourned() and old @can_fold(folding) and fits(old @floor, event))
  claim if fails {
    identical(self, old self)
  } else {
    is_recorded(old self, self, at, event, folding)
  }

  // A vote that carries is the only event that can change any wording.
  claim if not (event is :voted(vote) and vote.is_carried()) {
    every i, question in old @floor.questions { @floor.questions[i].wording == question.wording }
  }

  // No event loses a question, or changes the outcome or the wording of one that's settled.
  claim every i, question in old @floor.questions {
    i < @floor.questions.size
      and if question.status is :voted(_) | :dropped(_) {
        @floor.questions[i].status == question.status
          and @floor.questions[i].wording == question.wording
      }
  }

  // Each motion that's recorded becomes one question, and nothing else does.
  claim if succeeds {
    @floor.questions.size == old @floor.questions.size + (if event is :moved(_, _) { 1 } else { 0 })
  }

  // It goes on top, in the mover's own words.
  claim if succeeds and event is :moved(proposal, mover) {
    @floor.top() == old @floor.questions.size
      and @floor.current() is some(question)
      and question.moved == proposal
      and question.wording == proposal.words
      and question.mover == mover
      and question.seconder is none
  }

  // One that doesn't stand alone belongs to the business that it interrupts.
  claim if succeeds and event is :moved(proposal, _) and not proposal.kind.stands_alone {
    @floor.current()?.root == (old @floor).current()?.root
  }

  // Whether a vote is allowed depends on the second, the attendance and the phase. So each of those
  // changes only by its own events.
  claim if succeeds {
    every i, question in old @floor.questions {
      @floor.questions[i].seconder
        == if event is :seconded(name) and old @floor.top() == i {
          some(name)
        } else {
          question.seconder
        }
    }
  }

  claim if succeeds and event is :attendance(arrived, left) {
    every name: Text {
      @present.has(name) == (arrived.has(name) or ((old @present).has(name) and not left.has(name)))
    }
  } else {
    @present == old @present
  }

  // A quorum goes by how many are present, so an arrival counts once.
  claim if succeeds and event is :attendance(arrived, left) {
    @present.size == (old @present).count(name => not left.has(name)) + arrived.size
  }

  claim if succeeds { @phase == phase_after(old self, event) }

  if @is_adjourned() or not @can_fold(folding) { fail OutOfOrder {} }
  entry = Entry { at, event, folding, top: @floor.top(), question_count: @floor.questions.size }
  apply(edit @floor, edit @present, edit @phase, event, folding)
  @entries.push(entry)
}

fn apply(
  edit floor: Floor,
  edit present: List<Text>,
  edit phase: Phase,
  event: Event,
  folding: Folding,
) {
  claim if succeeds { returns_to_what_was_amended(old floor, floor, event) }
  claim if succeeds { puts_off_as_voted(old floor, floor, event) }

  // A question only starts to wait by a vote, and a vote to put one off stands.
  claim every at, question in floor.questions {
    if question.status is :waiting(delay) and not has_decided(floor, question.root, delay) {
      (old floor).questions.get(at) is some(was)
        and was.status == question.status
        and was.root == question.root
        and not has_decided(old floor, question.root, delay)
        and (fails or event != :taken_up(question.root))
    }
  }

  match event {
    :moved(proposal, mover) => floor.propose(proposal, mover)
    :seconded(seconder) => floor.second(seconder)
    :voted(vote) => decide(edit floor, edit phase, vote, folding)
    :dropped(ending) => floor.dismiss(ending)
    :taken_up(root) => floor.take_up(root)
    :point_raised(point) => phase = :point_of_order(point)
    :ruled(ruling) => {
      if ruling == :out_of_order { floor.dismiss(:ruled_out) }
      phase = :in_session
    }
    :recessed => phase = :in_recess
    :resumed => phase = :in_session
    :noted(_) | :approved(_) => {}
    :attendance(arrived, left) => present = present.filter(name => not left.has(name)) + arrived
    :adjourned => phase = :adjourned
  }
}

fn decide(edit floor: Floor, edit phase: Phase, vote: Vote, folding: Folding) {
  kind = floor.current()?.moved.kind else fail OutOfOrder {}
  floor.decide(vote, folding: folding)
  if vote.is_carried() and kind == :recess { phase = :in_recess }
  if vote.is_carried() and kind == :adjourn { phase = :adjourned }
}

// Takes back the last event, and returns its entry. Any corrections go with the adjournment.
pub fn Meeting.undo(edit self) -> Entry? {
  claim never panics
  claim result == (old @entries).last()
  claim @opening == old @opening and @entries == (old @entries)[..max(0, old @entries.size - 1)]
  claim @corrections == Corrections {}

  last = copy (try @entries.last())
  var log = @stand_in()
  log.events.pop()
  log.corrections = Corrections {}

  // What's left is the log of the earlier entries, so it replays.
  prove is_log_of(log, @entries[..@entries.size - 1])
  self = Meeting.from_stand_in(log) else panic("a meeting's own events didn't replay")
  last
}

pub data MeetingLog {
  opening: Opening,
  events: List<(Moment, Event)>,
  // The events before this position are folded verbatim. If there's none, they all are.
  one_period_from: Size? = none,
  corrections: Corrections = Corrections {},
}

MeetingLog is Json

pub Meeting is StandIn {
  fn stand_in(self) -> MeetingLog {
    claim result.opening == @opening and is_log_of(result, @entries)
    claim result.corrections == @corrections

    MeetingLog {
      opening: @opening,
      events: @entries.map(entry => (entry.at, entry.event)),
      one_period_from: @entries.find_where(entry => entry.folding == :one_period),
      corrections: @corrections,
    }
  }

  fn from_stand_in(take log: MeetingLog) -> Meeting? {
    claim every entries: List<Entry> {
      if is_log_of(old log, entries) {
        result is some(meeting)
          and meeting.opening == (old log).opening
          and meeting.entries == entries
          and meeting.corrections == (old log).corrections
      }
    }

    prove every entries: List<Entry> {
      if is_log_of(log, entries) {
        every count in 0..=entries.size { replayed(log.opening, entries[..count]) is not none }
      }
    } by {
      replays_partway(log.opening, entries)
    }

    var meeting = Meeting(log.opening) catch _ { return none }
    verbatim_count = log.one_period_from else log.events.size
    for step, (at, event) in log.events {
      invariant every entries: List<Entry> {
        if is_log_of(log, entries) { meeting.entries == entries[..step] }
      }

      prove every entries: List<Entry> {
        if is_log_of(log, entries) { replayed(log.opening, entries[..step + 1]) is not none }
      }

      folding: Folding = if step < verbatim_count { :verbatim } else { :one_period }
      meeting.record(at, event, folding: folding) catch _ { return none }
    }

    if not can_hold(meeting.floor, meeting.phase, log.corrections) { return none }
    meeting.corrections = log.corrections
    meeting
  }
}
