// What recording an event has to do, for the claims on Meeting.record and Book.record.
part of meeting

// Whether an event has something to apply to, whatever the club's rules say.
pub spec fn fits(floor: Floor, event: Event) -> Bool {
  match event {
    :moved(proposal, _) => match proposal.kind {
      :main => floor.top() is none
      :amendment => floor.current() is some(amended)
        and proposal.passage is some(passage)
        and passage.before + passage.struck + passage.after == amended.wording
      :refer | :postpone | :close_debate | :lay_on_table => floor.top() is not none
      :recess | :adjourn => true
    }
    :seconded(_) | :voted(_) | :dropped(_) | :ruled(:out_of_order) => floor.top() is not none
    :taken_up(root) => floor.top() is none
      and floor.questions.get(root) is some(motion)
      and motion.root == root
      and motion.status is :waiting(_)
    else => true
  }
}

// The outcome that an event gives the top question, if it settles that.
spec fn settlement(event: Event) -> Status? {
  match event {
    :voted(vote) => Status.voted(vote)
    :dropped(ending) => Status.dropped(ending)
    :ruled(:out_of_order) => Status.dropped(:ruled_out)
    else => none
  }
}

// Whether `after` is `before` with this event recorded.
pub spec fn is_recorded(
  before: Meeting,
  after: Meeting,
  at: Moment,
  event: Event,
  folding: Folding,
) -> Bool {
  after.opening == before.opening
    and after.entries.size == before.entries.size + 1
    and after.entries[..before.entries.size] == before.entries
    and after.entries.last() is some(entry)
    and (entry.at, entry.event, entry.folding) == (at, event, folding)
    and keeps_what_was_moved(before.floor, after.floor)
    and folds_only_what_carried(before.floor, after.floor, event, folding)
    and settles_only_the_top(before.floor, after.floor, event)
    and returns_to_what_was_amended(before.floor, after.floor, event)
    and puts_off_as_voted(before.floor, after.floor, event)
}

// What was first moved, by whom and on which question, never changes.
spec fn keeps_what_was_moved(before: Floor, after: Floor) -> Bool {
  before.questions.size <= after.questions.size and every at, was in before.questions {
    now = after.questions[at]
    identical(now.moved, was.moved)
      and now.mover == was.mover
      and now.parent == was.parent
      and now.root == was.root
  }
}

// A carried amendment is folded into the question that it amends, and no other wording changes.
spec fn folds_only_what_carried(
  before: Floor,
  after: Floor,
  event: Event,
  folding: Folding,
) -> Bool {
  before.questions.size <= after.questions.size and every at, question in before.questions {
    if event is :voted(vote)
        and vote.is_carried()
        and before.current() is some(carried)
        and carried.moved.passage is some(passage)
        and carried.parent == at {
      after.questions[at].wording == passage.replaced_by(carried.wording, folding: folding)
    } else {
      after.questions[at].wording == question.wording
    }
  }
}

// The top question gets the outcome that was recorded, and no other question gets one.
spec fn settles_only_the_top(before: Floor, after: Floor, event: Event) -> Bool {
  before.questions.size <= after.questions.size and every at, question in before.questions {
    if before.top() == at and settlement(event) is some(status) {
      after.questions[at].status == status
    } else {
      after.questions[at].is_unfinished() == question.is_unfinished()
    }
  }
}

// Once an amendment is settled, the question is on the one that it amended.
spec fn returns_to_what_was_amended(before: Floor, after: Floor, event: Event) -> Bool {
  if settlement(event) is not none
      and before.current() is some(settled)
      and settled.moved.kind == :amendment {
    after.top() == settled.parent
  }
}

// Once a motion to postpone, refer or table carries, none of that business is left on the stack.
spec fn puts_off_as_voted(before: Floor, after: Floor, event: Event) -> Bool {
  if event is :voted(vote)
      and vote.is_carried()
      and before.current() is some(carried)
      and carried.moved.kind is :postpone | :refer | :lay_on_table {
    every question in after.questions {
      question.root != carried.root or question.status != :pending
    }
  }
}

spec fn phase_after(before: Meeting, event: Event) -> Phase {
  match (event, before.floor.current()?.moved.kind) {
    (:point_raised(point), _) => :point_of_order(point)
    (:ruled(_) | :resumed, _) => :in_session
    (:recessed, _) => :in_recess
    (:adjourned, _) => :adjourned
    (:voted(vote), some(:recess)) if vote.is_carried() => :in_recess
    (:voted(vote), some(:adjourn)) if vote.is_carried() => :adjourned
    else => before.phase
  }
}
