// What a club's rules allow next, and why anything else is out of order.
import ./bylaws { Bylaws }
import ./event { Event }
import ./floor { Floor }
import ./meeting { Meeting }
import ./question { Kind, Question }

pub type Step =
  | propose(Kind)
  | second
  | vote
  | withdraw
  | lapse
  | take_up
  | approve
  | raise_point
  | give_ruling
  | declare_recess
  | resume
  | note
  | take_attendance
  | declare_adjourned

pub fn step_for(event: Event) -> Step {
  match event {
    :moved(proposal, _) => :propose(proposal.kind)
    :seconded(_) => :second
    :voted(_) => :vote
    :dropped(:withdrawn) => :withdraw
    :dropped(:unseconded) => :lapse
    :dropped(:ruled_out) | :ruled(_) => :give_ruling
    :taken_up(_) => :take_up
    :approved(_) => :approve
    :point_raised(_) => :raise_point
    :recessed => :declare_recess
    :resumed => :resume
    :noted(_) => :note
    :attendance(_, _) => :take_attendance
    :adjourned => :declare_adjourned
  }
}

pub table Refusal  | reason: Str {
  no_meeting       | "No meeting is in session."
  in_recess        | "The meeting is in recess."
  not_in_recess    | "The meeting isn’t in recess."
  awaits_ruling    | "The chair has to rule on the point of order first."
  no_point         | "No point of order has been raised."
  no_quorum        | "There’s no quorum."
  not_allowed      | "The club’s rules don’t allow this motion."
  floor_is_empty   | "There’s no question on the floor."
  floor_is_taken   | "The question on the floor has to be settled first."
  awaits_second    | "The question needs a second first."
  already_seconded | "The question has been seconded."
  needs_no_second  | "This question needs no second."
  binds_mover      | "Under the club’s rules, a seconded motion can’t be withdrawn."
  not_amendable    | "The club’s rules don’t let this question be amended."
  nothing_to_amend | "This question has no words of its own to amend."
  too_deep         | "An amendment to an amendment can’t be amended."
  debate_closed    | "Debate on this question is closed."
  outranked        | "A pending motion takes precedence."
  nothing_waiting  | "No business is waiting."
  not_awaiting     | "Those minutes have been approved or changed in another tab."
  does_not_fit     | "That doesn’t fit the question on the floor."
}

pub fn refusal(bylaws: Bylaws, meeting: Meeting, step: Step) -> Refusal? {
  // Nothing is put to a vote without its second or during an interruption, and no business is
  // without a quorum. Nothing else can keep the question on the floor from a vote.
  claim if step == :vote {
    (result is none)
      == (meeting.phase == :in_session
        and meeting.floor.current() is some(question)
        and (meeting.present.size >= bylaws.quorum
          or meeting.floor.questions[question.root].kind() != :main)
        and (question.seconder is not none or not bylaws.rule(question.kind()).needs_second))
  }

  // Where a vote lacks its quorum, so does dropping the question, unless its mover withdraws it
  // before any second. Nothing but that and the club's rules keeps it from being dropped.
  claim if step is :lapse | :withdraw
      and meeting.phase == :in_session
      and meeting.floor.current() is some(question) {
    is_seconded = question.seconder is not none
    lacks_quorum = meeting.present.size < bylaws.quorum
      and meeting.floor.questions[question.root].kind() == :main
    if lacks_quorum and (step == :lapse or is_seconded) {
      result == :no_quorum
    } else if step == :lapse {
      (result is none) == (not is_seconded and bylaws.rule(question.kind()).needs_second)
    } else {
      (result is none) == (not is_seconded or bylaws.may_withdraw_after_second)
    }
  }

  claim if step == :approve {
    (result is none)
      == (meeting.phase == :in_session
        and meeting.floor.top() is none
        and meeting.present.size >= bylaws.quorum)
  }

  claim if step is :propose(kind) and not bylaws.rule(kind).is_allowed { result is not none }

  // No set of rules can trap a club in its meeting.
  claim if step == :declare_adjourned and meeting.phase is :in_session | :in_recess {
    result is none
  }

  claim if step == :give_ruling and meeting.phase is :point_of_order(_) { result is none }

  match (meeting.phase, step) {
    (:adjourned, _) => :no_meeting
    (_, :note | :take_attendance) => none
    (:in_recess, :resume | :declare_adjourned) => none
    (:in_recess, _) => :in_recess
    (:point_of_order(_), :give_ruling) => none
    (:point_of_order(_), _) => :awaits_ruling
    _ if needs_quorum(meeting.floor, step) and not has_quorum(bylaws, meeting) => :no_quorum
    else => refusal_in_session(bylaws, meeting.floor, step)
  }
}

pub fn has_quorum(bylaws: Bylaws, meeting: Meeting) -> Bool {
  meeting.present.size >= bylaws.quorum
}

pub fn awaits_second(bylaws: Bylaws, question: Question) -> Bool {
  question.seconder is none and bylaws.rule(question.kind()).needs_second
}

// Without a quorum, a meeting can still decide to recess or adjourn. A question is its mover's to
// withdraw until it's seconded, and then it belongs to the meeting.
fn needs_quorum(floor: Floor, step: Step) -> Bool {
  match step {
    :propose(:recess | :adjourn) => false
    :propose(:main) | :take_up | :approve => true
    :withdraw if floor.current() is some(question) and question.seconder is none => false
    :propose(_) | :second | :lapse | :vote | :withdraw => {
      floor.current() is some(question) and floor.questions[question.root].kind() == :main
    }
    else => false
  }
}

fn refusal_in_session(bylaws: Bylaws, floor: Floor, step: Step) -> Refusal? {
  match step {
    :propose(kind) => proposal_refusal(bylaws, floor, kind)
    :second | :lapse | :vote | :withdraw => {
      question_refusal(bylaws, floor.current() else return :floor_is_empty, step)
    }
    :take_up if not floor.questions.any(question => question.status is :waiting(_)) =>
      :nothing_waiting
    :take_up | :approve if floor.top() is not none => :floor_is_taken
    :give_ruling => :no_point
    :resume => :not_in_recess
    :take_up | :approve | :raise_point | :declare_recess | :note | :take_attendance
      | :declare_adjourned => none
  }
}

fn question_refusal(bylaws: Bylaws, question: Question, step: Step) -> Refusal? {
  is_seconded = question.seconder is not none
  match step {
    :second | :lapse if is_seconded => :already_seconded
    :second | :lapse if not awaits_second(bylaws, question) => :needs_no_second
    :vote if awaits_second(bylaws, question) => :awaits_second
    :withdraw if is_seconded and not bylaws.may_withdraw_after_second => :binds_mover
    else => none
  }
}

fn proposal_refusal(bylaws: Bylaws, floor: Floor, kind: Kind) -> Refusal? {
  if not bylaws.rule(kind).is_allowed { return :not_allowed }
  current = floor.current() else return if kind.stands_alone { none } else { :floor_is_empty }
  if kind == :main { return :floor_is_taken }
  if awaits_second(bylaws, current) { return :awaits_second }
  if current.is_debate_closed and kind.rank <= Kind.close_debate.rank { return :debate_closed }
  if kind == :amendment { return amendment_refusal(bylaws, floor, current) }
  is_outranked = floor.questions.any(other => other.is_pending() and other.kind().rank >= kind.rank)
  if is_outranked { :outranked } else { none }
}

fn amendment_refusal(bylaws: Bylaws, floor: Floor, current: Question) -> Refusal? {
  if current.wording.is_empty() { return :nothing_to_amend }
  if not bylaws.rule(current.kind()).is_amendable { return :not_amendable }
  amends_an_amendment = floor.questions[current.parent].kind() == :amendment
  if current.kind() == :amendment and amends_an_amendment { :too_deep } else { none }
}
