// Every question that has been moved at a meeting. Those that are pending make a stack, and only
// the top one can be seconded, voted on or dropped. The rules here hold whatever a club's own say.
import ./earlier_versions { Folding }
import ./question { Delay, Ending, Proposal, Question, Status }
import ./vote { Vote }

pub data OutOfOrder {}

// Questions are kept in the order that they were moved, and are never removed.
pub type Floor { pub readonly questions: List<Question> }
  claim every at, question in @questions { question.root <= question.parent <= at }
  // A main motion is an item of business in itself.
  claim every at, question in @questions {
    if question.moved.kind == :main { question.root == at }
  }
  // Nothing has been voted on while an amendment to it was unsettled.
  claim every question in @questions {
    if question.moved.kind == :amendment and @questions[question.parent].status is :voted(_) {
      question.status is :voted(_) | :dropped(_)
    }
  }
  // An unsettled amendment goes wherever its motion goes, and always fits that motion's wording.
  claim every at, question in @questions {
    if question.is_open_amendment() {
      question.parent < at and is_attached(question, @questions[question.parent])
    }
  }
  // A question has one unsettled amendment at a time.
  claim every i, first in @questions {
    every j, second in @questions {
      if i < j and first.is_open_amendment() and second.is_open_amendment() {
        first.parent != second.parent
      }
    }
  }
  // The unfinished questions of one item of business are put off and taken up together.
  claim every first in @questions {
    every second in @questions {
      if first.root == second.root and first.is_unfinished() and second.is_unfinished() {
        first.status == second.status
      }
    }
  }
  // Nothing comes between an unsettled amendment and the question that it amends.
  claim every at, amendment in @questions {
    every between, other in @questions {
      if amendment.is_open_amendment()
          and amendment.parent < between < at
          and other.is_unfinished() {
        other.root != amendment.root and not (other.is_pending() and amendment.is_pending())
      }
    }
  }

spec fn is_attached(amendment: Question, motion: Question) -> Bool {
  amendment.status == motion.status
    and amendment.root == motion.root
    and amendment.moved.passage is some(passage)
    and passage.before + passage.struck + passage.after == motion.wording
}

spec fn keeps_wordings(before: Floor, after: Floor) -> Bool {
  before.questions.size <= after.questions.size
    and every at, question in before.questions { after.questions[at].wording == question.wording }
}

// Whether a motion on this floor carried, and put an item of business off in just this way.
pub spec fn has_decided(floor: Floor, root: Size, delay: Delay) -> Bool {
  any motion in floor.questions {
    motion.root == root and motion.status is :voted(vote) and vote.is_carried() and match delay {
      :postponed(until) => motion.moved.kind == :postpone and motion.wording == until
      :referred(to) => motion.moved.kind == :refer and motion.wording == to
      :tabled => motion.moved.kind == :lay_on_table
      :left_pending => false
    }
  }
}

pub fn Floor.new() -> Floor { Floor { questions: [] } }

// The position of the question that's now before the meeting.
pub fn Floor.top(self) -> Size? {
  // That's the latest to be moved of those that are pending.
  claim if result is some(top) { top < @questions.size and @questions[top].status is :pending }
  claim every at, question in @questions {
    if question.status is :pending { result is some(top) and at <= top }
  }

  @questions.find_last_where(question => question.is_pending())
}

pub fn Floor.current(self) -> read Question? { @questions[try @top()] }

// The positions of the pending questions, from the bottom of the stack to its top.
pub fn Floor.stack(self) -> List<Size> {
  claim every at, question in @questions { result.has(at) == (question.status is :pending) }
  claim every depth in 1..result.size { result[depth - 1] < result[depth] }
  claim result.last() == @top()

  @positions_where(question => question.is_pending())
}

pub fn Floor.positions_where(self, is_wanted: fn(Question) -> Bool) -> List<Size> {
  var found = List<Size>()
  for at, question in @questions {
    if is_wanted(question) { found.push(at) }
  }

  found
}

pub fn Floor.propose(edit self, proposal: Proposal, mover: Str) {
  claim keeps_wordings(old self, self)
  claim if succeeds and proposal.kind == :amendment {
    old @top() == @questions[old @questions.size].parent
  }

  claim if fails {
    identical(self, old self)
  } else {
    @top() == old @questions.size and @questions[old @questions.size].wording == proposal.words
  }

  at = @questions.size
  var question = Question { moved: proposal, mover, wording: proposal.words, parent: at, root: at }
  if proposal.kind == :main and @top() is not none { fail OutOfOrder {} }
  if not proposal.kind.stands_alone {
    question.parent = @top() else fail OutOfOrder {}
    beneath = @questions[question.parent]
    question.root = beneath.root
    if proposal.passage is some(passage) and passage.whole() != beneath.wording {
      fail OutOfOrder {}
    }
  }

  @questions.push(question)
}

pub fn Floor.second(edit self, seconder: Str) {
  claim keeps_wordings(old self, self)
  claim if old @top() is some(top) { @questions[top].seconder == seconder }

  top = @top() else fail OutOfOrder {}
  @questions[top].seconder = seconder
}

// Changes who is named as a question's mover and seconder.
pub fn Floor.credit(edit self, at: Size, mover: Str, seconder: Text?) {
  @questions[at].mover = mover
  @questions[at].seconder = seconder
}

pub fn Floor.dismiss(edit self, ending: Ending) {
  claim keeps_wordings(old self, self)
  claim if old @top() is some(top) { @questions[top].status == :dropped(ending) }
  claim if (old self).current() is some(settled) and settled.moved.kind == :amendment {
    @top() == settled.parent
  }

  top = @top() else fail OutOfOrder {}
  @questions[top].status = :dropped(ending)
}

// Settles the top question, and does what it proposed if the vote carries it.
pub fn Floor.decide(edit self, vote: Vote, folding: Folding = :one_period) {
  claim fails == (old @top() is none)
  claim if old @top() is some(top) { @questions[top].status == :voted(vote) }
  claim if (old self).current() is some(settled) and settled.moved.kind == :amendment {
    @top() == settled.parent
  }

  // A defeat leaves every wording as it was, character for character.
  claim if not vote.is_carried() { keeps_wordings(old self, self) }

  // A carried amendment is folded into the question that it amends, and no other wording changes.
  claim if vote.is_carried() and (old self).current() is some(carried) {
    every at, question in old @questions {
      if carried.moved.passage is some(passage) and at == carried.parent {
        @questions[at].wording == passage.replaced_by(carried.wording, folding: folding)
      } else {
        @questions[at].wording == question.wording
      }
    }
  }

  top = @top() else fail OutOfOrder {}
  decided = copy @questions[top]
  @questions[top].status = :voted(vote)
  if not vote.is_carried() { return }
  if decided.moved.passage is some(passage) {
    @questions[decided.parent].wording = passage.replaced_by(decided.wording, folding: folding)
  }

  match decided.kind() {
    :refer => @set_aside(decided.root, :referred(decided.wording))
    :postpone => @set_aside(decided.root, :postponed(decided.wording))
    :lay_on_table => @set_aside(decided.root, :tabled)
    :close_debate => @questions[decided.parent].is_debate_closed = true
    :main | :amendment | :recess | :adjourn => {}
  }
}

// Takes an item of business off the stack, along with all that's pending on it.
pub fn Floor.set_aside(edit self, root: Size, delay: Delay) {
  claim keeps_wordings(old self, self)

  @questions = @questions.map(question => with_status(question, root, :waiting(delay)))
}

// Puts an item of business back on the stack, just as it was left.
pub fn Floor.take_up(edit self, root: Size) {
  claim keeps_wordings(old self, self)

  motion = @questions.get(root) else fail OutOfOrder {}
  is_waiting = motion.root == root and motion.status is :waiting(_)
  if not is_waiting or @top() is not none { fail OutOfOrder {} }
  @questions = @questions.map(question => with_status(question, root, :pending))
}

fn with_status(question: Question, root: Size, status: Status) -> Question {
  if question.root == root and question.is_unfinished() {
    Question { ..question, status }
  } else {
    question
  }
}
