// The business that one meeting carries over to the next.
import json { Json }
import ./floor { Floor }
import ./question { Delay, Proposal, Question }

// A motion or an amendment, in the wording that it had at adjournment.
pub data Unsettled { proposal: Proposal, mover: Text, seconder: Text? }

// Each amendment amends the one before it, and the first amends the motion.
pub data Business { motion: Unsettled, amendments: List<Unsettled>, delay: Delay }
Business is Json

pub fn is_carried_over(question: Question) -> Bool {
  question.kind() == :main and question.is_unfinished()
}

pub fn carried_over(floor: Floor) -> List<Business> {
  // Each main motion that has no outcome is carried over once, in its exact wording.
  claim result.map(business => business.motion.proposal.words)
    == floor.questions
      .filter(
        question => question.moved.kind == :main and question.status is not :voted(_) | :dropped(_)
      )
      .map(question => question.wording)

  floor.questions.filter(is_carried_over).map(motion => business_for(floor, motion))
}

pub fn business_for(floor: Floor, motion: Question) -> Business {
  Business {
    motion: unsettled(motion),
    amendments: open_amendments(floor, motion.root),
    delay: if motion.status is :waiting(delay) { delay } else { :left_pending },
  }
}

// Motions about procedure lapse at adjournment, and so do any amendments to them.
fn open_amendments(floor: Floor, root: Size) -> List<Unsettled> {
  var found = List<Unsettled>(), amended = root
  for at, question in floor.questions {
    if question.is_open_amendment() and question.parent == amended {
      found.push(unsettled(question))
      amended = at
    }
  }

  found
}

fn unsettled(question: Question) -> Unsettled {
  proposal = Proposal { ..question.moved, words: question.wording }
  Unsettled { proposal, mover: question.mover, seconder: question.seconder }
}

// The floor that a meeting starts with, where the old business waits to be taken up.
pub fn bring_forward(items: [Business]) -> Floor {
  // No earlier meeting's vote comes along.
  claim if succeeds {
    every question in result.questions { question.status is not :voted(_) }
  }

  var floor = Floor()
  for business in items {
    root = floor.questions.size
    for question in [business.motion] + business.amendments {
      floor.propose(question.proposal, question.mover)
      if question.seconder is some(seconder) { floor.second(seconder) }
    }

    floor.set_aside(root, business.delay)
  }

  floor
}
