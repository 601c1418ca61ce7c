// The business that one meeting carries over to the next.
import json { Json }
import ./floor { Floor }
import ./question { Delay, Proposal, Question }

// A motion or an amendment, in the wording that it had at adjournment.
pub data Unsettled { proposal: Proposal, mover: Text, seconder: Text? }

// Each amendment amends the one before it, and the first amends the motion.
pub data Business { motion: Unsettled, amendments: List<Unsettled>, delay: Delay }
Business is Json

// Whether this is a main motion, and each amendment fits the wording before it.
pub spec fn hangs_together(business: Business) -> Bool {
  business.motion.proposal.kind == :main and every depth, amendment in business.amendments {
    amended = if depth == 0 { business.motion } else { business.amendments[depth - 1] }
    amendment.proposal.passage is some(passage)
      and passage.before + passage.struck + passage.after == amended.proposal.words
  }
}

// A question's one open amendment, then the one to that, and so on.
spec fn amendments_to(floor: Floor, amended: Size) -> [Unsettled] {
  decreases floor.questions.size - amended

  at = floor.questions.find_where(it => it.is_open_amendment() and it.parent == amended)
    else return []
  [unsettled(floor.questions[at])] + amendments_to(floor, at)
}

pub fn is_carried_over(question: Question) -> Bool {
  question.kind() == :main and question.is_unfinished()
}

pub fn carried_over(floor: Floor) -> List<Business> {
  // Each main motion that has no outcome is carried over once, in its exact wording.
  claim result.map(business => business.motion.proposal.words)
    == floor.questions
      .filter(
        question => question.moved.kind == :main and question.status is not :voted(_) | :dropped(_)
      )
      .map(question => question.wording)

  // It takes along its names and its open amendments.
  claim every at, motion in floor.questions.filter(is_carried_over) {
    result[at].motion == unsettled(motion)
      and result[at].amendments == amendments_to(floor, motion.root)
  }

  claim every business in result { hangs_together(business) }

  floor.questions.filter(is_carried_over).map(motion => business_for(floor, motion))
}

pub fn business_for(floor: Floor, motion: Question) -> Business {
  Business {
    motion: unsettled(motion),
    amendments: open_amendments(floor, motion.root),
    delay: if motion.status is :waiting(delay) { delay } else { :left_pending },
  }
}

// Motions about procedure lapse at adjournment, and so do any amendments to them.
fn open_amendments(floor: Floor, root: Size) -> List<Unsettled> {
  claim result == amendments_to(floor, root)
  claim every depth, amendment in result {
    root < floor.questions.size
      and amendment.proposal.passage is some(passage)
      and passage.before + passage.struck + passage.after
        == if depth == 0 { floor.questions[root].wording } else { result[depth - 1].proposal.words }
  }

  var found = List<Unsettled>(), amended = root
  for at, question in floor.questions {
    invariant found + amendments_to(floor, amended) == amendments_to(floor, root)
    invariant every earlier in floor.questions[..at] {
      not (earlier.is_open_amendment() and earlier.parent == amended)
    }

    invariant if found.last() is some(last) {
      amended < at and last.proposal.words == floor.questions[amended].wording
    } else {
      amended == root
    }

    if question.is_open_amendment() and question.parent == amended {
      found.push(unsettled(question))
      amended = at
    }
  }

  found
}

fn unsettled(question: Question) -> Unsettled {
  claim result.proposal.words == question.wording
    and result.proposal.kind == question.moved.kind
    and result.proposal.passage == question.moved.passage
    and result.mover == question.mover
    and result.seconder == question.seconder

  proposal = Proposal { ..question.moved, words: question.wording }
  Unsettled { proposal, mover: question.mover, seconder: question.seconder }
}

// Whether a floor has each of these motions and amendments once, in order, and nothing else.
// They're all waiting, and each amendment is attached to the question before it.
pub spec fn holds_just(floor: Floor, items: [Business]) -> Bool {
  floor.questions.map(unsettled)
      == items.flat_map(business => [business.motion] + business.amendments)
    and every at, question in floor.questions {
      question.status is :waiting(_)
        and if question.kind() == :amendment { question.parent == at - 1 }
    }
}

// The floor that a meeting starts with, where the old business waits to be taken up.
pub fn bring_forward(items: [Business]) -> Floor {
  claim if every business in items { hangs_together(business) } {
    succeeds and holds_just(result, items)
  }

  // No earlier meeting's vote comes along.
  claim if succeeds {
    every question in result.questions { question.status is not :voted(_) }
  }

  var floor = Floor()
  spec is_sound = every business in items { hangs_together(business) }
  for done, business in items {
    invariant if is_sound { holds_just(floor, items[..done]) }

    root = floor.questions.size
    spec earlier = floor.questions
    pile = [business.motion] + business.amendments
    for depth, question in pile {
      invariant floor.questions.size == root + depth
      invariant if is_sound { floor.questions[..root] == earlier }
      invariant if is_sound {
        every at in root..root + depth {
          added = floor.questions[at]
          unsettled(added) == pile[at - root]
            and added.is_pending()
            and added.root == root
            and added.parent == max(root, at - 1)
        }
      }

      floor.propose(question.proposal, question.mover)
      if question.seconder is some(seconder) { floor.second(seconder) }
    }

    floor.set_aside(root, business.delay)
  }

  floor
}
