// A question is anything that has been moved: a motion, an amendment, or a motion about procedure.
import json { Json }
import ./vote { Vote }
import ./wording { Passage }

// A motion can only interrupt those of a lower rank. One that stands alone is an item of business
// in itself, and the others are about the question beneath them.
pub table Kind | title: Str               | rank: Int | stands_alone: Bool | has_words: Bool {
  main         | "Motion"                 | 0         | true               | true
  amendment    | "Amendment"              | 1         | false              | true
  refer        | "Motion to refer"        | 2         | false              | true
  postpone     | "Motion to postpone"     | 3         | false              | true
  close_debate | "Motion to close debate" | 4         | false              | false
  lay_on_table | "Motion to table"        | 5         | false              | false
  recess       | "Motion to recess"       | 6         | true               | true
  adjourn      | "Motion to adjourn"      | 7         | true               | false
}

// What a member moves. The words are the part that can be amended, such as all of a main motion,
// what an amendment inserts, or the time that something is postponed to.
pub data Proposal { kind: Kind, words: Text = "", passage: Passage? = none }
  where (kind == :amendment) == (passage is not none)

Proposal is Json

// Why a question is waiting to be taken up again.
pub type Delay = postponed(until: Text) | referred(to: Text) | tabled | left_pending

// The ways for a question to end without a vote.
pub type Ending = withdrawn | unseconded | ruled_out

pub type Status = pending | waiting(Delay) | voted(Vote) | dropped(Ending)

pub data Question {
  moved: Proposal,
  mover: Text,
  // The proposal's words, with each successful amendment folded in.
  wording: Text,
  // The position of the question that this one is about. One that stands alone has its own.
  parent: Size,
  // The position of the item of business that this is part of.
  root: Size,
  seconder: Text? = none,
  is_debate_closed: Bool = false,
  status: Status = :pending,
}

pub fn Question.kind(self) -> Kind { @moved.kind }
pub fn Question.is_pending(self) -> Bool { @status is :pending }
pub fn Question.is_unfinished(self) -> Bool { @status is :pending | :waiting(_) }
pub fn Question.is_open_amendment(self) -> Bool { @kind() == :amendment and @is_unfinished() }
