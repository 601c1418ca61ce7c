// Questions and their outcomes in plain English, for the screen and for the minutes.
import ./business { Business }
import ./floor { Floor }
import ./punctuation { has_final_mark }
import ./question { Delay, Proposal, Question }
import ./vote { Vote }
import ./wording { Passage }

// Items of business are numbered 1, 2 and so on, and what's moved about item 2 is 2.1 and 2.2.
pub fn number(floor: Floor, at: Size) -> Text {
  root = floor.questions[at].root
  item = floor.questions[..=root].count(question => question.kind().stands_alone)
  part = floor.questions[..at].count(question => question.root == root)
  if part == 0 { "{item}" } else { "{item}.{part}" }
}

pub fn name(floor: Floor, at: Size) -> Text {
  noun = if floor.questions[at].kind() == :amendment { "Amendment" } else { "Motion" }
  "{noun} {number(floor, at)}"
}

// The question in its present wording, as the chair would state it.
pub fn statement(question: Question) -> Text {
  claim if question.moved.kind == :main { result == question.wording }

  proposal_text(Proposal { ..question.moved, words: question.wording })
}

pub fn proposal_text(proposal: Proposal) -> Text {
  words = proposal.words
  if proposal.passage is some(passage) { return amendment_text(passage, words) }
  match proposal.kind {
    :main | :amendment => words
    :refer => sentence("To refer the motion to {words}")
    :postpone => sentence("To postpone the motion until {words}")
    :close_debate => "To close debate, and vote at once."
    :lay_on_table => "To lay the motion on the table."
    :recess => sentence("To recess for {words}")
    :adjourn => "To adjourn."
  }
}

fn amendment_text(passage: Passage, words: Str) -> Text {
  struck = passage.struck.trim()
  if struck.is_empty() { return "To insert “{words}” {place(passage)}." }
  if passage.before.is_empty() and passage.after.is_empty() {
    return "To substitute “{words}” for “{struck}”."
  }

  which = if occurs_once(struck, passage.whole()) { "" } else { " {place(passage)}" }
  insertion = if words.is_empty() { "" } else { " and insert “{words}”" }
  "To strike “{struck}”{which}{insertion}."
}

// Quotes enough of what comes before a passage to tell its place from any other.
fn place(passage: Passage) -> Text {
  if passage.before.is_empty() { return "at the start" }
  if passage.after is "" | "." { return "at the end" }
  words = passage.before.words().list()
  for count in min(2, words.size)..=words.size {
    landmark = words[words.size - count..].join(" ")
    if occurs_once(landmark, passage.whole()) { return "after “{landmark}”" }
  }

  "after the opening “{passage.before.trim()}”"
}

// Str's own `count` would miss occurrences that overlap, as in "very very very".
fn occurs_once(part: Str, text: Str) -> Bool {
  first = text.find_bytes(part) else return false
  not text.bytes[first + 1..].contains(part)
}

// Who moved and seconded a question, as far as that was taken down.
pub fn credit(question: Question) -> Text {
  match (question.mover[..], question.seconder) {
    ("", none) => ""
    ("", some("")) => "Moved and seconded."
    ("", some(seconder)) => sentence("Seconded by {seconder}")
    (mover, none) => sentence("Moved by {mover}")
    (mover, some("")) => "Moved by {mover}, and seconded."
    (mover, some(seconder)) => sentence("Moved by {mover}, seconded by {seconder}")
  }
}

// What follows "Carried" or "Defeated".
pub fn vote_text(vote: Vote) -> Text {
  claim match vote {
    :voice(_) => result == "by voice vote"
    :consent => result == "without objection"
    :counted(tally, _) => result.starts_with("with {tally.ayes} for and {tally.noes} against")
  }

  match vote {
    :voice(_) => "by voice vote"
    :consent => "without objection"
    :counted(tally, threshold) => {
      abstaining = if tally.abstentions > 0 { ", {tally.abstentions} abstaining" } else { "" }
      needed = if threshold == :majority { "" } else { " ({threshold.in_a_sentence} needed)" }
      "with {tally.ayes} for and {tally.noes} against{abstaining}{needed}"
    }
  }
}

pub fn delay_text(delay: Delay) -> Text {
  match delay {
    :postponed(until) => "Postponed until {until}"
    :referred(to) => "Referred to {to}"
    :tabled => "Laid on the table"
    :left_pending => "Left pending at adjournment"
  }
}

// What follows "approved".
pub fn approval_text(is_corrected: Bool) -> Str {
  if is_corrected { "as corrected" } else { "as read" }
}

pub fn open_amendments(business: Business) -> List<Text> {
  List.filled_by(business.amendments.size, depth => {
    title = if depth == 0 { "With an amendment pending" } else { "And an amendment to that" }
    "{title}: {proposal_text(business.amendments[depth].proposal)}"
  })
}

// Ends text with a period, unless what was typed has its own.
pub fn sentence(text: Str) -> Text {
  if has_final_mark(text) { text } else { "{text}." }
}
