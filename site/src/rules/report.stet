// The minutes in words. The page and the plain text are both made from one Report.
import locale
import ./book { Stamp }
import ./business { Business, business_for, carried_over, is_carried_over }
import ./day { Day }
import ./floor { has_decided }
import ./meeting { Meeting, Opening }
import ./minutes { Outcome, is_brought_forward, items }
import ./phrases { sentence }
import ./question { Question }

pub data Report {
  title: Text,
  date: Text,
  opening: List<Text>,
  paragraphs: List<Paragraph>,
  closing: Text,
  carried_over: List<Leftover>,
  approval: Text?,
  signature: Text?,
}

// One that's part of an item of business is set in under it.
pub data Paragraph { content: Content, is_part: Bool }
pub type Content = motion(Account) | remark(step: Size, text: Text)

// What the minutes say of the question at one position on the floor.
pub data Account {
  position: Size,
  name: Text,
  wording: Text,
  history: Text,
  outcome: Outcome,
  result: Text,
}

// Business that's carried over, and why.
pub data Leftover { business: Business, reason: Text }

pub fn write(meeting: Meeting, stamp: Stamp? = none) -> Report {
  // Every motion has one paragraph, which gives its wording and its result, and none is made up.
  claim every at in 0..meeting.floor.questions.size {
    result.paragraphs.count(it => tells_of(it, at)) == 1
  }

  claim every it in result.paragraphs {
    if it.content is :motion(told) { is_true_of(meeting, told) }
  }

  claim result.carried_over == leftovers(meeting)

  listed = items(meeting)
  paragraphs = listed.map(item => paragraph(meeting, item))
  prove every at in 0..meeting.floor.questions.size {
    paragraphs.count(it => tells_of(it, at)) == listed.count(item => item.is_motion(at))
  } by {
    counts_agree(listed, paragraphs, at)
  }

  opening = meeting.corrected_opening()
  noun = if meeting.is_adjourned() { "Minutes" } else { "Draft minutes" }
  Report {
    title: if opening.club.is_empty() { noun } else { "{opening.club}: {noun}" },
    date: locale.moment_date(opening.at, :full, opening.zone),
    opening: opening_sentences(opening),
    paragraphs,
    closing: closing_sentence(meeting),
    carried_over: leftovers(meeting),
    approval: stamp.map(approval_sentence),
    signature: if opening.secretary.is_empty() { none } else { "{opening.secretary}, Secretary" },
  }
}

pub fn Report.as_practice(self) -> Report {
  Report { ..self, opening: ["This is practice, and not the record of a real meeting."] + @opening }
}

spec fn tells_of(written: Paragraph, at: Int) -> Bool {
  written.content is :motion(told) and told.position == at
}

spec fn is_true_of(meeting: Meeting, told: Account) -> Bool {
  opaque

  question = meeting.floor.questions.get(told.position) else return false
  tells_the_wording(question, told)
    and if meeting.corrections.texts.get(:wording(told.position)) is none {
      told.wording == phrases.statement(question)
    }
    and told.outcome == minutes.outcome(question.status)
    and match question.status {
      :voted(vote) => meeting.corrected_question(told.position).status is :voted(corrected)
        and if vote.is_carried() {
          told.result == "Carried {phrases.vote_text(corrected)}."
        } else {
          told.result == "Defeated {phrases.vote_text(corrected)}."
        }
      :dropped(:withdrawn) => told.result == "Withdrawn."
      :dropped(:unseconded) => told.result == "Not seconded."
      :dropped(:ruled_out) => told.result == "Ruled out of order."
      :pending => told.result == "Unfinished."
      :waiting(delay) if meeting.has_reached(question.root) => has_decided(
        meeting.floor, question.root, delay,
      ) and is_sentence_of(told.result, "Unfinished. {phrases.delay_text(delay)}")
      :waiting(_) => told.result == "Unfinished. Not taken up."
    }
}

// Only a settled main motion can read otherwise than the meeting left it, and then its history ends
// with the wording that it was settled in.
spec fn tells_the_wording(question: Question, told: Account) -> Bool {
  told.wording == phrases.statement(question)
    or (question.moved.kind == :main
      and question.status is :voted(_) | :dropped(_)
      and told.history.ends_with("As recorded: {question.wording}"))
}

spec fn is_sentence_of(written: [u8], words: [u8]) -> Bool {
  if words.last() is some('.' | '!' | '?') { written == words } else { written == words + "." }
}

// The minutes are dated by the call to order, so a time on any other day says which.
fn time_of(opening: Opening, at: Moment) -> Text {
  time = locale.moment_time(at, zone: opening.zone)
  day = Day { at, zone: opening.zone }.long_date()
  if day == opening.day().long_date() { time } else { "{time} on {day}" }
}

fn opening_sentences(opening: Opening) -> List<Text> {
  chair = if opening.chair.is_empty() { "" } else { ", with {opening.chair} in the chair" }
  call = sentence("The meeting was called to order at {time_of(opening, opening.at)}{chair}")
  if opening.present.is_empty() { return [call] }
  [call, sentence("Present ({opening.present.size}): {opening.present.join(", ")}")]
}

pub fn closing_sentence(meeting: Meeting) -> Text {
  if meeting.is_adjourned() and meeting.entries.last() is some(last) {
    return sentence("The meeting adjourned at {time_of(meeting.opening, last.at)}")
  }

  "The meeting has not yet adjourned."
}

fn approval_sentence(stamp: Stamp) -> Text {
  "Approved {phrases.approval_text(stamp.is_corrected)} on {stamp.day.long_date()}."
}

fn paragraph(meeting: Meeting, item: minutes.Item) -> Paragraph {
  claim match item {
    :motion(at, outcome) => result.content is :motion(told)
      and told.position == at
      and if outcome == minutes.outcome(meeting.floor.questions[at].status) {
        is_true_of(meeting, told)
      }
    :remark(_, _, _) => result.content is :remark(_, _)
  }

  match item {
    :motion(at, outcome) => Paragraph {
      content: :motion(account(meeting, at, outcome)),
      is_part: meeting.floor.questions[at].root != at,
    }
    :remark(step, text, is_part) => Paragraph {
      content: :remark(step, "{text} ({time_of(meeting.opening, meeting.entries[step].at)})"),
      is_part,
    }
  }
}

fn account(meeting: Meeting, at: Size, outcome: Outcome) -> Account {
  claim result.position == at
  claim if outcome == minutes.outcome(meeting.floor.questions[at].status) {
    is_true_of(meeting, result)
  }

  // A result never says that a question was put off in a way that this meeting didn't vote for.
  spec asked = meeting.floor.questions[at]
  claim if asked.status is :waiting(delay) and outcome == :unfinished {
    has_decided(meeting.floor, asked.root, delay) or result.result == "Unfinished. Not taken up."
  }

  question = meeting.corrected_question(at)
  is_old = is_brought_forward(meeting, at)
  var name = phrases.name(meeting.floor, at), history = phrases.credit(question)
  if question.kind() is :amendment | :close_debate and question.parent != question.root {
    history = "On {phrases.name(meeting.floor, question.parent)}. {history}".trim()
  }

  if is_old {
    history = "Brought forward from the last meeting. {history}".trim()
  }

  if question.wording != question.moved.words {
    name.add(", as amended")
    history.add(if is_old { " As brought forward: " } else { " As first moved: " })
    history.add(phrases.proposal_text(question.moved))
  }

  history = history.trim()
  recorded = phrases.statement(question)
  wording = meeting.corrected_text(:wording(at)) else recorded
  if wording != recorded {
    if not history.is_empty() { history.add(" ") }
    history.add("As recorded: {recorded}")
  }

  result = sentence("{outcome.label}{detail(meeting, question)}")
  Account { position: at, name, wording, history, outcome, result }
}

fn detail(meeting: Meeting, question: Question) -> Text {
  match question.status {
    :voted(vote) => " {phrases.vote_text(vote)}"
    :waiting(_) if not meeting.has_reached(question.root) => ". Not taken up"
    :waiting(delay) => ". {phrases.delay_text(delay)}"
    :pending | :dropped(_) => ""
  }
}

pub fn leftovers(meeting: Meeting) -> List<Leftover> {
  claim result.map(it => it.business) == carried_over(meeting.floor)

  // A reason is marked as an earlier meeting's just when this one never reached the motion.
  claim every at, motion in meeting.floor.questions.filter(is_carried_over) {
    if meeting.has_reached(motion.root) {
      result[at].reason
        == phrases.delay_text(if motion.status is :waiting(delay) { delay } else { :left_pending })
    } else {
      result[at].reason.starts_with("Not taken up. At an earlier meeting: ")
    }
  }

  meeting.floor.questions.filter(is_carried_over).map(motion => leftover(meeting, motion))
}

fn leftover(meeting: Meeting, motion: Question) -> Leftover {
  business = business_for(meeting.floor, motion)
  reason = phrases.delay_text(business.delay)
  if meeting.has_reached(motion.root) { return Leftover { business, reason } }
  old_reason = reason[..1].lower_ascii() + reason[1..]
  Leftover { business, reason: "Not taken up. At an earlier meeting: {old_reason}" }
}

pub fn Report.plain_text(self) -> Text {
  // Between the opening and the closing come all of the paragraphs, once each and in order.
  claim result.starts_with(
    "{@title}\n{@date}\n\n" + spaced(@opening) + spaced(@paragraphs.map(paragraph_text)) + @closing
  )

  var blocks: List<Text> = ["{@title}\n{@date}"]
  blocks.extend(@opening)
  blocks.extend(@paragraphs.map(paragraph_text))
  blocks.push(@closing)
  blocks.push(
    if @carried_over.is_empty() { "Business carried over: none." } else { "Business carried over:" }
  )
  blocks.extend(@carried_over.map(business_text))
  if @approval is some(approval) { blocks.push(approval) }
  if @signature is some(signature) { blocks.push(signature) }
  spec closing_at = 1 + @opening.size + @paragraphs.size
  prove blocks[..closing_at] == blocks[..1] + @opening + @paragraphs.map(paragraph_text)
  proof joined_up_to(blocks, closing_at)
  blocks.join("\n\n") + "\n"
}

spec fn spaced(blocks: [Text]) -> [u8] { blocks.flat_map(block => block + "\n\n") }

fn paragraph_text(paragraph: Paragraph) -> Text {
  spec margin = if paragraph.is_part { "    " } else { "" }
  claim if paragraph.content is :motion(told) and not told.result.is_empty() {
    result.starts_with("{margin}{told.name}: {told.wording}\n")
      and result.ends_with("\n{margin}{told.result}")
      and (told.history.is_empty() or result.ends_with("{told.history}\n{margin}{told.result}"))
  }

  lines: List<Text> = match paragraph.content {
    :motion(motion) => ["{motion.name}: {motion.wording}", motion.history, motion.result]
    :remark(_, text) => [text]
  }

  indent = if paragraph.is_part { "    " } else { "" }
  lines.filter(line => not line.is_empty()).map(line => "{indent}{line}").join("\n")
}

fn business_text(carried: Leftover) -> Text {
  business = carried.business
  lines = ["- {business.motion.proposal.words}", sentence(carried.reason)]
  (lines + phrases.open_amendments(business)).join("\n  ")
}

proof fn counts_agree(listed: [minutes.Item], paragraphs: [Paragraph], at: Int) {
  require listed.size == paragraphs.size
  require every index, item in listed { tells_of(paragraphs[index], at) == item.is_motion(at) }
  claim paragraphs.count(it => tells_of(it, at)) == listed.count(item => item.is_motion(at))

  if not listed.is_empty() { counts_agree(listed[1..], paragraphs[1..], at) }
}

proof fn joined_up_to(blocks: [Text], at: Int) {
  require 0 <= at < blocks.size
  claim blocks.join("\n\n").starts_with(spaced(blocks[..at]) + blocks[at])

  if at > 0 { joined_up_to(blocks[1..], at - 1) }
}
