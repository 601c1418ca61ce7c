// The minutes in words. The page and the plain text are both made from one Report.
import locale
import ./business { Business, business_for, carried_over, is_carried_over }
import ./floor { has_decided }
import ./meeting { Meeting, Opening }
import ./minutes { Outcome, is_brought_forward, items }
import ./phrases { sentence }
import ./question { Question }

pub data Report {
  title: Text,
  date: Text,
  opening: List<Text>,
  paragraphs: List<Paragraph>,
  closing: Text,
  carried_over: List<Leftover>,
  signature: Text?,
}

// One that's part of an item of business is set in under it.
pub data Paragraph { content: Content, is_part: Bool }
pub type Content = motion(Account) | remark(Text)

pub data Account { name: Text, wording: Text, history: Text, outcome: Outcome, result: Text }

// Business that's carried over, and why.
pub data Leftover { business: Business, reason: Text }

pub fn write(meeting: Meeting) -> Report {
  opening = meeting.opening
  noun = if meeting.is_adjourned() { "Minutes" } else { "Draft minutes" }
  Report {
    title: if opening.club.is_empty() { noun } else { "{opening.club}: {noun}" },
    date: locale.moment_date(opening.at, :full, opening.zone),
    opening: opening_sentences(opening),
    paragraphs: items(meeting).map(item => paragraph(meeting, item)),
    closing: closing_sentence(meeting),
    carried_over: leftovers(meeting),
    signature: if opening.secretary.is_empty() { none } else { "{opening.secretary}, Secretary" },
  }
}

fn time_of(opening: Opening, at: Moment) -> Text { locale.moment_time(at, zone: opening.zone) }

fn opening_sentences(opening: Opening) -> List<Text> {
  chair = if opening.chair.is_empty() { "" } else { ", with {opening.chair} in the chair" }
  call = sentence("The meeting was called to order at {time_of(opening, opening.at)}{chair}")
  if opening.present.is_empty() { return [call] }
  [call, sentence("Present ({opening.present.size}): {opening.present.join(", ")}")]
}

fn closing_sentence(meeting: Meeting) -> Text {
  if meeting.is_adjourned() and meeting.entries.last() is some(last) {
    return sentence("The meeting adjourned at {time_of(meeting.opening, last.at)}")
  }

  "The meeting has not yet adjourned."
}

fn paragraph(meeting: Meeting, item: minutes.Item) -> Paragraph {
  match item {
    :motion(at, outcome) => Paragraph {
      content: :motion(account(meeting, at, outcome)),
      is_part: meeting.floor.questions[at].root != at,
    }
    :remark(at, text, is_part) => Paragraph {
      content: :remark("{text} ({time_of(meeting.opening, at)})"),
      is_part,
    }
  }
}

fn account(meeting: Meeting, at: Size, outcome: Outcome) -> Account {
  // A result never says that a question was put off in a way that this meeting didn't vote for.
  spec asked = meeting.floor.questions[at]
  claim if asked.status is :waiting(delay) and outcome == :unfinished {
    has_decided(meeting.floor, asked.root, delay) or result.result == "Unfinished. Not taken up."
  }

  question = meeting.floor.questions[at]
  is_old = is_brought_forward(meeting, at)
  var name = phrases.name(meeting.floor, at), history = phrases.credit(question)
  if question.kind() is :amendment | :close_debate and question.parent != question.root {
    history = "On {phrases.name(meeting.floor, question.parent)}. {history}".trim()
  }

  if is_old {
    history = "Brought forward from the last meeting. {history}".trim()
  }

  if question.wording != question.moved.words {
    name.add(", as amended")
    history.add(if is_old { " As brought forward: " } else { " As first moved: " })
    history.add(phrases.proposal_text(question.moved))
  }

  result = sentence("{outcome.label}{detail(meeting, question)}")
  Account { name, wording: phrases.statement(question), history: history.trim(), outcome, result }
}

fn detail(meeting: Meeting, question: Question) -> Text {
  match question.status {
    :voted(vote) => " {phrases.vote_text(vote)}"
    :waiting(_) if not meeting.has_reached(question.root) => ". Not taken up"
    :waiting(delay) => ". {phrases.delay_text(delay)}"
    :pending | :dropped(_) => ""
  }
}

pub fn leftovers(meeting: Meeting) -> List<Leftover> {
  claim result.map(it => it.business) == carried_over(meeting.floor)

  meeting.floor.questions.filter(is_carried_over).map(motion => leftover(meeting, motion))
}

fn leftover(meeting: Meeting, motion: Question) -> Leftover {
  business = business_for(meeting.floor, motion)
  reason = phrases.delay_text(business.delay)
  if meeting.has_reached(motion.root) { return Leftover { business, reason } }
  old_reason = reason[..1].lower_ascii() + reason[1..]
  Leftover { business, reason: "Not taken up. At an earlier meeting: {old_reason}" }
}

pub fn Report.plain_text(self) -> Text {
  var blocks: List<Text> = ["{@title}\n{@date}"]
  blocks.extend(@opening)
  blocks.extend(@paragraphs.map(paragraph_text))
  blocks.push(@closing)
  blocks.push(
    if @carried_over.is_empty() { "Business carried over: none." } else { "Business carried over:" }
  )
  blocks.extend(@carried_over.map(business_text))
  if @signature is some(signature) { blocks.push(signature) }
  blocks.join("\n\n") + "\n"
}

fn paragraph_text(paragraph: Paragraph) -> Text {
  lines: List<Text> = match paragraph.content {
    :motion(motion) => ["{motion.name}: {motion.wording}", motion.history, motion.result]
    :remark(text) => [text]
  }

  indent = if paragraph.is_part { "    " } else { "" }
  lines.filter(line => not line.is_empty()).map(line => "{indent}{line}").join("\n")
}

fn business_text(carried: Leftover) -> Text {
  business = carried.business
  lines = ["- {business.motion.proposal.words}", sentence(carried.reason)]
  (lines + phrases.open_amendments(business)).join("\n  ")
}
