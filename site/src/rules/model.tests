// Long runs of random meetings, compared with a plain model that keeps real stacks of word lists.
// The model decides for itself what's in order and what carries.
import json
import messages
import sim
import ./book { Book }
import ./bylaws { Bylaws, MotionRule, Preset }
import ./drafting { draft }
import ./event { Event, Point, Ruling }
import ./floor { Floor }
import ./meeting { Entry }
import ./procedure { Refusal, Step, step_for }
import ./question { Kind, Proposal }
import ./report
import ./taps { Selection }
import ./vote { Tally, Threshold }

with Intl = messages.English {}

const now = Moment.epoch()
const members: List<Text> = ["Ana", "Ben", "Cy"]

// A motion can interrupt only those that come before it here.
const precedence: List<Kind> = [
  :main, :amendment, :refer, :postpone, :close_debate, :lay_on_table, :recess, :adjourn,
]

const other_steps: List<Step> = [
  :second, :vote, :withdraw, :lapse, :take_up, :raise_point, :give_ruling, :declare_recess, :resume,
  :note, :take_attendance, :declare_adjourned, :approve,
]

// An amendment's words take the place of `first..=last` in the card beneath it. No two cards have
// the same mover.
data Card {
  kind: Kind,
  mover: Text,
  words: List<Text>,
  first: Size = 0,
  last: Size = 0,
  is_seconded: Bool = false,
  is_closed: Bool = false,
}

data Pile { number: Int, cards: List<Card>, decision: Text?, is_old: Bool = false }
type Stage = sitting | hearing_a_point | recessed | over

data Model {
  rules: Bylaws,
  stage: Stage = :sitting,
  present: List<Text> = members,
  stack: List<Card> = [],
  number: Int = 0,
  shelf: List<Pile> = [],
  // The mover and the result of each question that this meeting has settled.
  results: List<(Text, Text)> = [],
  // Whether each earlier meeting's minutes are approved.
  approved: List<Bool> = [],
}

fn Model.rule(self, kind: Kind) -> MotionRule {
  @rules.motions.get(kind) else panic("no such rule")
}

fn Model.allows(self, step: Step) -> Bool {
  match @stage {
    :over => false
    :recessed => step is :resume | :declare_adjourned | :note | :take_attendance
    :hearing_a_point => step is :give_ruling | :note | :take_attendance
    :sitting => @allows_while_sitting(step)
  }
}

fn Model.allows_while_sitting(self, step: Step) -> Bool {
  may_act = @present.size >= @rules.quorum or @stack.any(card => card.kind is :recess | :adjourn)
  lacks_second = @stack.last() is some(top) and not top.is_seconded and @rule(top.kind).needs_second
  match step {
    :propose(kind) => @rule(kind).is_allowed
      and (may_act or kind is :recess | :adjourn)
      and not lacks_second
      and @has_room_for(kind)
    :second => may_act and lacks_second
    :lapse => may_act and lacks_second
    :vote => may_act and not @stack.is_empty() and not lacks_second
    :withdraw => @stack.last() is some(card)
      and (not card.is_seconded or (may_act and @rules.may_withdraw_after_second))
    :take_up => may_act and @stack.is_empty() and not @shelf.is_empty()
    :approve => may_act and @stack.is_empty()
    :give_ruling | :resume => false
    :raise_point | :declare_recess | :note | :take_attendance | :declare_adjourned => true
  }
}

fn Model.has_room_for(self, kind: Kind) -> Bool {
  top = @stack.last() else return kind is :main | :recess | :adjourn
  if top.is_closed and kind is not :lay_on_table | :recess | :adjourn { return false }
  if kind != :amendment {
    return @stack.all(card => place_of(card.kind) < place_of(kind))
  }

  is_two_deep = @stack.map(card => card.kind) is [.., :amendment, :amendment]
  @rule(top.kind).is_amendable and not top.words.is_empty() and not is_two_deep
}

fn place_of(kind: Kind) -> Int { precedence.find(kind) else panic("no such kind") }

fn Model.settle(edit self, result: Str) -> Card {
  card = @stack.pop() else panic("nothing was pending")
  @results.push((card.mover, result))
  card
}

fn Model.decide(edit self, is_carried: Bool, how: Str) {
  card = @settle("{if is_carried { "Carried" } else { "Defeated" }} {how}.")
  if not is_carried { return }
  match card.kind {
    :amendment => {
      edit beneath = @stack[@stack.size - 1]
      beneath.words = beneath.words[..card.first] + card.words + beneath.words[card.last + 1..]
    }
    :refer => @shelve("Referred to {card.words.join(" ")}")
    :postpone => @shelve("Postponed until {card.words.join(" ")}")
    :lay_on_table => @shelve("Laid on the table")
    :close_debate => @stack[@stack.size - 1].is_closed = true
    :recess => @stage = :recessed
    :adjourn => @stage = :over
    :main => {}
  }
}

fn Model.shelve(edit self, decision: Text?) {
  cards = replace(edit @stack, [])
  if cards.first()?.kind == :main { @shelf.push(Pile { number: @number, cards, decision }) }
  @shelf.sort_by(pile => pile.number)
}

fn Model.bring_forward(edit self) {
  self = Model { rules: @rules, shelf: @shelf, approved: @approved + [false] }
  for edit pile in @shelf {
    pile.is_old = true
    if pile.cards.find_where(card => card.kind is not :main | :amendment) is some(end) {
      pile.cards.truncate(end)
    }

    for edit card in pile.cards { card.is_closed = false }
  }
}

fn floor_of(book: Book) -> read Floor { book.meetings[book.meetings.size - 1].floor }

// An event has to be recorded just when the model allows its step, and then it always has to fit.
fn accepts(edit book: Book, model: Model, step: Step, event: Event) -> Bool {
  book.record(now, event) catch refusal {
    expect refusal != Refusal.does_not_fit and not model.allows(step)
    return false
  }

  expect model.allows(step)
  true
}

fn try_moving(edit book: Book, edit model: Model, kind: Kind, turn: Int) {
  var card = Card {
    kind,
    mover: "M{turn}",
    words: if kind.has_words { ["a{turn}", "b", "c{turn}"] } else { [] },
  }

  var proposal = Proposal { kind: :main }
  if kind == :amendment {
    amended = model.stack.last() else return
    beneath = amended.words
    if beneath.is_empty() { return }
    card.first = Sim.below(beneath.size)
    card.last = card.first + Sim.below(beneath.size - card.first)
    selection = Selection { first: card.first, last: card.last }
    change = draft(beneath.join(" "), selection, :instead, card.words.join(" "), kind: amended.kind)
    proposal = Proposal { kind, words: change.words, passage: change.passage }
  } else {
    proposal = Proposal { kind, words: card.words.join(" ") }
  }

  if not accepts(edit book, model, :propose(kind), :moved(proposal, card.mover)) { return }
  model.stack.push(card)
  if kind == :main { model.number = turn }
}

fn try_a_count(edit book: Book, edit model: Model) {
  threshold = model.rule(model.stack.last()?.kind else :main).threshold
  (ayes, noes, abstentions) = (u32(Sim.below(8)), u32(Sim.below(3)), u32(Sim.below(2) * 9))
  (is_enough, needed) = match threshold {
    :majority => (ayes > noes, "")
    :two_thirds => (ayes >= 2 * noes, " (two thirds needed)")
    :three_quarters => (ayes >= 3 * noes, " (three quarters needed)")
    :unanimous => (noes == 0, " (a unanimous vote needed)")
  }

  if accepts(
    edit book,
    model,
    :vote,
    :voted(:counted(Tally { ayes, noes, abstentions }, threshold)),
  ) {
    abstaining = if abstentions == 0 { "" } else { ", 9 abstaining" }
    model.decide(is_enough and ayes > 0, "with {ayes} for and {noes} against{abstaining}{needed}")
  }
}

fn try_ending(edit book: Book, edit model: Model) {
  match Sim.below(3) {
    0 => if accepts(edit book, model, :withdraw, :dropped(:withdrawn)) {
      _ = model.settle("Withdrawn.")
    }
    1 => if accepts(edit book, model, :lapse, :dropped(:unseconded)) {
      _ = model.settle("Not seconded.")
    }
    else => if accepts(edit book, model, :vote, :voted(:voice(false))) {
      model.decide(false, "by voice vote")
    }
  }
}

fn try_taking_up(edit book: Book, edit model: Model) {
  if model.shelf.is_empty() { return }
  roots = floor_of(book).positions_where(it => it.kind() == :main and it.status is :waiting(_))
  choice = Sim.below(model.shelf.size)
  if accepts(edit book, model, :take_up, :taken_up(roots[choice])) {
    pile = model.shelf.remove(choice)
    (model.number, model.stack) = (pile.number, pile.cards)
  }
}

fn try_approving(edit book: Book, edit model: Model) {
  if model.approved.is_empty() { return }
  position = Sim.below(model.approved.size)
  expect (book.approval_to_record(position) is none) == model.approved[position]
  if accepts(edit book, model, :approve, :approved(book.approval_to_record(position) else return)) {
    model.approved[position] = true
  }
}

fn try_interrupting(edit book: Book, edit model: Model) {
  point = Point { raised_by: "Cy", words: "No notice." }
  match Sim.below(6) {
    0..=2 => if accepts(edit book, model, :raise_point, :point_raised(point)) {
      model.stage = :hearing_a_point
    }
    3 => if accepts(edit book, model, :declare_recess, :recessed) { model.stage = :recessed }
    4 => if accepts(edit book, model, :declare_adjourned, :adjourned) { model.stage = :over }
    else => _ = accepts(edit book, model, :note, :noted("Tea."))
  }
}

fn try_resuming(edit book: Book, edit model: Model) {
  if accepts(edit book, model, :resume, :resumed) {
    model.stage = :sitting
    return
  }

  // The form only offers to rule a question out if there is one.
  ruling = sim.one_of(Ruling.all.filter(it => it != :out_of_order or not model.stack.is_empty()))
  if accepts(edit book, model, :give_ruling, :ruled(ruling)) {
    model.stage = :sitting
    if ruling == :out_of_order { _ = model.settle("Ruled out of order.") }
  }
}

fn try_a_roll_call(edit book: Book, edit model: Model) {
  var here = List<Text>()
  for name in members {
    if Sim.below(4) > 0 { here.push(name) }
  }

  arrived = here.filter(name => not model.present.has(name))
  left = model.present.filter(name => not here.has(name))
  if accepts(edit book, model, :take_attendance, :attendance(arrived, left)) {
    model.present = here
  }
}

fn change_the_rules(edit book: Book, edit model: Model) {
  model.rules.quorum = u32(Sim.below(members.size + 1))
  model.rules.may_withdraw_after_second = Sim.below(2) == 0
  model.rules.motions[sim.one_of(Kind.all)] = MotionRule {
    is_allowed: Sim.below(8) > 0,
    needs_second: Sim.below(2) == 0,
    is_amendable: Sim.below(4) > 0,
    threshold: sim.one_of(Threshold.all),
  }

  book.bylaws = model.rules
}

fn try_a_step(edit book: Book, edit model: Model, turn: Int) {
  if model.stage != :sitting and Sim.below(2) == 0 { return try_resuming(edit book, edit model) }
  if model.stack.last()?.is_seconded == false
      and Sim.below(4) > 0
      and accepts(edit book, model, :second, :seconded("Ben")) {
    model.stack[model.stack.size - 1].is_seconded = true
    return
  }

  match Sim.below(21) {
    0..=1 => try_moving(edit book, edit model, :main, turn)
    2..=5 => try_moving(edit book, edit model, :amendment, turn)
    6..=9 => try_moving(edit book, edit model, sim.one_of(Kind.all), turn)
    10..=11 => if accepts(edit book, model, :vote, :voted(:consent)) {
      model.decide(true, "without objection")
    }
    12..=13 => try_a_count(edit book, edit model)
    14 => try_ending(edit book, edit model)
    15..=16 => try_taking_up(edit book, edit model)
    17 => try_interrupting(edit book, edit model)
    18 => try_a_roll_call(edit book, edit model)
    19 => try_approving(edit book, edit model)
    else => change_the_rules(edit book, edit model)
  }
}

// The model undoes by going back to a copy of itself. It has one from before each of this meeting's
// events.
fn undo_a_few(edit book: Book, edit model: Model, edit history: List<Model>) {
  var undone = List<(Entry, Model)>()
  for _ in 0..=Sim.below(4) {
    latest = book.meetings.size - 1
    if model.stage == :over { expect book.undo() is none }
    entry = if model.stage == :over {
      some(book.reopen(latest, copy book.meetings[latest]))
    } else {
      book.undo()
    }

    expect (entry is none) == history.is_empty()
    earlier = history.pop() else break
    undone.push((entry else break, model))
    model = Model { ..earlier, rules: model.rules }
    expect_the_same_floor(book, model)
  }

  // Redo is held to the rules as they are now.
  while Sim.below(3) > 0 and undone.pop() is some((entry, later)) {
    if not accepts(edit book, model, step_for(entry.event), entry.event) { return }
    history.push(model)
    model = Model { ..later, rules: model.rules }
    expect_the_same_floor(book, model)
  }
}

fn reload(edit book: Book) {
  saved = json.decode<Book>(json.encode(book))
  expect saved == book
  book = saved
}

fn event_count(book: Book) -> Int { book.meetings[book.meetings.size - 1].entries.size }

fn expect_the_same_floor(book: Book, model: Model) {
  floor = floor_of(book)
  expect floor.stack().map(at => floor.questions[at].wording)
    == model.stack.map(card => card.words.join(" "))
  steps = Kind.all.map(kind => Step.propose(kind)) + other_steps
  expect steps.filter(step => book.refusal(step) is none)
    == steps.filter(step => model.allows(step))
  approved = book.approved_positions()
  expect List.filled_by(book.meetings.size, at => approved.has(at)) == model.approved + [false]
}

// Each motion is found in the text by its mover, and its result is on the next line.
fn expect_each_motion_once(book: Book, model: Model) {
  var expected = copy model.results
  for card in model.stack + model.shelf.flat_map(pile => pile.cards) {
    expected.push((card.mover, "Unfinished."))
  }

  minutes = report.write(book.meetings[book.meetings.size - 1]).plain_text()
  var found = List<(Text, Text)>()
  for block in minutes.split_text("\n\n") {
    credit = block.cut_text("Moved by ").1 else continue
    result = credit.lines()[1].trim()
    found.push((credit.cut('.').0.cut(',').0, "{result.cut('.').0}."))
  }

  expect found.sorted() == expected.sorted()
}

fn expect_only_its_own_decisions(book: Book, model: Model) {
  var results = List<Text>(), reasons = List<Text>()
  for pile in model.shelf {
    reason = pile.decision else "Left pending at adjournment"
    if pile.is_old {
      results.extend(pile.cards.map(_ => "Unfinished. Not taken up."))
      reasons.push("  Not taken up. At an earlier meeting: {reason.lower_ascii()}.")
    } else {
      if pile.decision is not none { results.extend(pile.cards.map(_ => "Unfinished. {reason}.")) }
      reasons.push("  {reason}.")
    }
  }

  minutes = report.write(book.meetings[book.meetings.size - 1]).plain_text()
  lines = minutes.lines().map(line => Text(line.trim()))
  expect lines.filter(line => line.starts_with("Unfinished. ")).sorted() == results.sorted()
  carried_over = minutes.split_text("\n\n").filter(block => block.starts_with("- "))
  expect carried_over.map(block => Text(block.lines()[1])) == reasons
}

fn meet_again(edit book: Book, edit model: Model) {
  expect_each_motion_once(book, model)
  model.shelve(none)
  expect_only_its_own_decisions(book, model)
  model.bring_forward()
  expect book.carried_over().map(it => it.motion.proposal.words)
    == model.shelf.map(pile => pile.cards[0].words.join(" "))
  book.call_to_order(now, "", members)
}

test "the keys, the stack and the minutes match a plain model, from meeting to meeting" (
  preset: Preset,
  _: u16,
) {
  rules = Bylaws { motions: preset.motions() }
  var book = Book { bylaws: rules }, model = Model { rules }, history = List<Model>()
  book.call_to_order(now, "", members)
  for turn in 0..250 {
    (before, count) = (copy model, event_count(book))
    try_a_step(edit book, edit model, turn)
    if event_count(book) > count { history.push(before) }
    expect_the_same_floor(book, model)
    if Sim.below(20) == 0 { undo_a_few(edit book, edit model, edit history) }
    if Sim.below(20) == 0 { reload(edit book) }
    if model.stage == :over {
      meet_again(edit book, edit model)
      history.clear()
    }
  }

  expect_each_motion_once(book, model)
}
