// Long runs of random meetings, compared with a plain model that keeps real stacks of word lists.
import messages
import sim
import ./book { Book }
import ./bylaws { Bylaws, Preset }
import ./drafting { Selection, draft }
import ./event { Event }
import ./floor { Floor }
import ./procedure { Refusal }
import ./question { Kind, Proposal }
import ./report

with Intl = messages.English {}

const now = Moment.epoch()

// An amendment's words take the place of `first..=last` in the card beneath it.
data Card { kind: Kind, words: List<Text>, first: Size = 0, last: Size = 0 }
data Pile { number: Int, cards: List<Card>, decision: Text?, is_old: Bool = false }
data Model { stack: List<Card> = [], number: Int = 0, shelf: List<Pile> = [] }

fn Model.carry(edit self) {
  card = @stack.pop() else panic("nothing was pending")
  match card.kind {
    :amendment => {
      edit beneath = @stack[@stack.size - 1]
      beneath.words = beneath.words[..card.first] + card.words + beneath.words[card.last + 1..]
    }
    :refer => @shelve("Referred to {card.words.join(" ")}")
    :postpone => @shelve("Postponed until {card.words.join(" ")}")
    :lay_on_table => @shelve("Laid on the table")
    else => {}
  }
}

fn Model.shelve(edit self, decision: Text?) {
  cards = replace(edit @stack, [])
  if cards.first()?.kind == :main { @shelf.push(Pile { number: @number, cards, decision }) }
  @shelf.sort_by(pile => pile.number)
}

fn Model.bring_forward(edit self) {
  for edit pile in @shelf {
    pile.is_old = true
    if pile.cards.find_where(card => card.kind is not :main | :amendment) is some(end) {
      pile.cards.truncate(end)
    }
  }
}

fn floor_of(book: Book) -> read Floor { book.meetings[book.meetings.size - 1].floor }

// The club's rules may refuse an event, but one that they allow always has to fit.
fn accepts(edit book: Book, event: Event) -> Bool {
  book.record(now, event) catch refusal {
    if refusal == Refusal.does_not_fit { panic("a step that was offered couldn't be taken") }
    return false
  }

  true
}

fn try_moving(edit book: Book, edit model: Model, kind: Kind, turn: Int) {
  var card = Card { kind, words: if kind.has_words { ["a{turn}", "b", "c{turn}"] } else { [] } }
  var proposal = Proposal { kind: :main }
  if kind == :amendment {
    amended = model.stack.last() else return
    beneath = amended.words
    if beneath.is_empty() { return }
    card.first = Sim.below(beneath.size)
    card.last = card.first + Sim.below(beneath.size - card.first)
    selection = Selection { first: card.first, last: card.last }
    change = draft(beneath.join(" "), selection, :instead, card.words.join(" "), kind: amended.kind)
    proposal = Proposal { kind, words: change.words, passage: change.passage }
  } else {
    proposal = Proposal { kind, words: card.words.join(" ") }
  }

  if not accepts(edit book, :moved(proposal, "Ana")) { return }
  model.stack.push(card)
  if kind == :main { model.number = turn }
}

fn try_a_step(edit book: Book, edit model: Model, turn: Int) {
  match Sim.below(12) {
    0 => try_moving(edit book, edit model, :main, turn)
    1..=3 => try_moving(edit book, edit model, :amendment, turn)
    4..=5 => try_moving(edit book, edit model, sim.one_of(Kind.all), turn)
    6..=7 => if accepts(edit book, :voted(:consent)) { model.carry() }
    8 => {
      ending = sim.one_of([Event.voted(:voice(false)), :dropped(:withdrawn), :dropped(:unseconded)])
      if accepts(edit book, ending) { model.stack.pop() }
    }
    9 if not model.shelf.is_empty() => {
      roots = floor_of(book).positions_where(it => it.kind() == :main and it.status is :waiting(_))
      choice = Sim.below(model.shelf.size)
      if accepts(edit book, :taken_up(roots[choice])) {
        pile = model.shelf.remove(choice)
        (model.number, model.stack) = (pile.number, pile.cards)
      }
    }
    else => _ = accepts(edit book, :resumed)
  }
}

fn expect_only_its_own_decisions(book: Book, model: Model) {
  var results = List<Text>(), reasons = List<Text>()
  for pile in model.shelf {
    reason = pile.decision else "Left pending at adjournment"
    if pile.is_old {
      results.extend(pile.cards.map(_ => "Unfinished. Not taken up."))
      reasons.push("  Not taken up. At an earlier meeting: {reason.lower_ascii()}.")
    } else {
      if pile.decision is not none { results.extend(pile.cards.map(_ => "Unfinished. {reason}.")) }
      reasons.push("  {reason}.")
    }
  }

  minutes = report.write(book.meetings[book.meetings.size - 1]).plain_text()
  lines = minutes.lines().map(line => Text(line.trim()))
  expect lines.filter(line => line.starts_with("Unfinished. ")).sorted() == results.sorted()
  carried_over = minutes.split_text("\n\n").filter(block => block.starts_with("- "))
  expect carried_over.map(block => Text(block.lines()[1])) == reasons
}

test "the stack, its wordings and what's put off match a plain model, from meeting to meeting" (
  preset: Preset,
  _: u16,
) {
  var book = Book { bylaws: Bylaws { motions: preset.motions() } }, model = Model {}
  book.call_to_order(now, "", [])
  for turn in 0..120 {
    try_a_step(edit book, edit model, turn)
    if Sim.below(4) > 0 { _ = accepts(edit book, :seconded("Ben")) }
    if book.open_meeting() is none {
      model.shelve(none)
      expect_only_its_own_decisions(book, model)
      model.bring_forward()
      expect book.carried_over().map(it => it.motion.proposal.words)
        == model.shelf.map(pile => pile.cards[0].words.join(" "))
      book.call_to_order(now, "", [])
    }

    floor = floor_of(book)
    expect floor.stack().map(at => floor.questions[at].wording)
      == model.stack.map(card => card.words.join(" "))
  }
}
