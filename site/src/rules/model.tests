// Long runs of random meetings, compared with a plain model that keeps real stacks of word lists.
import sim
import ./book { Book }
import ./bylaws { Bylaws, Preset }
import ./drafting { Selection, draft }
import ./event { Event }
import ./floor { Floor }
import ./procedure { Refusal }
import ./question { Kind, Proposal }

const now = Moment.epoch()

// An amendment's words take the place of `first..=last` in the card beneath it.
data Card { kind: Kind, words: List<Text>, first: Size = 0, last: Size = 0 }
data Pile { number: Int, cards: List<Card> }
data Model { stack: List<Card> = [], number: Int = 0, shelf: List<Pile> = [] }

fn Model.carry(edit self) {
  card = @stack.pop() else panic("nothing was pending")
  match card.kind {
    :amendment => {
      edit beneath = @stack[@stack.size - 1]
      beneath.words = beneath.words[..card.first] + card.words + beneath.words[card.last + 1..]
    }
    :refer | :postpone | :lay_on_table => @shelve()
    else => {}
  }
}

fn Model.shelve(edit self) {
  cards = replace(edit @stack, [])
  if cards.first()?.kind == :main { @shelf.push(Pile { number: @number, cards }) }
  @shelf.sort_by(pile => pile.number)
}

fn Model.adjourn(edit self) {
  @shelve()
  for edit pile in @shelf {
    if pile.cards.find_where(card => card.kind is not :main | :amendment) is some(end) {
      pile.cards.truncate(end)
    }
  }
}

fn floor_of(book: Book) -> read Floor { book.meetings[book.meetings.size - 1].floor }

// The club's rules may refuse an event, but one that they allow always has to fit.
fn accepts(edit book: Book, event: Event) -> Bool {
  book.record(now, event) catch refusal {
    if refusal == Refusal.does_not_fit { panic("a step that was offered couldn't be taken") }
    return false
  }

  true
}

fn try_moving(edit book: Book, edit model: Model, kind: Kind, turn: Int) {
  var card = Card { kind, words: if kind.has_words { ["a{turn}", "b", "c{turn}"] } else { [] } }
  var proposal = Proposal { kind: :main }
  if kind == :amendment {
    amended = model.stack.last() else return
    beneath = amended.words
    if beneath.is_empty() { return }
    card.first = Sim.below(beneath.size)
    card.last = card.first + Sim.below(beneath.size - card.first)
    selection = Selection { first: card.first, last: card.last }
    change = draft(beneath.join(" "), selection, :instead, card.words.join(" "), kind: amended.kind)
    proposal = Proposal { kind, words: change.words, passage: change.passage }
  } else {
    proposal = Proposal { kind, words: card.words.join(" ") }
  }

  if not accepts(edit book, :moved(proposal, "Ana")) { return }
  model.stack.push(card)
  if kind == :main { model.number = turn }
}

fn try_a_step(edit book: Book, edit model: Model, turn: Int) {
  match Sim.below(12) {
    0 => try_moving(edit book, edit model, :main, turn)
    1..=3 => try_moving(edit book, edit model, :amendment, turn)
    4..=5 => try_moving(edit book, edit model, sim.one_of(Kind.all), turn)
    6..=7 => if accepts(edit book, :voted(:consent)) { model.carry() }
    8 => {
      ending = sim.one_of([Event.voted(:voice(false)), :dropped(:withdrawn), :dropped(:unseconded)])
      if accepts(edit book, ending) { model.stack.pop() }
    }
    9 if not model.shelf.is_empty() => {
      roots = floor_of(book).positions_where(it => it.kind() == :main and it.status is :waiting(_))
      choice = Sim.below(model.shelf.size)
      if accepts(edit book, :taken_up(roots[choice])) {
        pile = model.shelf.remove(choice)
        (model.number, model.stack) = (pile.number, pile.cards)
      }
    }
    else => _ = accepts(edit book, :resumed)
  }
}

test "the stack and its wordings match a plain model, from meeting to meeting" (
  preset: Preset,
  _: u16,
) {
  var book = Book { bylaws: Bylaws { motions: preset.motions() } }, model = Model {}
  book.call_to_order(now, "", [])
  for turn in 0..120 {
    try_a_step(edit book, edit model, turn)
    if Sim.below(4) > 0 { _ = accepts(edit book, :seconded("Ben")) }
    if book.open_meeting() is none {
      model.adjourn()
      expect book.carried_over().map(it => it.motion.proposal.words)
        == model.shelf.map(pile => pile.cards[0].words.join(" "))
      book.call_to_order(now, "", [])
    }

    floor = floor_of(book)
    expect floor.stack().map(at => floor.questions[at].wording)
      == model.stack.map(card => card.words.join(" "))
  }
}
