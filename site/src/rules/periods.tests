// Random amendments to wordings that are full of abbreviations, compared with a plain model. It
// keeps a list of words and marks, and only thinks of the final period when it writes them out.
import sim
import ./drafting { draft }
import ./floor { Floor }
import ./pieces { pieces_in }
import ./question { Proposal }
import ./taps { Placement, Selection }

const runs: List<Text> = [
  "noon", "7", "$2.50", "p.m.", "U.S.", "Ph.D.", "7p.m.", "é.g.", "a.m. , sharp", "( U.K. )",
]

fn some_pieces() -> List<Text> {
  var pieces = List<Text>()
  for _ in 0..=Sim.below(3) {
    run = sim.one_of(runs)
    for piece in run.split(' ') { pieces.push(piece) }
  }

  pieces
}

// A motion keeps its own space if new words are amended to start or end with a comma or a bracket.
// The model doesn't follow those spaces, so wordings are compared without them.
fn closed_up(text: Str) -> Text {
  text.replace(" ,", ",").replace(" )", ")").replace("( ", "(")
}

fn written(pieces: [Text]) -> Text { closed_up(pieces.join(" ")) }

fn as_sentence(pieces: [Text]) -> Text { "{written(pieces).trim_suffix(".")}." }

fn word_positions(pieces: [Text]) -> List<Size> {
  var found = List<Size>()
  for at, piece in pieces {
    if not piece.bytes.all(it => it is '.' | ',' | '(' | ')') { found.push(at) }
  }

  found
}

// Carries an amendment to the top question, perhaps after amending it, and returns the new pieces.
fn amended(edit floor: Floor, pieces: [Text]) -> List<Text> {
  question = copy (floor.current() else panic("nothing was pending"))
  text = question.wording
  buttons: List<Text> = pieces_in(text).map(piece => Text(text[piece.from..piece.to]))
  (words, taps) = (word_positions(pieces), word_positions(buttons))
  expect taps.map(at => buttons[at]) == words.map(at => pieces[at])

  first = Sim.below(words.size)
  last = first + Sim.below(words.size - first)
  var selection: Selection? = Selection { first: taps[first], last: taps[last] }
  var from: Int = words[first], to: Int = words[last] + 1
  var placement = Placement.instead, inserted = some_pieces()
  match Sim.below(5) {
    0 => (placement, to) = (Placement.before, from)
    1 => (placement, from) = (Placement.after, to)
    2 => {
      (selection, from, to) = (none, pieces.size, pieces.size)
      inserted.insert(0, "and")
    }
    3 if last - first + 1 < words.size => inserted.clear()
    else => {}
  }

  is_amendable = question.kind() == :main and not inserted.is_empty()
  types_a_period = is_amendable and to == pieces.size and Sim.below(2) == 0
  typed = if types_a_period { as_sentence(inserted) } else { written(inserted) }
  change = draft(text, selection, placement, typed, kind: question.kind())
  expect change.words.starts_with(written(inserted))
  expect closed_up(change.passage.struck.trim()).starts_with(written(pieces[from..to]))

  floor.propose(Proposal { kind: :amendment, words: change.words, passage: change.passage }, "")
  if is_amendable {
    for _ in 0..Sim.below(3) { inserted = amended(edit floor, inserted) }
  }

  floor.decide(:consent)
  pieces[..from] + inserted + pieces[to..]
}

test "amendments split no abbreviation, and leave no period stray or missing" (_: u16) {
  var floor = Floor(), pieces = some_pieces()
  floor.propose(Proposal { kind: :main, words: as_sentence(pieces) }, "")
  for _ in 0..10 {
    pieces = amended(edit floor, pieces)
    expect closed_up(floor.questions[0].wording) == as_sentence(pieces)
  }
}

test "the time that a motion is postponed to isn't given a sentence's period" (_: u16) {
  var floor = Floor(), pieces = some_pieces()
  floor.propose(Proposal { kind: :main, words: "Buy a shed." }, "")
  floor.propose(Proposal { kind: :postpone, words: written(pieces) }, "")
  for _ in 0..10 {
    pieces = amended(edit floor, pieces)
    expect closed_up(floor.questions[1].wording) == written(pieces)
  }
}
