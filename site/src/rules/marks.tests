// Random amendments among commas, brackets and quotes, compared with a plain model. It keeps a list
// of pieces, and knows which way each straight quote faces, where the page has to work that out.
import sim
import ./drafting { draft }
import ./pieces { pieces_in }
import ./retracing { taps_for }
import ./taps { Placement, Selection }

// In the model, "<" is a straight quote that opens, and ">" is one that closes.
fn opens(piece: Str) -> Bool { piece is "(" | "[" | "“" | "<" }

fn closes(piece: Str) -> Bool {
  piece is ")" | "]" | "”" | ">" | "," | ";" | "?" | "!" | "..."
}

fn shown(piece: Str) -> Text {
  if piece is "<" | ">" { `"` } else { piece }
}

fn written(pieces: [Text]) -> Text {
  var text = ""
  for at, piece in pieces {
    if at > 0 and not opens(pieces[at - 1]) and not closes(piece) { text.add(" ") }
    text.add(shown(piece))
  }

  text
}

fn listed(spaced: Str) -> List<Text> { spaced.split(' ').list().map(piece => Text(piece)) }

// A few words, with marks after some, and brackets or quotes around others.
fn some_phrase(may_quote: Bool = true, depth: Int = 2) -> List<Text> {
  var pieces = List<Text>()
  for _ in 0..=Sim.below(2) {
    if depth > 0 and Sim.below(2) == 0 {
      pair = listed(sim.one_of(["( )", "[ ]", "“ ”", if may_quote { "< >" } else { "( )" }]))
      pieces += [pair[0]] + some_phrase(may_quote and pair[0] != "<", depth - 1) + [pair[1]]
    } else {
      pieces.push(sim.one_of(["shed", "café", "members'", "$2.50", "1,000", ".5"]))
    }

    if Sim.below(3) == 0 { pieces += listed(sim.one_of([",", ";", "? !", "..."])) }
  }

  pieces
}

// New words may also open or close a bracket or a quote, and leave the rest to another amendment.
fn some_new_pieces(lone_quote: Str) -> List<Text> {
  if Sim.below(2) == 0 { return some_phrase() }
  listed(sim.one_of([
    ", and", "(", ")", "“", "”", "< new", "new >", "or (", "or <", "> , or", ") or (", "> or <",
    "< ... or so >", lone_quote,
  ]))
}

fn without_spaces(text: Str) -> Text { text.replace(" ", "") }

test "each mark is tapped by itself, and an amendment changes just what was picked" (_: u16) {
  for _ in 0..20 {
    pieces = some_phrase()
    text = written(pieces)
    expect pieces_in(text).map(piece => Text(text[piece.from..piece.to]))
      == pieces.map(it => shown(it))

    first = Sim.below(pieces.size)
    last = first + Sim.below(min(4, pieces.size - first))
    placement = sim.one_of(Placement.all)
    (from, to) = match placement {
      :instead => (first, last + 1)
      :before => (first, first)
      :after => (last + 1, last + 1)
    }

    // A quote by itself goes on the piece that was tapped, or faces as the one that it replaces.
    is_opening = if placement == :before { not closes(pieces[first]) } else { opens(pieces[last]) }
    lone_quote = if is_opening { "<" } else { ">" }
    inserted = if from < to and Sim.below(3) == 0 { [] } else { some_new_pieces(lone_quote) }
    change = draft(text, Selection { first, last }, placement, written(inserted))
    expect without_spaces(change.passage.struck) == without_spaces(written(pieces[from..to]))

    (selection, placed) = taps_for(change)
    expect draft(text, selection, placed, change.words) == change

    // Striking ") (" takes the only space there with it, and a lone quote brings none.
    takes_the_space =
      written(inserted) is "" | `"` and closes(pieces[first]) and opens(pieces[last])

    // Where new words end with a period just before another, one serves for both.
    shares_a_period = inserted.last() == "..." and pieces.get(to) == "..."
    if not takes_the_space and not shares_a_period {
      expect change.outcome() == written(pieces[..from] + inserted + pieces[to..])
    }
  }
}
