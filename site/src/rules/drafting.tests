import sim
import ./pieces { pieces_in }
import ./retracing { taps_for }

const motion = "Buy a (small) shed, for $200."

fn amended(first: Size, last: Size, placement: Placement, typed: Str) -> Text {
  draft(motion, Selection { first, last }, placement, typed).outcome()
}

test "replacing words keeps the spaces and punctuation around them" {
  expect amended(8, 8, :instead, " $350\n") == "Buy a (small) shed, for $350."
  expect amended(3, 3, :instead, "very  large") == "Buy a (very large) shed, for $200."
  expect amended(6, 6, :instead, "and rake") == "Buy a (small) shed and rake for $200."
  expect amended(1, 5, :instead, ", today") == "Buy, today, for $200."
  expect amended(8, 8, :instead, ".5 acres") == "Buy a (small) shed, for .5 acres."
  expect amended(0, 9, :instead, "Rent one.") == "Rent one."
}

test "striking words leaves no stray space" {
  expect amended(2, 4, :instead, "") == "Buy a shed, for $200."
  expect amended(0, 0, :instead, "") == "a (small) shed, for $200."
  expect amended(6, 6, :instead, "") == "Buy a (small) shed for $200."
  expect amended(5, 5, :instead, "") == "Buy a (small), for $200."
  expect amended(2, 2, :instead, "") == "Buy a small) shed, for $200."
  expect amended(7, 9, :instead, "") == "Buy a (small) shed,"
}

test "inserted words get the spaces that they need" {
  expect amended(0, 0, :before, "Please") == "Please Buy a (small) shed, for $200."
  expect amended(3, 3, :before, "very") == "Buy a (very small) shed, for $200."
  expect amended(5, 5, :before, "red") == "Buy a (small) red shed, for $200."
  expect amended(7, 8, :after, ", at most") == "Buy a (small) shed, for $200, at most."
}

test "with nothing selected, words are added at the end" {
  expect draft("Buy a shed.", none, :instead, "and a rake").outcome() == "Buy a shed and a rake."
  expect draft("Buy a shed.", none, :instead, "and a rake.").outcome() == "Buy a shed and a rake."
  expect draft("Buy a shed.", none, :instead, "Paint it.").outcome() == "Buy a shed. Paint it."
  expect draft("Buy a shed", none, :instead, "today").outcome() == "Buy a shed today"
  expect draft("Meet at 8 p.m.", none, :instead, "today.").outcome() == "Meet at 8 p.m. today."
  expect draft("Pay $2.50.", none, :instead, "each").outcome() == "Pay $2.50 each."
}

test "an abbreviation's period serves as the final one too" {
  expect draft("Meet at 8 p.m.", none, :instead, "sharp").outcome() == "Meet at 8 p.m. sharp."
  expect draft("Meet at 8 p.m.", none, :instead, "Be there!").outcome()
    == "Meet at 8 p.m. Be there!"
  expect draft("Pay $5.", none, :instead, "U.S.").outcome() == "Pay $5 U.S."
  expect draft("Meet at 8 p.m.", Selection { first: 1, last: 3 }, :instead, "").outcome() == "Meet."
  expect draft("Meet at 8 p.m. sharp.", Selection { first: 4, last: 4 }, :instead, "").outcome()
    == "Meet at 8 p.m."
}

test "a stray period can be struck" {
  expect draft("At 8 p.m.. today.", Selection { first: 3, last: 3 }, :instead, "").outcome()
    == "At 8 p.m. today."
}

test "a draft always fits its wording, and leaves it tidy" (typed: Text, placement: Placement) {
  text = tidy("{motion} {typed} “né” !")
  count = pieces_in(text).size
  first = Sim.below(count)
  last = first + Sim.below(count - first)
  for words in [typed[..], "", ", and", "("] {
    change = draft(text, Selection { first, last }, placement, words)
    expect change.passage.whole() == text
    expect change.outcome() == tidy(change.outcome())
  }
}

const wordings: List<Text> = [
  motion,
  "Meet at 7 p.m.",
  "Open at 9 a.m. sharp. Post “Keep out.” Go!",
  "Wait... and see",
  "June",
]

fn some_selection(text: Str) -> Selection? {
  count = pieces_in(text).size
  first = Sim.below(count + 1)
  if first == count { return none }
  Selection { first, last: first + Sim.below(min(3, count - first)) }
}

test "the taps that are worked out from an amendment give that very amendment" (_: u16) {
  for text in wordings {
    for typed in ["", "new", "new.", "Do it.", "Do it!", "8 p.m.", ", and", ". Then", "("] {
      change = draft(text, some_selection(text), sim.one_of(Placement.all), typed)
      (selection, placement) = taps_for(change)
      expect draft(text, selection, placement, change.words) == change
    }
  }
}

test "no period is left just after the end of a sentence" {
  expect draft("Meet at 7 p.m.", none, :instead, ". Be there").outcome()
    == "Meet at 7 p.m. Be there."
  expect draft("Buy a shed.", none, :instead, "Paint it!").outcome() == "Buy a shed. Paint it!"
  expect draft("Buy a shed.", none, :instead, "now!").outcome() == "Buy a shed now!"
  expect draft("Wait...", none, :instead, "and see.").outcome() == "Wait... and see."
  expect draft("At 7 p.m.", none, :instead, ".5 miles on").outcome() == "At 7 p.m. .5 miles on."
}

test "whatever is tapped and typed, no period follows another final mark" (_: u16) {
  for text in ["Meet at 7 p.m.", "Open at 9 a.m. sharp. Post “Keep out.” Go!", "Ask why? twice."] {
    for typed in ["", "new", "new.", "now!", "Who pays?", "8 p.m.", ".", ". Then", ". Go!"] {
      outcome = draft(text, some_selection(text), sim.one_of(Placement.all), typed).outcome()
      expect not ["..", "!.", "?."].any(marks => outcome.contains(marks))
      expect outcome.contains(typed.trim_prefix(".").trim_suffix(".").trim())
    }
  }
}
