import ./vote { Tally }

fn described(before: Str, struck: Str, after: Str, words: Str) -> Text {
  amendment_text(Passage { before, struck, after }, words)
}

test "an amendment is stated as a strike, an insertion, both or a substitute" {
  expect described("Buy a", " red", " shed.", "") == "To strike “red”."
  expect described("Buy a ", "red", " shed.", "tan") == "To strike “red” and insert “tan”."
  expect described("We buy a", "", " shed.", "red") == "To insert “red” after “buy a”."
  expect described("Buy a shed", "", ".", "today") == "To insert “today” at the end."
  expect described("", "", "buy it.", "We") == "To insert “We” at the start."
  expect described("", "Buy it", "", "Rent it") == "To substitute “Rent it” for “Buy it”."
}

test "where words are repeated, the statement says which are meant" {
  expect described("Pay $5 now and ", "$5", " in May.", "$9")
    == "To strike “$5” after “now and” and insert “$9”."
  expect described("Tea in the hall, cake in the", "", " yard.", "back")
    == "To insert “back” after “cake in the”."
  expect described("very very", "", " very big", "X")
    == "To insert “X” after the opening “very very”."
}

test "a motion that's taken up again goes on with its own numbers" {
  var floor = Floor()
  floor.propose(Proposal { kind: :main, words: "A" }, "")
  floor.propose(Proposal { kind: :lay_on_table }, "")
  floor.decide(:consent)
  floor.propose(Proposal { kind: :main, words: "B" }, "")
  floor.decide(:consent)
  floor.take_up(0)
  floor.propose(Proposal { kind: :postpone, words: "8 p.m." }, "")
  expect [0, 1, 2, 3].map(at => number(floor, at)) == ["1", "1.1", "2", "1.2"]
  expect statement(floor.questions[3]) == "To postpone the motion until 8 p.m."
}

test "a count gives its figures, and any threshold but a majority" {
  expect vote_text(:counted(Tally { ayes: 5, noes: 2 }, :majority)) == "with 5 for and 2 against"
  expect vote_text(:counted(Tally { ayes: 5, noes: 3, abstentions: 1 }, :two_thirds))
    == "with 5 for and 3 against, 1 abstaining (two thirds needed)"
}
