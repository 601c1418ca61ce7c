import ./wording { Passage }

fn amend(edit floor: Floor, before: Str, struck: Str, words: Str) {
  passage = Passage { before, struck, after: "" }
  floor.propose(Proposal { kind: :amendment, words, passage }, "Ben")
}

test "a motion comes back as amended, with its open amendments and nothing else" {
  var floor = Floor()
  floor.propose(Proposal { kind: :main, words: "Have tea" }, "Di")
  floor.decide(:consent)
  floor.propose(Proposal { kind: :main, words: "Buy a shed" }, "Ana")
  floor.second("Cy")
  amend(edit floor, "Buy a ", "shed", "barn")
  floor.decide(:consent)
  amend(edit floor, "Buy a barn", "", "in May")
  amend(edit floor, "in ", "May", "June")
  floor.propose(Proposal { kind: :refer, words: "the board" }, "Di")
  amend(edit floor, "the ", "board", "treasurer")
  floor.propose(Proposal { kind: :recess, words: "an hour" }, "Di")

  var next = bring_forward(carried_over(floor))
  expect next.questions.map(question => question.wording) == ["Buy a barn", "in May", "June"]
  expect next.questions.map(question => question.seconder else "nobody")
    == ["Cy", "nobody", "nobody"]
  expect next.questions.all(question => question.status == :waiting(:left_pending))
  expect carried_over(next) == carried_over(floor)

  next.take_up(0)
  next.decide(:consent)
  next.decide(:consent)
  expect next.questions[0].wording == "Buy a barn in June"
}
