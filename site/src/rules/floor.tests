import ./wording { Passage }

const carried = Vote.voice(true)
const defeated = Vote.voice(false)

fn amendment(before: Str, struck: Str, after: Str, words: Str) -> Proposal {
  Proposal { kind: :amendment, words, passage: Passage { before, struck, after } }
}

fn shed_with_amendment() -> Floor {
  var floor = Floor()
  floor.propose(Proposal { kind: :main, words: "Buy a shed." }, "Ana")
  floor.propose(amendment("Buy a ", "shed", ".", "red barn"), "Ben")
  floor
}

test "the amendment is voted on first, and is folded in if it carries" {
  var floor = shed_with_amendment()
  floor.decide(carried)
  expect floor.stack() == [0]
  expect floor.questions[0].wording == "Buy a red barn."
  expect floor.questions[0].moved.words == "Buy a shed."
}

test "an amendment to an amendment reaches the motion only if both carry" {
  is_carried = each(true, false)
  var floor = shed_with_amendment()
  floor.propose(amendment("", "red", " barn", "blue"), "Cy")
  floor.decide(carried)
  expect floor.questions.map(question => question.wording) == ["Buy a shed.", "blue barn", "blue"]
  floor.decide(:voice(is_carried))
  expect floor.questions[0].wording == if is_carried { "Buy a blue barn." } else { "Buy a shed." }
}

test "an amendment that was drafted against other wording is refused" {
  var floor = shed_with_amendment()
  floor.decide(carried)
  expect floor.propose(amendment("Buy a ", "shed", ".", "hut"), "Cy") fails OutOfOrder {}
}

test "a postponed motion takes its amendment along, and comes back with it" {
  var floor = shed_with_amendment()
  floor.propose(Proposal { kind: :postpone, words: "after tea" }, "Cy")
  floor.decide(carried)
  expect floor.stack().is_empty()
  floor.propose(Proposal { kind: :main, words: "Have tea." }, "Di")
  expect floor.take_up(0) fails OutOfOrder {}
  floor.decide(defeated)
  expect floor.take_up(each(1, 3, 9)) fails OutOfOrder {}
  floor.take_up(0)
  expect floor.stack() == [0, 1]
}

test "a second main motion has to wait, and an empty floor has nothing to decide" {
  var floor = shed_with_amendment()
  expect floor.propose(Proposal { kind: :main, words: "Have tea." }, "Di") fails OutOfOrder {}
  floor.dismiss(:withdrawn)
  floor.dismiss(:unseconded)
  expect floor.decide(carried) fails OutOfOrder {}
  expect floor.propose(Proposal { kind: :lay_on_table }, "Di") fails OutOfOrder {}
}
