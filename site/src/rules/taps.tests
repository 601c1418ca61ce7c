test "taps pick a word, stretch the pick in either direction, and start again" {
  expect after_tap(after_tap(none, 4), 1) == Selection { first: 1, last: 4 }
  expect after_tap(after_tap(none, 4), 4) is none
  expect after_tap(Selection { first: 1, last: 4 }, 2) == Selection { first: 2, last: 2 }
}
