const motion = "Buy a (small) shed, for $200."

test "punctuation is tapped apart from its word" {
  expect pieces_in(motion).map(piece => motion[piece.from..piece.to]).join("|")
    == "Buy|a|(|small|)|shed|,|for|$200|."
  expect pieces_in("").is_empty()
  expect pieces_in("“café” 1,000.50").size == 4
}

fn tappable(text: Str) -> Text {
  pieces_in(text).map(piece => text[piece.from..piece.to]).join("|")
}

test tappable {
  "9 a.m., (U.S.) [Ph.D.]."           => "9|a.m.|,|(|U.S.|)|[|Ph.D.|]|."
  "7:30p.m. non-U.S."                 => "7:30p.m.|non-U.S."
  `"(no)?!" "...and .5 6" wait....`   => `"|(|no|)|?|!|"|"|...|and|.5|6|"|wait|...|.`
  "7 p.m.."                           => "7|p.m.|."
  "Inc. $2.50. wait... ana@club.org." => "Inc|.|$2.50|.|wait|...|ana@club.org|."
}
