fn at_the_end(before: Str, words: Str, after: Str, folding: Folding) -> Text {
  Passage { before, struck: "x", after, ends_sentence: true }.replaced_by(words, folding: folding)
}

test at_the_end {
  "Meet at ", "noon", "", :one_period       => "Meet at noon."
  "Meet at ", "7 p.m.", "", :one_period     => "Meet at 7 p.m."
  "Meet at ", "noon!", "", :one_period      => "Meet at noon!"
  "Meet at ", "noon?", "", :one_period      => "Meet at noon?"
  "Meet at 7 p.m.", "", "", :one_period     => "Meet at 7 p.m."
  "Meet at ", "noon", " today", :one_period => "Meet at noon today"
  "Meet at ", "7 p.m.", ".", :one_period    => "Meet at 7 p.m."
  "Meet at ", "noon", "", :verbatim         => "Meet at noon"
  "Meet at ", "7 p.m.", ".", :verbatim      => "Meet at 7 p.m.."
}
