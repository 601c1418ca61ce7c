test end_of {
  ""     => :blank
  "a "   => :blank
  "a,"   => :word
  "a ("  => :mark
  "a “"  => :mark
  `"`    => :straight_quote
  `a "`  => :straight_quote
  `a ("` => :straight_quote
  `a 6"` => :word
}

test start_of {
  ""         => :blank
  " a"       => :blank
  "(a"       => :word
  ".5 acres" => :word
  ", and"    => :mark
  ")?”"      => :mark
  `" a`      => :straight_quote
  `.").`     => :straight_quote
  `"... a`   => :straight_quote
  `"a`       => :word
  `"" a`     => :word
}

test start_of_new {
  `", or`  => :straight_quote
  `"... a` => :word
}
