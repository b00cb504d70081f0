import ./standard_table { standard_rows }

test "every cell of the standard table could be typed" {
  for row in standard_rows {
    for symbol in row.symbols { expect cell_from(symbol) == symbol }
  }
}

test "a space of any kind is trimmed from a symbol's ends, and refused inside it" {
  for space in " \t\n\u{a0}\u{2003}\u{202f}\u{3000}\u{200b}\u{2060}\u{feff}\u{3164}\u{2800}".chars {
    expect symbol_from("{space}t{space} ") == "t" and cell_from("{space}") == ""
    expect cell_from("t{space}s") fails SymbolRefusal.space
  }
}

// Letters, accents that do and don't combine with them, and spaces, one of which has two forms.
table Piece  | text: Str {
  o          | "o"
  o_tilde    | "\u{f5}"
  tilde      | "\u{303}"
  dot_below  | "\u{323}"
  ring_below | "\u{325}"
  space      | " "
  en_quad    | "\u{2000}"
}

test "a tidied symbol stays as it is, and is the same whichever way its accents came" (
  pieces: List<Piece>,
) {
  typed = pieces.map(piece => piece.text).join("")
  symbol = tidy_symbol(typed)
  expect tidy_symbol(symbol) == symbol and unicode.nfc(symbol) == symbol
  expect tidy_symbol(unicode.nfd(typed)) == symbol
  expect unicode.nfd(symbol) == unicode.nfd(unicode.trim(typed))
}
