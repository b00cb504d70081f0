// Turns what's typed into a symbol for the table.
import unicode
import unicode/forms

const longest_symbol = 8

pub table SymbolRefusal | reason: Str {
  blank                 | "A symbol can’t be blank."
  too_long              | "A symbol can have at most 8 characters."
}

// The form in which the table keeps a symbol.
pub fn tidy_symbol(typed: Str) -> Text { unicode.trim(unicode.nfc(typed)) }

// Texts that Unicode counts as canonically equivalent are one symbol.
pub proof fn equivalents_are_one_symbol(one: Str, other: Str) {
  require forms.are_equivalent(:nfc, utf8_chars(one), utf8_chars(other))
  claim tidy_symbol(one) == tidy_symbol(other)

  forms.same_form_iff_equivalent(:nfc, one, other)
  forms.form_matches_spec(:nfc, one)
  forms.form_matches_spec(:nfc, other)
  unicode.utf8_round_trips_text(unicode.nfc(one))
  unicode.utf8_round_trips_text(unicode.nfc(other))
}

// Whether some of a symbol could be taken for the length mark, the unknown sound or the pause that
// a spelling has of its own.
pub spec fn imitates_a_mark(symbol: Str) -> Bool {
  symbol.contains("ː") or symbol.contains("?") or any c in symbol.chars { c.is_space() }
}

// A letter with its accents counts as one character.
pub fn symbol_from(typed: Str) -> Text {
  spec tidied = tidy_symbol(typed)
  claim succeeds == (not tidied.is_blank() and unicode.grapheme_count(tidied) <= 8)
  claim if succeeds { result == tidied and result.trim() == result }
  claim if succeeds { not imitates_a_mark(result) }

  symbol = tidy_symbol(typed)
  if symbol.is_blank() { fail SymbolRefusal.blank }
  if unicode.grapheme_count(symbol) > longest_symbol { fail SymbolRefusal.too_long }
  symbol
}
