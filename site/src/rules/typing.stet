// Turns what's typed into a symbol for the table.
import unicode
import unicode/forms

const longest_symbol = 8

pub table SymbolRefusal | reason: Str {
  blank                 | "A symbol can’t be blank."
  too_long              | "A symbol can have at most 8 characters."
  length_mark           | "A symbol can’t hold ː, which is added to each long sound."
  question_mark         | "A symbol can’t hold ?, which stands for an unknown sound."
  space                 | "A symbol can’t hold a space, which stands for a pause."
}

// Unicode doesn't count these as whitespace. They're the spaces that have no width, and the Korean
// fillers and the blank Braille cell, which are drawn as gaps.
const other_spaces: List<Char> = [
  '\u{180e}', '\u{200b}', '\u{2060}', '\u{feff}', '\u{115f}', '\u{1160}', '\u{3164}', '\u{ffa0}',
  '\u{2800}',
]

fn is_space(c: Char) -> Bool { c.is_space() or other_spaces.has(c) }

// The form in which the table keeps a symbol.
pub fn tidy_symbol(typed: Str) -> Text { unicode.trim_where(unicode.nfc(typed), is_space) }

// Texts that Unicode counts as canonically equivalent are one symbol.
pub proof fn equivalents_are_one_symbol(one: Str, other: Str) {
  require forms.are_equivalent(:nfc, utf8_chars(one), utf8_chars(other))
  claim tidy_symbol(one) == tidy_symbol(other)

  // Their normal forms have the same characters, and so the same bytes.
  forms.same_form_iff_equivalent(:nfc, one, other)
  forms.form_matches_spec(:nfc, one)
  forms.form_matches_spec(:nfc, other)
  unicode.utf8_round_trips_text(unicode.nfc(one))
}

// Whether some of a symbol could be taken for the length mark, the unknown sound or the pause that
// a spelling has of its own.
pub spec fn imitates_a_mark(symbol: Str) -> Bool {
  symbol.contains("ː")
    or symbol.contains("?")
    or any c in symbol.chars { c.is_space() or other_spaces.has(c) }
}

// A letter with its accents counts as one character.
pub spec fn is_acceptable(symbol: Str) -> Bool {
  not symbol.is_blank() and unicode.grapheme_count(symbol) <= 8 and not imitates_a_mark(symbol)
}

// A correction, a cell and "Add to the table" all get their symbols from here.
pub fn symbol_from(typed: Str) -> Text {
  claim succeeds == is_acceptable(tidy_symbol(typed))
  claim if succeeds { result == tidy_symbol(typed) }
  claim if succeeds { not imitates_a_mark(result) }

  symbol = tidy_symbol(typed)
  if symbol.is_blank() { fail SymbolRefusal.blank }
  if symbol.contains("ː") { fail SymbolRefusal.length_mark }
  if symbol.contains("?") { fail SymbolRefusal.question_mark }
  if symbol.chars.any(is_space) { fail SymbolRefusal.space }
  if unicode.grapheme_count(symbol) > longest_symbol { fail SymbolRefusal.too_long }
  symbol
}

// A cell may also be blank.
pub fn cell_from(typed: Str) -> Text {
  spec tidied = tidy_symbol(typed)
  claim succeeds == (tidied.is_blank() or is_acceptable(tidied))
  claim if succeeds {
    if tidied.is_blank() { result.is_empty() } else { result == tidied }
  }

  if tidy_symbol(typed).is_blank() { "" } else { symbol_from(typed) }
}
