// The names of a word's arrangements.
import unicode

pub const fewest_arrangements = 2
pub const most_arrangements = 6
pub const longest_name = 20

// A letter with its accents counts as one character.
pub type Name = Text where 1 <= unicode.grapheme_count(it) <= longest_name

pub type Names = List<Name>
  where fewest_arrangements <= it.size <= most_arrangements and are_distinct(it)

fn are_distinct(names: [Name]) -> Bool {
  for at, name in names {
    if names[..at].has(name) { return false }
  }

  true
}

pub const first_names: Names = ["Older", "Newer"]

// Why a word's arrangements can't be changed as was asked.
pub table ArrangementRefusal | reason: Str {
  blank                      | "An arrangement needs a name."
  too_long                   | "A name can have at most 20 characters."
  taken                      | "This word already has an arrangement with that name."
  too_many                   | "A word can have at most six arrangements."
  too_few                    | "A word needs at least two arrangements."
  word_changed               | "Another tab has changed this word. Cancel, and try again."
}

// An accented letter can be typed in two ways, which mustn't make two names.
pub fn tidy_name(typed: Str) -> Text { unicode.nfc(unicode.trim(typed)) }

pub fn name_from(typed: Str) -> Name {
  tidied = tidy_name(typed)
  if unicode.grapheme_count(tidied) < 1 { fail ArrangementRefusal.blank }
  Name.of(tidied) else fail ArrangementRefusal.too_long
}
