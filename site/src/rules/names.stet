// The names of a word's arrangements.
import unicode

pub const fewest_arrangements = 2
pub const most_arrangements = 6
pub const longest_name = 20

// A letter with its accents counts as one character.
pub type Name = Text where 1 <= unicode.grapheme_count(it) <= longest_name

pub type Names = List<Name>
  where fewest_arrangements <= it.size <= most_arrangements and are_distinct(it)

fn are_distinct(names: [Name]) -> Bool {
  for at, name in names {
    if names[..at].has(name) { return false }
  }

  true
}

pub const first_names: Names = ["Older", "Newer"]
