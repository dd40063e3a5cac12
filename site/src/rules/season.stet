// A part of the year that has a typical week of its own.
import json { Json }
import unicode
import ./home { TypicalWeek }
import ./painting { Painting }

pub const max_seasons = 4
pub const max_name_length = 20

// January is 0.
pub type Month = Int where 0 <= it < 12

// Which months are meant.
pub type Months = [Bool; 12]

// A place in a plan's list of seasons.
pub type Place = Int where 0 <= it < max_seasons

// The place of the season that has each month.
pub type Calendar = [Place; 12]

pub type Name = Text where is_name(it)

// The id stays with a season when it's renamed, or when one before it is removed.
pub data Season is Json { key id: Int, name: Name, week: TypicalWeek, painting: Painting }

// Why an edit to the seasons wasn't made. The text is the name of the season that's in the way.
pub type Refusal =
  | no_name
  | long_name
  | name_is_taken(Text)
  | no_months
  | left_without_months(Text)
  | too_many

pub fn is_name(name: Str) -> Bool {
  unicode.trim(name) == name and 1 <= unicode.grapheme_count(name) <= max_name_length
}

pub fn is_same_name(one: Str, other: Str) -> Bool {
  unicode.name_key(one) == unicode.name_key(other)
}

pub fn names_differ(seasons: [Season]) -> Bool {
  seasons.all(one => seasons.count(other => is_same_name(one.name, other.name)) == 1)
}
