// Spelling patterns. A pattern's letters are written in one of three ways:
// - "sh" is letters that stand together.
// - "a_e" is letters, then any consonants, and then a silent e, as in "cake".
// - "-ing" is a suffix, which follows a word that's on the list.
import json { Json }
import ./sounds { Sounds }
import ./writing

pub const max_letters = 8

// The same letters with other sounds are another pattern.
pub data Pattern is Json { letters: Text, sounds: Sounds }

// How a word's spelling changes when a suffix is added, as in "hopping", "hoping" and "cried".
pub type SuffixRule = double_consonant | drop_e | y_to_i
pub SuffixRule is Json

pub fn with_silent_e(letters: Str) -> Text { "{letters}_e" }

pub fn as_suffix(letters: Str) -> Text { "-{letters}" }

pub fn is_suffix(letters: Str) -> Bool { letters.starts_with("-") }

// Returns a pattern's letters as the course keeps them, or none if they aren't written in one of
// the three ways.
pub fn letters_of(written: Str) -> Text? {
  if written.strip_prefix("-") is some(suffix) { return as_suffix(try plain_letters(suffix)) }
  if written.strip_suffix("_e") is some(vowel) { return with_silent_e(try plain_letters(vowel)) }
  plain_letters(written)
}

// Returns a suffix's letters as the course keeps them, or none if they aren't written like "-ing".
pub fn suffix_of(written: Str) -> Text? {
  if is_suffix(written) { letters_of(written) } else { none }
}

fn plain_letters(written: Str) -> Text? {
  // They're read as the middle of a word, so that they can begin or end with an apostrophe.
  word = try writing.spelling_of("x{written}x")
  letters = try (try word.strip_prefix("x")).strip_suffix("x")
  if 1 <= letters.char_count() <= max_letters { letters } else { none }
}

test letters_of {
  "SH"        => "sh"
  "a_e"       => "a_e"
  "-ing"      => "-ing"
  "-’s"       => "-'s"
  ""          => none
  "-"         => none
  "_e"        => none
  "a_o"       => none
  "-a_e"      => none
  "s h"       => none
  "abcdefghi" => none
}
