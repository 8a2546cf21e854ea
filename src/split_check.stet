// Checks a split against its word. Choosing a split is only tested, so `split.split` runs this on
// each one, and the proofs rely on nothing else about a split.
import ./align { Part }
import ./patterns
import ./sounds
import ./writing

// Whether the parts have all of the word's letters and sounds in order, and each is spelled and
// said as its pattern is.
pub fn is_faithful(parts: [Part], spelling: Str, pronunciation: Str) -> Bool {
  parts.size > 0
    and parts.all(part => not part.letters.is_empty())
    and parts.map(part => part.letters).join("") == spelling
    and parts.flat_map(part => sounds.symbols(part.sounds)).join(" ") == pronunciation
    and every at in 0..parts.size { shows_pattern(parts, at) or is_silent_e(parts, at) }
}

// Whether this part has its pattern's sounds and letters, and stands where the pattern can.
fn shows_pattern(parts: [Part], at: Size) -> Bool {
  part = parts[at]
  part.sounds == part.pattern.sounds
    and has_pattern_letters(part, parts[at + 1..])
    and (not part.pattern.letters.ends_with("_e") or place_of_e(parts, at) is not none)
    and if is_suffix(part) {
      at > 0 and parts[at..].all(is_suffix)
    } else {
      not part.rules.has(:drop_e)
    }
}

// The letters may differ from the pattern's only before a suffix, by a rule that the split names.
fn has_pattern_letters(part: Part, later: [Part]) -> Bool {
  usual = part.pattern.letters.trim_prefix("-").trim_suffix("_e")
  is_before_suffix = later.size > 0 and is_suffix(later[0])
  may_lose_e = later.size > 0 and later[0].rules.has(:drop_e)
  match (part.rules.has(:double_consonant), part.rules.has(:y_to_i), may_lose_e) {
    (false, false, false) => part.letters == usual
    (true, false, false) => is_before_suffix and doubles_last(usual, part.letters)
    (false, true, false) => is_before_suffix and changes_y_to_i(usual, part.letters)
    // If the e was a part by itself, this one is unchanged.
    (false, false, true) => part.letters == usual.trim_suffix("e")
    else => false
  }
}

fn doubles_last(usual: Str, letters: Str) -> Bool {
  usual.char_list().last() is some(last)
    and writing.is_consonant(last)
    and letters == "{usual}{last}"
}

fn changes_y_to_i(usual: Str, letters: Str) -> Bool {
  usual.strip_suffix("y") is some(start) and letters == "{start}i"
}

// Returns the place of the e that ends a pattern like a_e, or of the suffix that took that e away.
// Returns none unless it comes after some consonants, and nothing else.
fn place_of_e(parts: [Part], vowel: Size) -> Size? {
  later = parts[vowel + 1..]
  consonants = try later.find_where(
    part => is_suffix(part) or not part.letters.chars.all(writing.is_consonant)
  )
  end = later[consonants]
  is_e = end == Part { letters: "e", sounds: "", pattern: parts[vowel].pattern }
  if consonants > 0 and (is_e or end.rules.has(:drop_e)) { vowel + 1 + consonants } else { none }
}

// The e of a pattern like a_e is silent, since the a has its sounds.
fn is_silent_e(parts: [Part], at: Size) -> Bool {
  parts[at].rules.is_empty() and parts[at].pattern.letters.ends_with("_e") and any vowel in 0..at {
    parts[vowel].pattern == parts[at].pattern
      and place_of_e(parts, vowel) == at
      and shows_pattern(parts, vowel)
  }
}

fn is_suffix(part: Part) -> Bool { patterns.is_suffix(part.pattern.letters) }
