// Splits a listed word into its patterns, taking its suffixes off first.
import ./align { Part }
import ./bases { Derivation }
import ./course { Course }
import ./split_check

pub fn split(course: Course, spelling: Str, pronunciation: Str) -> List<Part> {
  claim split_check.is_faithful(result, spelling, pronunciation)

  // allow(may-not-terminate): a base has fewer sounds than its word, which has at most 48.
  parts = split_at_suffix(course, spelling, pronunciation)
    else align.align(course, spelling, pronunciation)
  if not split_check.is_faithful(parts, spelling, pronunciation) {
    panic("a split doesn't match its word")
  }

  parts
}

fn split_at_suffix(course: Course, spelling: Str, pronunciation: Str) -> List<Part>? {
  if not (try course.words.get(spelling)).may_have_suffix { return none }
  split_by(course, try bases.derivation(course, spelling, pronunciation))
}

// Splits the base, and adds the suffix. Returns none if that would drop an e that's heard.
pub fn split_by(course: Course, take built: Derivation) -> List<Part>? {
  Derivation { base, base_sounds, suffix, rule } = take built
  var parts = split(course, base, base_sounds)
  change = rule else return parts + [suffix]

  // The rule goes on the letters that it changed, or on the suffix if it only took one away.
  var last = parts.pop() else panic("a word has parts"), ending = suffix
  letter = last.letters.pop() else panic("a part has letters")
  match change {
    :double_consonant => {
      last.letters.add("{letter}{letter}")
      last.rules.push(:double_consonant)
    }
    :y_to_i => {
      last.letters.add("i")
      last.rules.push(:y_to_i)
    }
    :drop_e => ending.rules.push(:drop_e)
  }

  if not last.letters.is_empty() { return parts + [last, ending] }
  if last.sounds.is_empty() { parts + [ending] } else { none }  // Only a silent e is dropped.
}
