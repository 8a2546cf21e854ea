// Splits a listed word into its patterns, taking its suffixes off first.
import ./align { Part }
import ./course { Course }
import ./patterns { Pattern, SuffixRule }
import ./sounds
import ./writing { Spelling }

pub fn split(course: Course, spelling: Str, pronunciation: Str) -> List<Part> {
  claim is_faithful(result, spelling, pronunciation)

  // allow(may-not-terminate): a base has fewer sounds than its word, which has at most 48.
  parts = split_at_suffix(course, spelling, pronunciation)
    else align.align(course, spelling, pronunciation)
  if not is_faithful(parts, spelling, pronunciation) { panic("a split doesn't match its word") }
  parts
}

// Whether the parts have all of the word's letters and sounds in order, and each makes the sounds
// that its pattern says. The e of a pattern like a_e is silent, since the a has those.
pub fn is_faithful(parts: [Part], spelling: Str, pronunciation: Str) -> Bool {
  parts.size > 0
    and parts.all(part => not part.letters.is_empty())
    and parts.map(part => part.letters).join("") == spelling
    and parts.flat_map(part => sounds.symbols(part.sounds)).join(" ") == pronunciation
    and parts.all(part => part.sounds == part.pattern.sounds or is_silent_e(part))
}

fn is_silent_e(part: Part) -> Bool {
  part.letters == "e" and part.sounds.is_empty() and part.pattern.letters.ends_with("_e")
}

// How a word is built from another word on the list.
data Derivation { base: Spelling, base_sounds: Text, suffix: Part, rule: SuffixRule? }

fn split_at_suffix(course: Course, spelling: Str, pronunciation: Str) -> List<Part>? {
  Derivation { base, base_sounds, suffix, rule } = try derivation(course, spelling, pronunciation)
  var parts = split(course, base, base_sounds)
  change = rule else return parts + [suffix]

  // The rule goes on the letters that it changed, or on the suffix if it only took one away.
  var last = parts.pop() else panic("a word has parts"), ending = suffix
  letter = last.letters.pop() else panic("a part has letters")
  match change {
    :double_consonant => {
      last.letters.add("{letter}{letter}")
      last.rules.push(:double_consonant)
    }
    :y_to_i => {
      last.letters.add("i")
      last.rules.push(:y_to_i)
    }
    :drop_e => ending.rules.push(:drop_e)
  }

  if not last.letters.is_empty() { return parts + [last, ending] }
  if last.sounds.is_empty() { parts + [ending] } else { none }  // Only a silent e is dropped.
}

// Finds a listed word that gives both this word's letters and its sounds when a suffix is added.
// A suffix that needs no rule comes first, so that "homes" is home and -s, and then a longer one.
fn derivation(course: Course, spelling: Str, pronunciation: Str) -> Derivation? {
  if not (try course.words.get(spelling)).may_have_suffix { return none }
  suffixes = suffixes_of(course, spelling)
  rules: List<SuffixRule?> = [none, :double_consonant, :drop_e, :y_to_i]
  for rule in rules {
    for suffix in suffixes {
      base_sounds = pronunciation.strip_suffix(" {suffix.sounds}") else continue
      if rule is some(needed) and not course.suffixes_for(needed).has(suffix.pattern.letters) {
        continue
      }

      base = undo(rule, spelling.trim_suffix(suffix.letters)) else continue
      if course.words.get(base) is some(word) and word.pronunciations.any(it => it == base_sounds) {
        return Derivation { base, base_sounds, suffix, rule }
      }
    }
  }

  none
}

// Returns the course's suffixes that the word ends with, longest first.
fn suffixes_of(course: Course, spelling: Str) -> List<Part> {
  all = spelling.char_list()
  var found = List<Part>()
  for start in max(1, all.size - patterns.max_letters)..all.size {
    letters = writing.text_of(all[start..])
    for pattern in course.patterns_for(patterns.as_suffix(letters)) {
      found.push(Part { letters, sounds: pattern.sounds, pattern })
    }
  }

  found
}

// Returns the word that this rule would have turned into `stem`.
fn undo(rule: SuffixRule?, stem: Str) -> Spelling? {
  needed = rule else return copy stem
  letters = stem.char_list()
  last = try letters.last()
  before = writing.text_of(letters[..letters.size - 1])
  match needed {
    :double_consonant if writing.is_consonant(last) and before.ends_with("{last}") => before
    // An e after another vowel isn't a silent one, and "seed" doesn't come from "see".
    :drop_e if writing.is_consonant(last) or last == 'u' => "{stem}e"
    :y_to_i if last == 'i' => "{before}y"
    else => none
  }
}
