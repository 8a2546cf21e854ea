// Finds a word's base: the listed word that it's built from by adding a suffix.
//
// There are two searches. `derivation` starts from a word's sounds, for a split, and `derivations`
// works out the sounds, for drafts. Each draft is checked by running the first on what the second
// found. So neither may be written in terms of the other, or that check could never fail.
import ./align { Part }
import ./course { Course }
import ./patterns { SuffixRule }
import ./writing { Spelling }

// How a word is built from another word on the list.
pub data Derivation { base: Spelling, base_sounds: Text, suffix: Part, rule: SuffixRule? }

const rules_in_order: List<SuffixRule?> = [none, :double_consonant, :drop_e, :y_to_i]

// Finds a listed word that gives both this word's letters and its sounds when a suffix is added.
// A suffix that needs no rule comes first, so that "homes" is home and -s, and then a longer one.
//
// It passes over two kinds of base, though they fit:
// - One that would cut a vowel team, if the suffix needs no rule. "Weed" isn't "we" and -ed.
// - One that is itself a listed word and -s. "Teasing" isn't "teas" and -ing.
pub fn derivation(course: Course, spelling: Str, pronunciation: Str) -> Derivation? {
  suffixes = suffixes_of(course, spelling)
  for rule in rules_in_order {
    for suffix in suffixes {
      base_sounds = pronunciation.strip_suffix(" {suffix.sounds}") else continue
      base = base_of(course, spelling, suffix, rule) else continue
      if rule is none and cuts_vowel_team(course, base, base_sounds, suffix.letters) { continue }
      if is_listed(course, base, base_sounds) and not has_suffix_s(course, base, base_sounds) {
        return Derivation { base, base_sounds, suffix, rule }
      }
    }
  }

  none
}

// Returns all the sounds for which `derivation` would find a base, each with what it would find. It
// has to try them in the same order. Some may be more sounds than a word can have.
pub fn derivations(course: Course, spelling: Str) -> Map<Text, Derivation> {
  suffixes = suffixes_of(course, spelling)
  var found = Map<Text, Derivation>()
  for rule in rules_in_order {
    for same_letters in suffixes.chunks_by(suffix => suffix.letters.size) {
      base = base_of(course, spelling, same_letters[0], rule) else continue
      word = course.words.get(base) else continue
      usable = word.pronunciations.filter(said => not has_suffix_s(course, base, said))
      for suffix in same_letters {
        for base_sounds in usable {
          if rule is none and cuts_vowel_team(course, base, base_sounds, suffix.letters) {
            continue
          }

          said = "{base_sounds} {suffix.sounds}"
          if not found.has(said) { found[said] = Derivation { base, base_sounds, suffix, rule } }
        }
      }
    }
  }

  found
}

// Returns the letters that would give this word with this suffix and rule, listed or not.
fn base_of(course: Course, spelling: Str, suffix: Part, rule: SuffixRule?) -> Spelling? {
  if rule is some(needed) and not course.suffixes_for(needed).has(suffix.pattern.letters) {
    return none
  }

  undo(rule, spelling.trim_suffix(suffix.letters))
}

fn is_listed(course: Course, spelling: Str, pronunciation: Str) -> Bool {
  course.words.get(spelling) is some(word) and word.pronunciations.any(it => it == pronunciation)
}

// Whether this word is another listed word and -s. Nothing is built on such a word, so "teasing"
// doesn't come from "teas".
fn has_suffix_s(course: Course, spelling: Str, pronunciation: Str) -> Bool {
  stem = spelling.strip_suffix("s") else return false
  course.words.read(spelling, word => word.may_have_suffix) == true
    and course.patterns_for("-s").any(suffix => {
      pronunciation.strip_suffix(" {suffix.sounds}") is some(said) and is_listed(course, stem, said)
    })
}

// Whether the suffix's e really belongs to the vowel before it. "Goes" is go and -es, but "weed"
// isn't built from "we", nor "pies" from "pi".
fn cuts_vowel_team(course: Course, base: Str, base_sounds: Str, suffix: Str) -> Bool {
  suffix.starts_with("e") and match base.bytes {
    [.., 'e'] => true
    [.., 'a' | 'i' | 'o' | 'u' | 'y'] => is_listed(course, "{base}e", base_sounds)
    else => false
  }
}

// Returns the course's suffixes that the word ends with, longest first.
fn suffixes_of(course: Course, spelling: Str) -> List<Part> {
  all = spelling.char_list()
  var found = List<Part>()
  for start in max(1, all.size - patterns.max_letters)..all.size {
    letters = writing.text_of(all[start..])
    for pattern in course.patterns_for(patterns.as_suffix(letters)) {
      found.push(Part { letters, sounds: pattern.sounds, pattern })
    }
  }

  found
}

// Returns the word that this rule would have turned into `stem`.
fn undo(rule: SuffixRule?, stem: Str) -> Spelling? {
  needed = rule else return copy stem
  letters = stem.char_list()
  last = try letters.last()
  before = writing.text_of(letters[..letters.size - 1])
  match needed {
    :double_consonant if writing.is_consonant(last) and before.ends_with("{last}") => before
    // An e after another vowel isn't a silent one, and "seed" doesn't come from "see".
    :drop_e if writing.is_consonant(last) or last == 'u' => "{stem}e"
    :y_to_i if last == 'i' => "{before}y"
    else => none
  }
}
