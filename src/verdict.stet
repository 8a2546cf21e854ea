// Decides whether a student can read a word.
import json { Json }
import ./align { Part }
import ./course { Course }
import ./lessons { Skill }
import ./patterns { SuffixRule }
import ./split
import ./split_check

pub type Verdict = readable | needs_teaching | unknown
pub Verdict is Json

// A word with one split for each of its pronunciations. A word that isn't listed has none.
pub data SplitWord { spelling: Text, splits: List<List<Part>> }

pub fn look_up(course: Course, spelling: Str) -> SplitWord {
  claim result.spelling == spelling
  claim match course.words.row(spelling) {
    some(word) => result.splits.size == word.pronunciations.size
      and every at, parts in result.splits {
        split_check.is_faithful(parts, spelling, word.pronunciations[at])
      }
    none => result.splits.is_empty()
  }

  word = course.words.get(spelling) else return SplitWord { spelling, splits: [] }
  SplitWord {
    spelling,
    splits: word.pronunciations.map(said => split.split(course, spelling, said)),
  }
}

// The spec's rule: the word is listed, and it was taught whole or all of its patterns were taught.
pub spec fn can_read(word: SplitWord, known: Set<Skill>) -> Bool {
  word.splits.size > 0
    and (known.has(:whole_word(word.spelling)) or every parts in word.splits {
      every part in parts { is_taught(part, known) }
    })
}

pub spec fn is_taught(part: Part, known: Set<Skill>) -> Bool {
  known.has(:pattern(part.pattern)) and every rule in part.rules { known.has(:suffix_rule(rule)) }
}

pub spec fn takes(part: Part, skill: Skill) -> Bool {
  match skill {
    :pattern(pattern) => pattern == part.pattern
    :suffix_rule(rule) => part.rules.has(rule)
    :whole_word(_) => false
  }
}

// Returns what the student still has to be taught to read these letters.
pub fn needs_of(part: Part, known: Set<Skill>) -> List<Skill> {
  claim result.is_empty() == is_taught(part, known)
  claim every skill: Skill {
    result.has(skill) == (takes(part, skill) and not known.has(skill))
  }

  all: List<Skill> = [Skill.pattern(part.pattern)] + part.rules.map(rule => Skill.suffix_rule(rule))
  all.filter(skill => not known.has(skill))
}

pub fn SplitWord.is_taught_whole(self, known: Set<Skill>) -> Bool {
  known.has(:whole_word(@spelling))
}

pub spec fn lacks(word: SplitWord, known: Set<Skill>, skill: Skill) -> Bool {
  not known.has(:whole_word(word.spelling)) and not known.has(skill) and any parts in word.splits {
    any part in parts { takes(part, skill) }
  }
}

// Returns the patterns and rules that stand between the student and this word. It may repeat one.
pub fn SplitWord.needs(self, known: Set<Skill>) -> List<Skill> {
  claim every skill: Skill { result.has(skill) == lacks(self, known, skill) }

  if @is_taught_whole(known) { return [] }
  @splits.flat_map(parts => parts.flat_map(part => needs_of(part, known)))
}

pub fn SplitWord.verdict(self, known: Set<Skill>) -> Verdict {
  claim (result is :readable) == can_read(self, known)
  claim (result is :unknown) == @splits.is_empty()

  if @splits.is_empty() { return :unknown }
  if @needs(known).is_empty() { :readable } else { :needs_teaching }
}

// One of a passage's different words. `count` is how many times it comes.
pub data JudgedWord is Json { spelling: Text, count: Size, verdict: Verdict, needs: List<Skill> }

pub spec fn JudgedWord.is_true_of(self, word: SplitWord, known: Set<Skill>) -> Bool {
  @spelling == word.spelling
    and (@verdict is :unknown) == word.splits.is_empty()
    and (@verdict is :readable) == can_read(word, known)
    and every skill: Skill {
      @needs.has(skill) == lacks(word, known, skill) and @needs.count_of(skill) <= 1
    }
}

pub fn SplitWord.judge(self, count: Size, known: Set<Skill>) -> JudgedWord {
  claim result.spelling == @spelling and result.count == count and result.verdict == @verdict(known)
  claim result.is_true_of(self, known)

  JudgedWord {
    spelling: @spelling,
    count,
    verdict: @verdict(known),
    needs: Set.of(@needs(known)).keys(),
  }
}

// A word becomes readable once all that it lacks has been taught, and no sooner.
pub proof fn what_lacks_is_enough(word: SplitWord, known: Set<Skill>, more: Set<Skill>) {
  require word.splits.size > 0, not more.has(:whole_word(word.spelling))
  require every skill: Skill {
    if known.has(skill) { more.has(skill) }
  }

  claim can_read(word, more) == every skill: Skill {
    if lacks(word, known, skill) { more.has(skill) }
  }
}

// The harm, in a student's terms: without the whole word, one sound that they were never taught for
// those letters is enough to keep a word from being called readable.
pub proof fn one_new_sound_is_enough(
  word: SplitWord,
  known: Set<Skill>,
  parts: List<Part>,
  part: Part,
) {
  require word.splits.has(parts), parts.has(part), not known.has(:whole_word(word.spelling))
  require every skill in known {
    if skill is :pattern(taught) {
      taught.letters != part.pattern.letters or taught.sounds != part.pattern.sounds
    }
  }

  claim word.verdict(known) is :needs_teaching
}

// The harm, for letters: a student who has had no suffix rule is never sent to sound out letters
// that aren't those of a pattern that they know. The exception is the e of a pattern like a_e.
pub proof fn no_letters_change_without_a_rule(
  word: SplitWord,
  known: Set<Skill>,
  parts: List<Part>,
  pronunciation: Text,
) {
  require word.splits.has(parts), split_check.is_faithful(parts, word.spelling, pronunciation)
  require word.verdict(known) is :readable, not known.has(:whole_word(word.spelling))
  require every rule: SuffixRule { not known.has(:suffix_rule(rule)) }
  claim every part in parts {
    known.has(:pattern(part.pattern))
      and ((part.letters == part.pattern.letters.trim_prefix("-").trim_suffix("_e")
          and part.sounds == part.pattern.sounds)
        or (part.letters == "e" and part.sounds == "" and part.pattern.letters.ends_with("_e")))
  }
}

pub proof fn teaching_never_takes_a_word_away(
  word: SplitWord,
  known: Set<Skill>,
  more: Set<Skill>,
) {
  require every skill in known { more.has(skill) }
  claim if word.verdict(known) is :readable { word.verdict(more) is :readable }
}
