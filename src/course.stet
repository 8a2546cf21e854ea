// The course that the tutors maintain.
import server/store
import ./lessons { Lesson, Skill }
import ./patterns { Pattern, SuffixRule }
import ./sounds { Pronunciation, Sounds, Symbol }
import ./writing { Spelling }

// "read" and "wind" each have two.
pub type Pronunciations = List<Pronunciation> where 1 <= it.size <= 4, "must have 1 to 4 items"

// A tutor turns off `may_have_suffix` for a word like "corner", which isn't built from "corn".
pub data Word { pronunciations: Pronunciations, may_have_suffix: Bool = true }

// The largest body that adds words to the list.
pub const max_batch_bytes = 1_000_000

pub type SoundChoices = List<Sounds> where 1 <= it.size <= 16, "must have 1 to 16 items"

// What a group of letters can say. Each choice makes one pattern.
pub data Letters { sounds: SoundChoices }

// The suffixes that a rule covers, each written like "-ing".
pub data RuleUse { suffixes: List<Text> }

pub type SoundsAfter = Map<Symbol, Sounds> where it.size <= 100, "must have at most 100 keys"

// What a suffix says after each last sound of a base. Only drafts use it, and splits never do.
pub data SuffixSetting { after: SoundsAfter, otherwise: Sounds }

pub data Course {
  words: store.Table<Spelling, Word> = store.Table(),
  patterns: store.Table<Text, Letters> = store.Table(),             // by their letters
  suffix_rules: store.Table<Text, RuleUse> = store.Table(),         // by the rule's name
  lessons: store.Table<Text, Lesson> = store.Table(),               // by their ids
  suffix_sounds: store.Table<Text, SuffixSetting> = store.Table(),  // by the suffix, like "-ed"
}

pub Course is store.Tables

pub fn Course.patterns_for(self, letters: Str) -> List<Pattern> {
  row = @patterns.get(letters) else return []
  row.sounds.map(sounds => Pattern { letters, sounds })
}

pub fn Course.has_pattern(self, pattern: Pattern) -> Bool {
  @patterns.read(pattern.letters, row => row.sounds.has(pattern.sounds)) == true
}

pub fn Course.suffixes_for(self, rule: SuffixRule) -> List<Text> {
  row = @suffix_rules.get(rule.name) else return []
  row.suffixes
}

// Whether the suffix is in the course, with every sound that the setting gives it.
pub fn Course.has_sounds_of(self, suffix: Str, setting: SuffixSetting) -> Bool {
  row = @patterns.get(suffix) else return false
  row.sounds.has(setting.otherwise) and setting.after.all((_, said) => row.sounds.has(said))
}

pub fn Course.has_skill(self, skill: Skill) -> Bool {
  match skill {
    :pattern(pattern) => @has_pattern(pattern)
    :suffix_rule(_) => true
    :whole_word(spelling) => @words.has(spelling)
  }
}

// Returns the lessons and their ids in teaching order. Those at the same position go by id.
pub fn Course.sequence(self) -> List<(Text, Lesson)> {
  claim is_permutation(result, @lessons.entries())
  claim every at in 1..result.size { result[at - 1].1.position <= result[at].1.position }

  @lessons.all().to_list().sorted_by(((_, lesson)) => lesson.position)
}
