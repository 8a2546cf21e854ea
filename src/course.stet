// The course that the tutors maintain.
import server/store
import ./patterns { Pattern }
import ./sounds { Pronunciation, Sounds }
import ./writing { Spelling }

// "read" and "wind" each have two.
pub type Pronunciations = List<Pronunciation> where 1 <= it.size <= 4, "must have 1 to 4 items"

pub data Word { pronunciations: Pronunciations }

pub type SoundChoices = List<Sounds> where 1 <= it.size <= 16, "must have 1 to 16 items"

// What a group of letters can say. Each choice makes one pattern.
pub data Letters { sounds: SoundChoices }

pub data Course {
  words: store.Table<Spelling, Word> = store.Table(),
  patterns: store.Table<Text, Letters> = store.Table(),  // by their letters
}

pub Course is store.Tables

pub fn Course.patterns_for(self, letters: Str) -> List<Pattern> {
  row = @patterns.get(letters) else return []
  row.sounds.map(sounds => Pattern { letters, sounds })
}

pub fn Course.has_pattern(self, pattern: Pattern) -> Bool {
  @patterns_for(pattern.letters).has(pattern)
}
