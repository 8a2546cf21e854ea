// The course that the tutors maintain.
import server/store
import ./sounds { Pronunciation }
import ./writing { Spelling }

// "read" and "wind" each have two.
pub type Pronunciations = List<Pronunciation> where 1 <= it.size <= 4, "must have 1 to 4 items"

pub data Word { pronunciations: Pronunciations }

pub data Course { words: store.Table<Spelling, Word> = store.Table() }
pub Course is store.Tables
