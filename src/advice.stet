// Says what to teach next.
import json { Json }
import ./course { Course }
import ./lessons { Lesson, Skill }
import ./verdict { JudgedWord, SplitWord }

// `unlocks` is how many of the passage's words the lesson would make readable, counting repeats,
// and `words` lists the different ones.
pub data NextLesson is Json { id: Text, title: Text, unlocks: Int, words: List<Text> }

pub fn next_lesson(sequence: [(Text, Lesson)], words: [JudgedWord]) -> NextLesson? {
  claim if result is some(next) {
    next.unlocks > 0 and any at, (id, lesson) in sequence {
      id == next.id
        and describes(next, lesson, words)
        and every (_, earlier) in sequence[..at] { gain(earlier, words) < next.unlocks }
    }
  }

  claim every (_, lesson) in sequence { gain(lesson, words) <= (result?.unlocks else 0) }

  gains = sequence.map(((_, lesson)) => count_unlocked(lesson, words))
  best = try first_largest(gains)
  (id, lesson) = sequence[best]
  NextLesson { id, title: lesson.title, unlocks: gains[best], words: list_unlocked(lesson, words) }
}

pub spec fn describes(next: NextLesson, lesson: Lesson, words: [JudgedWord]) -> Bool {
  next.title == lesson.title
    and next.unlocks == gain(lesson, words)
    and next.words == unlocked_by(lesson, words)
}

// Returns the place of the first of the largest gains, or none if nothing gains.
fn first_largest(gains: [Int]) -> Size? {
  claim match result {
    some(best) => best < gains.size and gains[best] > 0 and every at, each in gains {
      if at < best { each < gains[best] } else { each <= gains[best] }
    }
    none => every each in gains { each <= 0 }
  }

  largest = try gains.max()
  if largest > 0 { gains.find(largest) } else { none }
}

pub spec fn gain(lesson: Lesson, words: [JudgedWord]) -> Int {
  words.sum(word => if would_unlock(lesson, word) { word.count } else { 0 })
}

spec fn unlocked_by(lesson: Lesson, words: [JudgedWord]) -> [Text] {
  words.filter(word => would_unlock(lesson, word)).map(word => word.spelling)
}

spec fn would_unlock(lesson: Lesson, word: JudgedWord) -> Bool {
  word.verdict is :needs_teaching
    and (lesson.teaches.has(:whole_word(word.spelling))
      or every skill in word.needs { lesson.teaches.has(skill) })
}

fn count_unlocked(lesson: Lesson, words: [JudgedWord]) -> Int {
  claim result == gain(lesson, words)

  teaches = Set.of(lesson.teaches)
  words.sum(word => if unlocks(teaches, word) { word.count } else { 0 })
}

fn list_unlocked(lesson: Lesson, words: [JudgedWord]) -> List<Text> {
  claim result == unlocked_by(lesson, words)

  teaches = Set.of(lesson.teaches)
  words.filter(word => unlocks(teaches, word)).map(word => word.spelling)
}

fn unlocks(teaches: Set<Skill>, word: JudgedWord) -> Bool {
  word.verdict is :needs_teaching
    and (word.needs.all(skill => teaches.has(skill)) or teaches.has(:whole_word(word.spelling)))
}

// The harm: a student takes the lesson, and still can't read a word that it was said to unlock.
// This also shows that no word is left out of a lesson's count.
pub proof fn a_lesson_unlocks_what_it_promises(
  word: SplitWord,
  judged: JudgedWord,
  known: Set<Skill>,
  lesson: Lesson,
  after: Set<Skill>,
) {
  require every skill: Skill {
    after.has(skill) == (known.has(skill) or lesson.teaches.has(skill))
  }

  require judged.is_true_of(word, known)
  claim would_unlock(lesson, judged)
    == (not verdict.can_read(word, known) and verdict.can_read(word, after))

  if word.splits.size > 0 and not after.has(:whole_word(word.spelling)) {
    verdict.what_lacks_is_enough(word, known, after)
  }
}

// So the words that are listed with the next lesson are just those that it makes readable.
pub proof fn the_listed_words_are_the_new_ones(
  next: NextLesson,
  lesson: Lesson,
  words: [JudgedWord],
  at: Size,
  word: SplitWord,
  known: Set<Skill>,
  after: Set<Skill>,
) {
  require describes(next, lesson, words), at < words.size, words[at].is_true_of(word, known)
  require every other in 0..words.size {
    if other != at { words[other].spelling != word.spelling }
  }

  require every skill: Skill {
    after.has(skill) == (known.has(skill) or lesson.teaches.has(skill))
  }

  claim next.words.has(word.spelling)
    == (not verdict.can_read(word, known) and verdict.can_read(word, after))

  a_lesson_unlocks_what_it_promises(word, words[at], known, lesson, after)
}

// A pattern or a rule that the passage needs. `words` is how many of its words do, counting
// repeats, and `lesson` is the first that teaches it, if any does. A pattern that isn't
// `in_course` is the splitter's guess.
pub data ToTeach { skill: Skill, words: Int, lesson: Text?, in_course: Bool }
pub ToTeach is Json { writes_null = true }

// Those that the most words need come first.
pub fn to_teach(course: Course, sequence: [(Text, Lesson)], words: [JudgedWord]) -> List<ToTeach> {
  claim every entry in result {
    entry.words == demand(entry.skill, words)
      and entry.lesson == first_to_teach(entry.skill, sequence)
  }

  claim every entry in result {
    match entry.skill {
      :pattern(pattern) => entry.in_course
        == (course.patterns.row(pattern.letters) is some(row) and row.sounds.has(pattern.sounds))
      :suffix_rule(_) => entry.in_course
      :whole_word(_) => true  // No word needs one.
    }
  }

  claim every skill: Skill {
    result.any(entry => entry.skill == skill) == is_needed(skill, words)
  }

  claim every at, entry in result {
    every earlier in result[..at] { earlier.skill != entry.skill }
  }

  claim every at in 1..result.size { result[at - 1].words >= result[at].words }

  needed = count_needs(words)
  first = first_lessons(sequence, needed)
  entries = needed.map((skill, count) => ToTeach {
    skill,
    words: count,
    lesson: first.get(skill),
    in_course: course.has_skill(skill),
  })

  entries.sorted_by(entry => -entry.words)
}

spec fn is_needed(skill: Skill, words: [JudgedWord]) -> Bool {
  any word in words { word.needs.has(skill) }
}

spec fn demand(skill: Skill, words: [JudgedWord]) -> Int {
  words.sum(word => word.needs.count_of(skill) * word.count)
}

spec fn first_to_teach(skill: Skill, sequence: [(Text, Lesson)]) -> Text? {
  at = try sequence.find_where(((_, lesson)) => lesson.teaches.has(skill))
  sequence[at].0
}

fn count_needs(words: [JudgedWord]) -> Map<Skill, Int> {
  claim every skill: Skill {
    result.has(skill) == is_needed(skill, words)
      and (result.get(skill) else 0) == demand(skill, words)
  }

  var needed = Map<Skill, Int>()
  for at, word in words {
    invariant every each: Skill { needed.has(each) == is_needed(each, words[..at]) }
    invariant every each: Skill { (needed.get(each) else 0) == demand(each, words[..at]) }

    for done, skill in word.needs {
      invariant every each: Skill {
        needed.has(each) == (is_needed(each, words[..at]) or word.needs[..done].has(each))
      }

      invariant every each: Skill {
        (needed.get(each) else 0)
          == demand(each, words[..at]) + word.needs[..done].count_of(each) * word.count
      }

      needed.get_or_insert(skill, 0) += word.count
    }
  }

  needed
}

fn first_lessons(sequence: [(Text, Lesson)], needed: Map<Skill, Int>) -> Map<Skill, Text> {
  claim every skill, _ in needed { result.get(skill) == first_to_teach(skill, sequence) }

  var first = Map<Skill, Text>()
  for at, (id, lesson) in sequence {
    for done, skill in lesson.teaches {
      invariant every each, _ in needed {
        first.get(each)
          == (first_to_teach(each, sequence[..at])
            else if lesson.teaches[..done].has(each) { some(id) } else { none })
      }

      if needed.has(skill) and not first.has(skill) { first[skill] = id }
    }
  }

  first
}
