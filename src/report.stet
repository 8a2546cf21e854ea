// The answer to "can I read this yet?"
import json { Json }
import ./advice { NextLesson, ToTeach }
import ./course { Course }
import ./lessons { Skill }
import ./marking { Piece }
import ./verdict { JudgedWord, SplitWord }
import ./writing { Segment }

// `percent` is none if the passage has no words.
pub data Share { words: Int, readable: Int, needs_teaching: Int, unknown: Int, percent: Int? }
pub Share is Json { writes_null = true }

pub data Report {
  share: Share,
  next_lesson: NextLesson?,
  to_teach: List<ToTeach>,
  words: List<JudgedWord>,
  pieces: List<Piece>,
}

pub Report is Json { writes_null = true }

pub fn assess(course: Course, known: Set<Skill>, passage: Str) -> Report {
  claim marking.joined(result.pieces) == passage.bytes
  claim every word in result.words { is_judged(word, course, known) }
  claim result.share == share_of(result.words)
  claim result.next_lesson == advice.next_lesson(course.sequence(), result.words)

  segments = writing.segments(passage)
  tally = Tally.of(segments)
  split_words = tally.spellings.map(spelling => verdict.look_up(course, spelling))
  words = List.filled_by(split_words.size, at => split_words[at].judge(tally.counts[at], known))
  sequence = course.sequence()
  Report {
    share: share_of(words),
    next_lesson: advice.next_lesson(sequence, words),
    to_teach: advice.to_teach(sequence, words),
    words,
    pieces: mark(segments, tally.places, split_words, known),
  }
}

spec fn is_judged(word: JudgedWord, course: Course, known: Set<Skill>) -> Bool {
  (word.verdict is :unknown) == (course.words.row(word.spelling) is none)
    and (word.verdict is :readable)
      == verdict.can_read(verdict.look_up(course, word.spelling), known)
    and every skill: Skill {
      word.needs.has(skill) == verdict.lacks(verdict.look_up(course, word.spelling), known, skill)
    }
}

// The passage's different words in the order that they first come, and how often each does.
// `places` says which of them each segment is, if it's a word.
data Tally { spellings: List<Text> = [], counts: List<Size> = [], places: List<Size?> = [] }

fn Tally.of(segments: [Segment]) -> Tally {
  var tally = Tally {}, seen = Map<Text, Size>()
  for segment in segments {
    if not segment.is_word {
      tally.places.push(none)
      continue
    }

    // A word that has no spelling can't be on the list, so it will be unknown.
    spelling = writing.spelling_of(segment.text) else copy segment.text
    if not seen.has(spelling) {
      seen[spelling] = tally.spellings.size
      tally.spellings.push(spelling)
      tally.counts.push(0)
    }

    place = seen.get(spelling) else panic("it has just been seen")
    tally.counts[place] += 1
    tally.places.push(place)
  }

  tally
}

fn mark(
  segments: [Segment],
  places: [Size?],
  words: [SplitWord],
  known: Set<Skill>,
) -> List<Piece> {
  claim marking.joined(result) == writing.joined(segments)

  var pieces = List<Piece>()
  for at, segment in segments {
    match places[at] {
      some(place) => pieces.append(marking.mark_word(segment.text, words[place], place, known))
      none => pieces.push(Piece { text: segment.text, mark: :between_words })
    }
  }

  pieces
}

fn share_of(words: [JudgedWord]) -> Share {
  claim result.words == words.sum(word => word.count)
  claim result.readable == words.sum(word => if word.verdict is :readable { word.count } else { 0 })
  claim result.readable + result.needs_teaching + result.unknown == result.words
  claim match result.percent {
    some(percent) => percent * result.words <= 100 * result.readable < (percent + 1) * result.words
    none => result.words == 0
  }

  // The harm: a student is told that they can read it all, and then meets a word that they can't.
  claim if result.percent == 100 {
    every word in words { word.verdict is :readable or word.count == 0 }
  }

  var readable = 0, needs_teaching = 0, unknown = 0
  for word in words {
    match word.verdict {
      :readable => readable += word.count
      :needs_teaching => needs_teaching += word.count
      :unknown => unknown += word.count
    }
  }

  total = readable + needs_teaching + unknown
  percent = if total == 0 { none } else { some(100 * readable / total) }
  Share { words: total, readable, needs_teaching, unknown, percent }
}
