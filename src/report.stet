// The answer to "can I read this yet?"
import json { Json }
import ./advice { NextLesson, ToTeach }
import ./course { Course }
import ./lessons { Skill }
import ./marking { Piece }
import ./verdict { JudgedWord, SplitWord, Verdict }
import ./writing { Segment }

// `percent` is none if the passage has no words.
pub data Share { words: Int, readable: Int, needs_teaching: Int, unknown: Int, percent: Int? }
pub Share is Json { writes_null = true }

pub data Report {
  share: Share,
  next_lesson: NextLesson?,
  to_teach: List<ToTeach>,
  words: List<JudgedWord>,
  pieces: List<Piece>,
}

pub Report is Json { writes_null = true }

pub fn assess(course: Course, known: Set<Skill>, passage: Str) -> Report {
  claim marking.joined(result.pieces) == passage.bytes
  claim counts_all(result.words, spellings_of(writing.segments(passage)))
  claim every word in result.words { is_judged(word, course, known) }
  claim is_marked(result, writing.segments(passage), course, known)
  claim result.share == share_of(result.words)
  claim result.next_lesson == advice.next_lesson(course.sequence(), result.words)
  claim result.to_teach == advice.to_teach(course, course.sequence(), result.words)

  // The harm: a student is told that they can read it all, and then meets a word that they can't.
  claim if result.share.percent == 100 {
    every each in spellings_of(writing.segments(passage)) {
      if each is some(spelling) { verdict.can_read(verdict.look_up(course, spelling), known) }
    }
  }

  segments = writing.segments(passage)
  tally = Tally.of(spellings_of(segments))
  split_words = tally.spellings.map(spelling => verdict.look_up(course, spelling))
  words = List.filled_by(split_words.size, at => split_words[at].judge(tally.counts[at], known))
  prove words.map(word => word.count) == tally.counts

  groups = mark(segments, tally.places, split_words, known)
  prove every at, segment in segments { marks_segment(groups[at], segment, words, course, known) }

  sequence = course.sequence()
  Report {
    share: share_of(words),
    next_lesson: advice.next_lesson(sequence, words),
    to_teach: advice.to_teach(course, sequence, words),
    words,
    pieces: join(groups),
  }
}

// Returns each segment's spelling, or none if it isn't a word.
pub fn spellings_of(segments: [Segment]) -> List<Text?> {
  segments.map(segment => segment.spelling())
}

// Each of the passage's words is listed once, with how often it comes, and nothing else is listed.
spec fn counts_all(words: [JudgedWord], found: [Text?]) -> Bool {
  words.sum(word => word.count) == found.count(each => each is not none)
    and every word in words { 0 < word.count == found.count_of(word.spelling) }
    and every at, word in words {
      every earlier in 0..at { words[earlier].spelling != word.spelling }
    }
    and every each in found {
      if each is some(spelling) {
        any word in words { word.spelling == spelling }
      }
    }
}

spec fn is_judged(word: JudgedWord, course: Course, known: Set<Skill>) -> Bool {
  (word.verdict is :unknown) == (course.words.row(word.spelling) is none)
    and word.is_true_of(verdict.look_up(course, word.spelling), known)
}

// The pieces fall into one group for each segment. A word's group points to that word's entry in
// the report, and is marked by that word's split.
spec fn is_marked(report: Report, segments: [Segment], course: Course, known: Set<Skill>) -> Bool {
  any groups: List<List<Piece>> {
    groups.flat_map(group => group) == report.pieces
      and groups.size == segments.size
      and every at, segment in segments {
        marks_segment(groups[at], segment, report.words, course, known)
      }
  }
}

spec fn marks_segment(
  group: [Piece],
  segment: Segment,
  words: [JudgedWord],
  course: Course,
  known: Set<Skill>,
) -> Bool {
  marking.joined(group) == segment.text.bytes and match segment.spelling() {
    some(spelling) => any place, word in words {
      word.spelling == spelling
        and marking.marks_word(group, verdict.look_up(course, spelling), place, known)
    }
    none => marking.is_one_piece(group, :between_words, none)
  }
}

// The passage's different words in the order that they first come, and how often each does.
// `places` says which of them each segment is, if it's a word.
pub data Tally { spellings: List<Text> = [], counts: List<Size> = [], places: List<Size?> = [] }

spec fn Tally.is_of(self, found: [Text?]) -> Bool {
  @counts.size == @spellings.size
    and @places.size == found.size
    and @counts.sum() == found.count(each => each is not none)
    and every at, spelling in @spellings { 0 < @counts[at] == found.count_of(spelling) }
    and every at, spelling in @spellings {
      every earlier in 0..at { @spellings[earlier] != spelling }
    }
    and every at, each in found {
      match @places[at] {
        some(place) => place < @spellings.size and each == @spellings[place]
        none => each is none
      }
    }
}

pub fn Tally.of(found: [Text?]) -> Tally {
  claim result.is_of(found)

  var tally = Tally {}, seen = Map<Text, Size>()
  for at, each in found {
    invariant tally.is_of(found[..at])
    invariant every place, spelling in tally.spellings { seen.get(spelling) == place }
    invariant every spelling, place in seen { tally.spellings.get(place) == spelling }

    spelling = each else {
      tally.places.push(none)
      continue
    }

    if not seen.has(spelling) {
      seen[spelling] = tally.spellings.size
      tally.spellings.push(spelling)
      tally.counts.push(0)
    }

    place = seen.get(spelling) else panic("it has just been seen")
    tally.counts[place] += 1
    tally.places.push(place)
  }

  tally
}

// Returns each segment's pieces.
fn mark(
  segments: [Segment],
  places: [Size?],
  words: [SplitWord],
  known: Set<Skill>,
) -> List<List<Piece>> {
  claim marking.joined(result.flat_map(group => group)) == writing.joined(segments)
  claim result.size == segments.size
  claim every at, group in result {
    marking.joined(group) == segments[at].text.bytes and match places[at] {
      some(place) => place < words.size and marking.marks_word(group, words[place], place, known)
      none => marking.is_one_piece(group, :between_words, none)
    }
  }

  var groups = List<List<Piece>>()
  for at, segment in segments {
    groups.push(match places[at] {
      some(place) => marking.mark_word(segment.text, words[place], place, known)
      none => [Piece { text: segment.text, mark: :between_words }]
    })
  }

  groups
}

// This moves the pieces, where `flat_map` would copy them.
fn join(take groups: List<List<Piece>>) -> List<Piece> {
  claim result == (old groups).flat_map(group => group)

  var pieces = List<Piece>()
  for group in take groups { pieces.append(group) }
  pieces
}

spec fn count_with(wanted: Verdict, words: [JudgedWord]) -> Int {
  words.sum(word => if word.verdict == wanted { word.count } else { 0 })
}

fn share_of(words: [JudgedWord]) -> Share {
  claim result.words == words.sum(word => word.count)
  claim result.readable == count_with(:readable, words)
  claim result.needs_teaching == count_with(:needs_teaching, words)
  claim result.unknown == count_with(:unknown, words)
  claim result.readable + result.needs_teaching + result.unknown == result.words
  claim match result.percent {
    some(percent) => percent * result.words <= 100 * result.readable < (percent + 1) * result.words
    none => result.words == 0
  }

  // The harm: a student is told that they can read it all, and then meets a word that they can't.
  claim if result.percent == 100 {
    every word in words { word.verdict is :readable or word.count == 0 }
  }

  var readable = 0, needs_teaching = 0, unknown = 0
  for word in words {
    match word.verdict {
      :readable => readable += word.count
      :needs_teaching => needs_teaching += word.count
      :unknown => unknown += word.count
    }
  }

  total = readable + needs_teaching + unknown
  percent = if total == 0 { none } else { some(100 * readable / total) }
  Share { words: total, readable, needs_teaching, unknown, percent }
}
