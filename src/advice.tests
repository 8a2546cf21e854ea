import ./course { Course }
import ./report { Report }
import ./samples { add_words, course_with, skills }

// The lessons' ids are their places in the sequence.
fn course_of(lessons: [List<Skill>]) -> Course {
  var course = course_with("a=AE c=K h=HH i=IH p=P s=S sh=SH t=T")
  add_words(edit course, "at=AE.T cat=K.AE.T sat=S.AE.T it=IH.T ship=SH.IH.P the=DH.AH")
  for position, teaches in lessons {
    course.lessons.put("{position}", Lesson { title: "A lesson", position, teaches })
  }

  course
}

// The student knows a and t. `lessons` has a comma after each but the last.
fn assess(passage: Str, lessons: Str) -> Report {
  report.assess(
    course_of(lessons.split(',').map(it => skills(it).keys())),
    skills("a=AE t=T"),
    passage,
  )
}

fn next_for(passage: Str, lessons: Str) -> Text {
  next = assess(passage, lessons).next_lesson else return "none"
  "{next.id} unlocks {next.unlocks}: {next.words.join(" ")}"
}

test next_for {
  "cat sat it", "c=K, s=S i=IH"         => "1 unlocks 2: sat it"
  "cat cat cat sat it", "c=K, s=S i=IH" => "0 unlocks 3: cat"
  "sat cat", "i=IH, c=K, s=S"           => "1 unlocks 1: cat"
  "ship ship cat", "sh=SH i=IH, c=K"    => "1 unlocks 1: cat"
  "the the cat", "c=K, the"             => "1 unlocks 2: the"
  "ship", "sh=SH, i=IH p=P"             => "none"
  "at hat", "a=AE t=T h=HH hat"         => "none"
  "", "c=K"                             => "none"
}

test "what's needed most comes first, with the first lesson that teaches it" {
  expect assess("ship it it", "c=K, i=IH, i=IH p=P").to_teach == [
    ToTeach { skill: :pattern(samples.pattern("i=IH")), words: 3, lesson: "1", in_course: true },
    ToTeach { skill: :pattern(samples.pattern("sh=SH")), words: 1, lesson: none, in_course: true },
    ToTeach { skill: :pattern(samples.pattern("p=P")), words: 1, lesson: "2", in_course: true },
  ]
}

type Pick = Int where 0 <= it < 8
type Picks = List<Pick> where it.size <= 5
type Sequence = List<Picks> where it.size <= 6

const all_skills: List<Text> = ["a=AE t=T", "c=K", "i=IH", "p=P", "s=S", "sh=SH", "the", "ship"]
const all_words: List<Text> = ["at", "cat", "sat", "it", "ship", "the", "The", "hat"]

fn picked(picks: [Pick]) -> Set<Skill> { skills(picks.map(pick => all_skills[pick]).join(" ")) }

test "the advice agrees with taking each lesson and checking again" (
  sequence: Sequence,
  taught: Picks,
  words: List<Pick>,
) {
  course = course_of(sequence.map(picks => picked(picks).keys()))
  passage = words.map(pick => all_words[pick]).join(" ")
  now = report.assess(course, picked(taught), passage)
  gains = sequence.map(
    picks => report.assess(course, picked(taught + picks), passage).share.readable
      - now.share.readable
  )

  most = gains.max() else 0
  expect (now.next_lesson is none) == (most == 0)
  if now.next_lesson is some(next) {
    expect next.unlocks == most and next.id.to_int() == gains.find(most)
  }
}
