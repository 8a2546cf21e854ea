// Lessons, and what they teach.
import json { Json }
import ./patterns { Pattern, SuffixRule }
import ./writing { Spelling }

// One thing that can be taught.
pub type Skill = pattern(Pattern) | suffix_rule(SuffixRule) | whole_word(Spelling)
pub Skill is Json

// Tutors choose a lesson's id, such as "short-a".
pub type LessonId = Text
  where 1 <= it.size <= 64, it.bytes.all(b => b is 'a'..='z' | '0'..='9' | '-')

pub type Title = Text where 1 <= it.char_count() <= 200, "must have 1 to 200 characters"
pub type Position = Int where 0 <= it <= 1_000_000

// The limit for a lesson, and for a student's copy of one, so that any lesson can be recorded.
// A message has to be a literal, so the one below and one in `State.rules` spell it out.
pub const max_skills = 200
pub type Skills = List<Skill> where it.size <= max_skills, "must have at most 200 items"

pub data Lesson { title: Title, position: Position, teaches: Skills }

// All that a lesson held, each time that a student had it. It's a copy, so that a later edit to the
// lesson can't change what the student was taught.
pub data TaughtLesson { title: Text, skills: List<Skill>, at: Moment }

// `had` is what the student's earlier copy holds, if they have one.
pub fn Lesson.taught_at(self, at: Moment, had: [Skill] = []) -> TaughtLesson {
  // `State.rules` calls this too, so it wouldn't notice a slip here.
  claim every skill: Skill {
    result.skills.has(skill) == (had.has(skill) or @teaches.has(skill))
  }

  TaughtLesson { title: @title, skills: had + @teaches.filter(skill => not had.has(skill)), at }
}
