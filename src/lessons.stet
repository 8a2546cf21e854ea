// Lessons, and what they teach.
import json { Json }
import ./patterns { Pattern, SuffixRule }
import ./writing { Spelling }

// One thing that can be taught.
pub type Skill = pattern(Pattern) | suffix_rule(SuffixRule) | whole_word(Spelling)
pub Skill is Json

// Tutors choose a lesson's id, such as "short-a".
pub type LessonId = Text
  where 1 <= it.size <= 64, it.bytes.all(b => b is 'a'..='z' | '0'..='9' | '-')

pub type Title = Text where 1 <= it.char_count() <= 200, "must have 1 to 200 characters"
pub type Position = Int where 0 <= it <= 1_000_000
pub type Skills = List<Skill> where it.size <= 200, "must have at most 200 items"

pub data Lesson { title: Title, position: Position, teaches: Skills }

// A lesson as it was when a student had it. It's a copy, so that a later edit to the lesson can't
// credit the student with something that they weren't taught.
pub data TaughtLesson { title: Text, skills: List<Skill>, at: Moment }

pub fn Lesson.taught_at(self, at: Moment) -> TaughtLesson {
  // `State.rules` calls this too, so it wouldn't notice a slip here.
  claim result.skills == @teaches

  TaughtLesson { title: @title, skills: @teaches, at }
}
