// Changes a student's record, and proves what such changes mean for what they can read.
import error
import server/private_rows { Private }
import ./access { Student }
import ./advice
import ./lessons { LessonId, Skill, TaughtLesson }
import ./report
import ./state { State }
import ./verdict

// Adds what the lesson now teaches to the student's copy of it, and returns that copy.
pub fn record(edit state: State, student: Student, id: Text, at: Moment) -> TaughtLesson {
  claim succeeds == (old state).course.lessons.has(id)
  claim identical(state.course, (old state).course)
  claim state.taught.differs_only_at((old state).taught, (student.id(), id))
  claim if succeeds { student.recorded(state, id) == result and result.at == at }
  claim if state.course.lessons.row(id) is some(lesson) {
    every skill: Skill {
      student.was_taught(state, skill)
        == (student.was_taught(old state, skill) or lesson.teaches.has(skill))
    }
  }

  lesson = error.found(state.course.lessons.get(id))
  key = key_for(student, id)
  taught = match state.taught.get(key) {
    some(stored) => lesson.taught_at(at, had: student.open(stored).skills)
    none => lesson.taught_at(at)
  }

  state.taught.put(key, Private(student.id(), taught))
  taught
}

// Removes the student's whole copy of the lesson, which needn't be in the course any more.
pub fn take_back(edit state: State, student: Student, id: Text) {
  key = key_for(student, id)
  if not state.taught.has(key) { fail error.not_found() }
  state.taught.remove(key)
}

fn key_for(student: Student, id: Text) -> (Text, Text) { (student.id(), id) }

// Nothing calls this. It proves that once the next lesson is recorded, the student can read each
// word that it promised, and each that they could read before.
pub fn the_next_lesson_keeps_its_promise(
  edit state: State,
  student: Student,
  passage: Str,
  at: Moment,
  place: Size,
) -> Bool {
  claim succeeds and result

  known = student.skills(state)
  before = report.assess(state.course, known, passage)
  next = before.next_lesson else return true
  word = before.words.get(place) else return true
  if word.verdict is not :readable and not next.words.has(word.spelling) { return true }
  lesson = state.course.lessons.get(next.id) else return false
  split_word = verdict.look_up(state.course, word.spelling)

  _ = record(edit state, student, next.id, at)
  after = student.skills(state)
  proof advice.the_listed_words_are_the_new_ones(
    next, lesson, before.words, place, split_word, known, after,
  )
  split_word.verdict(after) is :readable
}

// Nothing calls this. It proves that a rename neither gives a student a skill nor takes one away.
pub fn a_rename_keeps_skills(
  edit state: State,
  old_id: LessonId,
  new_id: LessonId,
  student: Student,
  skill: Skill,
) -> Bool {
  claim if succeeds { result }

  had_it = student.skills(state).has(skill)
  state.rename_lesson(old_id, new_id)
  student.skills(state).has(skill) == had_it
}
