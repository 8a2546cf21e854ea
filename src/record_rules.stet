// What a change to the students' records has to meet. `State.rules` enforces each public function
// here. `old_row` is none for a row that was added, and `new_row` is none for one that was removed.
import server/private_rows { Private }
import ./lessons { Lesson, max_skills, Skill, TaughtLesson }
import ./state { State, tutor_role }

// Copies outlast their lessons, so the course's limit on lessons doesn't bound a record.
const max_lessons_in_record = 1_000

// The exception is for a student who leaves, since their rows are removed in their own name.
pub fn is_by_tutor(before: State, after: State, user_id: Str, role: Int) -> Bool {
  after.taught.all_changes(before.taught, ((student, _), _, new_row) => {
    role >= tutor_role or (new_row is none and student == user_id)
  })
}

pub fn credits_what_was_taught(before: State, after: State, now: Moment) -> Bool {
  after.taught.all_changes(before.taught, ((student, id), old_row, new_row) => {
    new_row is none
      or (after.course.lessons.get(id) is some(lesson)
        and new_row == Private(student, lesson.taught_at(now, had: skills_in(old_row))))
      or follows_a_rename(before, after, student, id)
  })
}

// Whether this change gave a lesson that id, and moved the student's copy of it there as it was.
fn follows_a_rename(before: State, after: State, student: Text, new_id: Text) -> Bool {
  if before.course.lessons.has(new_id) or before.taught.has((student, new_id)) { return false }

  any_lesson_change(before, after, (old_id, old_row, new_row) => {
    new_row is none
      and old_row == after.course.lessons.get(new_id)
      and not after.taught.has((student, old_id))
      and before.taught.get((student, old_id)) == after.taught.get((student, new_id))
  })
}

// A table can only say whether all of its changes pass a test. One matches unless they all fail to.
inline fn any_lesson_change(
  before: State,
  after: State,
  matches: fn(Text, Lesson?, Lesson?) -> Bool,
) -> Bool {
  not after.course.lessons.all_changes(before.course.lessons, (id, old_row, new_row) => {
    not matches(id, old_row, new_row)
  })
}

pub fn copies_only_grow(before: State, after: State) -> Bool {
  after.taught.all_changes(before.taught, (_, old_row, new_row) => {
    new_row is none or skills_in(old_row).all(skill => skills_in(new_row).has(skill))
  })
}

pub fn copies_are_within_limit(before: State, after: State) -> Bool {
  after.taught.all_changes(before.taught, (_, _, new_row) => skills_in(new_row).size <= max_skills)
}

pub fn records_are_within_limit(before: State, after: State) -> Bool {
  after.taught.all_changes(before.taught, ((student, _), _, _) => {
    after.taught.count_under(student) <= max_lessons_in_record
  })
}

// This reads anyone's row, so main.stet lets only `State.rules` call it.
fn skills_in(row: Private<TaughtLesson>?) -> [Skill] {
  stored = row else return []
  (stored.read(private_rows.read_as(stored.owner)) else panic("its owner can read it")).skills
}
