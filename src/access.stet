// Who may see or change what a student has been taught. A handler reaches a record only by
// `show_record` or `change_record`, and looks inside its rows only through here.
import error
import server/http { Request, Response, SignedIn, Staff }
import server/private_rows { Private, Reader }
import server/saved_state { Tx }
import ./lessons { Skill, TaughtLesson }
import ./state { database, State, tutor_role }

// The right to see one student's record.
pub check Student { reader: Reader }

pub fn Student.id(self) -> Str { @reader.owner }

// Returns what `look` finds out about the named student, if the caller may see it.
pub inline fn show_record<T: Owned, E>(
  caller: SignedIn<Text>,
  named: Str,
  look: fn(Student) -> T fails E,
) -> T {
  student = student_for(caller, named)
  _ = error.found(database.members().get(student.id()))
  found = look(student)

  // The caller's role was read as their request began, and they may have been dismissed since.
  is_still_tutor = database.members().get(caller.id) is some(member) and member.role >= tutor_role
  if student.id() != caller.id and not is_still_tutor { fail error.not_found() }
  found
}

// Saves a tutor's change to the named student's record, and returns its response.
pub inline fn change_record(
  tutor: Staff<Text>,
  request: Request,
  named: Str,
  change: pure fn(Student, edit State, edit Tx) -> Response fails error.Error,
) -> Response {
  student = student_for(http.caller_of_staff(tutor), named)
  database.write(request, tutor, (state, tx) => change(student, edit state, edit tx))
}

// In a path, "me" stands for the caller. Another student gets 404, as for an id that nobody has.
fn student_for(caller: SignedIn<Text>, named: Str) -> Student {
  claim if succeeds {
    result.reader.owner == caller.id or caller.role >= tutor_role
  }

  claim succeeds == (named == "me" or named == caller.id or caller.role >= tutor_role)
  claim if succeeds {
    result.id() == if named == "me" { caller.id } else { named }
  }

  id = id_for(caller.id, named)
  if id != caller.id and caller.role < tutor_role { fail error.not_found() }
  Student { reader: private_rows.read_as(id) }
}

pub fn id_for(caller_id: Str, named: Str) -> Text {
  if named == "me" { caller_id } else { named }
}

// What this student's record holds for that lesson. It depends on nobody else's rows.
pub spec fn Student.recorded(self, state: State, lesson: Text) -> TaughtLesson? {
  (try state.taught.row((@reader.owner, lesson))).read(@reader)
}

pub spec fn Student.was_taught(self, state: State, skill: Skill) -> Bool {
  any id: Text {
    @recorded(state, id) is some(lesson) and lesson.skills.has(skill)
  }
}

// Returns the lessons that the student has had, each with its id.
pub fn Student.lessons_taught(self, state: State) -> List<(Text, TaughtLesson)> {
  claim every (id, lesson) in result { @recorded(state, id) == lesson }
  claim every id: Text {
    if @recorded(state, id) is some(lesson) { result.has((id, lesson)) }
  }

  state.taught.all().under(@id()).to_list().map((((_, id), stored)) => (id, @open(stored)))
}

pub fn Student.open(self, stored: Private<TaughtLesson>) -> TaughtLesson {
  stored.read(@reader) else panic("a row is kept under its owner's id")
}

// Returns all that the student has been taught.
pub fn Student.skills(self, state: State) -> Set<Skill> {
  claim every skill: Skill { result.has(skill) == @was_taught(state, skill) }

  Set.of(@lessons_taught(state).flat_map(((_, lesson)) => lesson.skills))
}

// All that a caller can learn by asking for a record.
type Outcome =
  | opened(lessons: List<(Text, TaughtLesson)>, skills: Set<Skill>)
  | refused(error.Error)

inline fn outcome_of(state: State, caller: SignedIn<Text>, named: Str) -> Outcome {
  student = student_for(caller, named) catch refusal { return :refused(refusal) }
  :opened(student.lessons_taught(state), student.skills(state))
}

// Nothing calls this. It proves that adding, changing or removing a lesson in someone else's record
// makes no difference to a student, whichever record they ask for.
pub fn other_records_stay_hidden(
  edit state: State,
  caller: SignedIn<Text>,
  named: Str,
  key: (Text, Text),
  row: Private<TaughtLesson>?,
) -> ProofOnly<Bool> fails nothing {
  claim result

  if key.0 == caller.id or caller.role >= tutor_role { return proof_only(true) }
  before = outcome_of(state, caller, named)
  if row is some(new) { state.taught.put(key, new) } else { state.taught.remove(key) }
  after = outcome_of(state, caller, named)
  proof_only(tells_the_same(before, after))
}

// A proof can't compare the order of two walks, so that's left out.
spec fn tells_the_same(first: Outcome, second: Outcome) -> Bool {
  (:opened(lessons, skills), :opened(other_lessons, other_skills)) =
    (first, second) else return identical(first, second)
  every each in lessons { other_lessons.has(each) }
    and every each in other_lessons { lessons.has(each) }
    and every skill: Skill { skills.has(skill) == other_skills.has(skill) }
}
