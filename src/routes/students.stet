// The routes for the students, and for what each has been taught.
import error
import json { Json }
import server/http { Request, Response, SignedIn, Staff }
import server/members
import server/verbs { Verbs }
import /src/access
import /src/lessons { LessonId, Skill, TaughtLesson }
import /src/records
import /src/state { database, State, tutor_role }
import ./paging { Listed, Wanted }

pub fn add_routes(edit router: http.Router<Text>) {
  router.read("GET /members", list_members)
  router.write("PUT /students/:student/lessons/:lesson", record)
  router.write("DELETE /students/:student/lessons/:lesson", take_back)
  members.on_removed(edit router, database, State.remove_member)

  // With the longest sounds, a full record is 170 MB.
  router.with(
    http.Options { memory: 1 << 30, cpu: 2s },
    group => group.read("GET /students/:student/lessons", list_taught),
  )
}

data MemberView is Json { id: Text, name: Text, is_tutor: Bool }

fn list_members(_: Staff<Text>, wanted: Wanted) -> Listed<MemberView> {
  page = database.members().list(wanted.from, wanted.limit)
  items = page.items.map(member => MemberView {
    id: member.id,
    name: member.name,
    is_tutor: member.role >= tutor_role,
  })

  Listed { items, next: page.next }
}

data TaughtView is Json { id: Text, title: Text, taught: List<Skill>, at: Moment }
data Record is Json { items: List<TaughtView> }

fn view(id: Str, lesson: TaughtLesson) -> TaughtView {
  TaughtView { id, title: lesson.title, taught: lesson.skills, at: lesson.at }
}

fn list_taught(caller: SignedIn<Text>, request: Request, student: Str) -> Record {
  claim before access.Student.lessons_taught(whose, _) {
    whose.id() == access.id_for(caller.id, student)
  }

  access.show_record(caller, student, allowed => database.read(request, state => {
    items = allowed.lessons_taught(state).map(((id, lesson)) => view(id, lesson))
    Record { items: items.sorted_by(item => item.at) }
  }))
}

// Records that the student has had the lesson as it now stands, as well as any earlier version.
fn record(tutor: Staff<Text>, request: Request, student: Str, lesson: LessonId) -> Response {
  access.change_record(tutor, request, student, (allowed, state, tx) => {
    _ = error.found(tx.members.get(allowed.id()))
    http.json_of(200, view(lesson, records.record(edit state, allowed, lesson, tx.now)))
  })
}

fn take_back(tutor: Staff<Text>, request: Request, student: Str, lesson: LessonId) -> Response {
  access.change_record(tutor, request, student, (allowed, state, _) => {
    records.take_back(edit state, allowed, lesson)
    http.empty(204)
  })
}
