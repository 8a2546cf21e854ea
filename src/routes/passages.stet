// The route that checks a passage. Nothing is saved, so the server keeps no trace of what's read.
import error
import json { Json }
import server/http { Request, SignedIn }
import server/verbs { Verbs }
import /src/access
import /src/report { Report }
import /src/state { database }

pub fn add_routes(edit router: http.Router<Text>) {
  // JSON's escapes can make a passage six times as long.
  router.with(
    http.Options { max_body: 640_000, slow: :finish },
    group => group.read("POST /students/:student/check", check_passage),
  )
}

type Passage = Text where it.size <= 100_000, "must have at most 100,000 bytes"
data Submitted is Json { passage: Passage }

fn check_passage(
  caller: SignedIn<Text>,
  request: Request,
  student: Str,
  submitted: Submitted,
) -> Report {
  allowed = access.student_for(caller, student)
  _ = error.found(database.members().get(allowed.id()))
  database.read(request, state => {
    known = Set.of(allowed.lessons_taught(state).flat_map(((_, lesson)) => lesson.skills))
    report.assess(state.course, known, submitted.passage)
  })
}
