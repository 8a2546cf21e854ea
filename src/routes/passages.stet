// The routes that check a passage and draft its unknown words. Nothing is saved, so the server
// keeps no trace of what's read.
import error
import json { Json }
import server/http { Request, Response, SignedIn, Staff }
import server/slots
import server/verbs { Verbs }
import /src/access { Student }
import /src/drafts
import /src/report { Report }
import /src/state { database, State }

pub fn add_routes(edit router: http.Router<Text>) {
  // JSON's escapes can make a passage six times as long. With a `time_limit`, the CPU limit is on
  // each turn that a check takes, and not on its total, so long checks can share a core.
  router.with(http.Options { max_body: 640_000, slow: :finish, time_limit: 30s }, group => {
    // A check copies the student's record, which can be 170 MB with the longest sounds.
    group.with(
      http.Options { memory: 1 << 30 },
      large => large.read("POST /students/:student/check", check_passage),
    )

    // If tutors have listed the longest sounds, 20,000 words can have 140 MB of drafts. Copying
    // those out of the read is a single turn, which can pass the usual CPU limit on a busy machine.
    group.with(
      http.Options { memory: 1 << 30, cpu: 2s },
      large => large.read("POST /drafts", draft_passage),
    )
  })
}

const max_passage_bytes = 100_000

// A check takes up to a thousand times its passage's size in memory, and anyone may join and send
// some. This lets four of the longest run together, with room beside them for short ones.
const max_bytes_at_once = 450_000

type Passage = Text where it.size <= max_passage_bytes, "must have at most 100,000 bytes"
data Submitted is Json { passage: Passage }

fn check_passage(
  caller: SignedIn<Text>,
  request: Request,
  student: Str,
  submitted: Submitted,
) -> Report {
  claim before report_for(whose, _, passage) {
    whose.id() == access.id_for(caller.id, student) and passage == submitted.passage
  }

  claim before slots.run_when_free_by_size(bytes: room) { room == submitted.passage.size }
  claim if succeeds {
    any report_for returned sent { sent == result }
  }

  access.show_record(caller, student, allowed => in_turn(submitted.passage, () => {
    database.read(request, state => report_for(allowed, state, submitted.passage))
  }))
}

// The JSON is written inside the read, which shares the core, since it can outlast the CPU limit.
fn draft_passage(_: Staff<Text>, request: Request, submitted: Submitted) -> Response {
  in_turn(submitted.passage, () => database.read(request, state => {
    http.json_of(200, drafts.draft_passage(state.course, submitted.passage))
  }))
}

// Does the work once there's room for this passage.
fn in_turn<R, E>(passage: Str, work: fn() -> R fails E) -> R {
  slots.run_when_free_by_size(
    "passages",
    passage.size,
    max_bytes_at_once,
    20s,
    max_per_tenant: 2 * max_passage_bytes,
    work,
  ) else fail error.new(429, code: "busy")
}

fn report_for(student: Student, state: State, passage: Str) -> Report {
  claim result == report.assess(state.course, student.skills(state), passage)

  report.assess(state.course, student.skills(state), passage)
}
