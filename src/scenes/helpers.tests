// What the tests of the running server share.
import json
import server/scenarios { Reply, TestClient, anonymous, as_user }
import /src/lessons { Skill }
import /src/samples

// Someone who is signed in.
pub data Member { client: TestClient, id: Text }

pub fn Member.get(self, path: Str) -> Reply { @client.get(path) }

pub fn Member.post(self, path: Str, body: Str) -> Reply { @client.post(path, body) }

pub fn Member.put(self, path: Str, body: Str = "") -> Reply { @client.put(path, body) }

pub fn Member.delete(self, path: Str) -> Reply { @client.delete(path) }

pub fn sign_up(name: Str) -> Member { sign_in_at("/join", name) }

pub fn log_in(name: Str) -> Member { sign_in_at("/login", name) }

fn sign_in_at(path: Str, name: Str) -> Member {
  reply = anonymous().post(path, "name={name}&password={name}+password", :form)
  Member { client: as_user(name).with_login(reply), id: reply.text_at("id") }
}

pub fn appoint(caller: Member, other: Member) -> Reply { caller.put("/tutors/{other.id}") }

pub fn dismiss(caller: Member, other: Member) -> Reply { caller.delete("/tutors/{other.id}") }

// Returns a new student who has had these lessons.
pub fn enroll_with(tutor: Member, name: Str, lessons: Str) -> Member {
  student = sign_up(name)
  teach(tutor, student, lessons)
  student
}

// Records each of these lessons, whose ids have spaces between them, and expects that to work.
pub fn teach(tutor: Member, student: Member, lessons: Str) {
  for lesson in lessons.words() { expect record(tutor, student, lesson).status() == 200 }
}

pub fn record(tutor: Member, student: Member, lesson: Str) -> Reply {
  tutor.put("/students/{student.id}/lessons/{lesson}")
}

pub fn take_back(tutor: Member, student: Member, lesson: Str) -> Reply {
  tutor.delete("/students/{student.id}/lessons/{lesson}")
}

// Words and patterns are written as "r=R,ER x=K.S", with a dot between sounds and a comma between
// alternatives. A lesson's skills are written as `samples.skills` reads them.
pub fn post_words(caller: Member, written: Str) -> Reply {
  caller.post("/words", batch("words", "spelling", written))
}

pub fn post_patterns(caller: Member, written: Str) -> Reply {
  caller.post("/patterns", batch("patterns", "letters", written))
}

fn batch(list: Str, field: Str, written: Str) -> Text {
  entries = written.words().map(entry => {
    parsed = samples.pattern(entry)
    choices = parsed.sounds.split(',').map(it => copy it)
    json.object().put(field, parsed.letters).put("sounds", choices).finish()
  })

  "\{\"{list}\":[{entries.join(",")}]}"
}

const after_sample_lessons = 90

pub fn put_lesson(
  caller: Member,
  id: Str,
  teaches: Set<Skill>,
  position: Int = after_sample_lessons,
) -> Reply {
  body =
    json.object().put("title", "On {id}").put("position", position).put("teaches", teaches.keys())
  caller.put("/lessons/{id}", body.finish())
}

// These three make the same requests, and expect them to work.
pub fn list_words(tutor: Member, written: Str) { expect post_words(tutor, written).status() == 200 }

pub fn set_patterns(tutor: Member, written: Str) {
  expect post_patterns(tutor, written).status() == 200
}

pub fn save_lesson(tutor: Member, id: Str, written: Str, position: Int = after_sample_lessons) {
  expect put_lesson(tutor, id, samples.skills(written), position).status() == 200
}

// Lists "ship", with a lesson on its i and p, and another on its sh.
pub fn add_ship_course(tutor: Member) {
  list_words(tutor, "Ship=SH.IH.P")
  set_patterns(tutor, "sh=SH i=IH p=P")
  save_lesson(tutor, "ip", "i=IH p=P", position: 1)
  save_lesson(tutor, "sh", "sh=SH", position: 2)
}

const sample_patterns: Str = embed "../../sample/patterns.json"
const sample_words: Str = embed "../../sample/words.json"
const sample_rules = embed "../../sample/suffix-rules/"
const sample_lessons = embed "../../sample/lessons/"
const sample_settings = embed "../../sample/suffix-sounds/"

// Loads the same files as sample/load.sh.
pub fn add_sample_course(tutor: Member) {
  add_sample_without_settings(tutor)
  add_sample_settings(tutor)
}

pub fn add_sample_without_settings(tutor: Member) {
  expect tutor.post("/patterns", sample_patterns).status() == 200
  expect tutor.post("/words", sample_words).status() == 200
  put_each(tutor, "/suffix-rules/", sample_rules)
  put_each(tutor, "/lessons/", sample_lessons)
}

pub fn add_sample_settings(tutor: Member) { put_each(tutor, "/suffix-sounds/-", sample_settings) }

fn put_each(tutor: Member, prefix: Str, files: [(Str, [u8])]) {
  for (name, body) in files {
    expect tutor.put(prefix + name.trim_suffix(".json"), body.utf8_lossy()).status() == 200
  }
}
