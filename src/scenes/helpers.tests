// What the tests of the running server share: members, records, courses, and reading replies.
import json
import server/scenarios { Reply, TestClient, anonymous, as_user, start }
import /src/lessons { Skill }
import /src/samples

// Someone who is signed in.
pub data Member { client: TestClient, id: Text }

pub fn Member.get(self, path: Str) -> Reply { @client.get(path) }

pub fn Member.post(self, path: Str, body: Str) -> Reply { @client.post(path, body) }

pub fn Member.put(self, path: Str, body: Str = "") -> Reply { @client.put(path, body) }

pub fn Member.delete(self, path: Str) -> Reply { @client.delete(path) }

pub fn sign_up(name: Str) -> Member { sign_in_at("/join", name) }

pub fn log_in(name: Str) -> Member { sign_in_at("/login", name) }

fn sign_in_at(path: Str, name: Str) -> Member {
  reply = anonymous().post(path, "name={name}&password={name}+password", :form)
  Member { client: as_user(name).with_login(reply), id: reply.text_at("id") }
}

pub fn restart_with_head(name: Str) {
  start(["HEAD_TUTOR={name}", "HEAD_TUTOR_PASSWORD={name} password"])
}

pub fn appoint(caller: Member, other: Member) -> Reply { caller.put("/tutors/{other.id}") }

pub fn dismiss(caller: Member, other: Member) -> Reply { caller.delete("/tutors/{other.id}") }

// Returns a new student who has had these lessons.
pub fn enroll_with(tutor: Member, name: Str, lessons: Str) -> Member {
  student = sign_up(name)
  teach(tutor, student, lessons)
  student
}

// Records each of these lessons, whose ids have spaces between them, and expects that to work.
pub fn teach(tutor: Member, student: Member, lessons: Str) {
  for lesson in lessons.words() { expect record(tutor, student, lesson).status() == 200 }
}

pub fn record(tutor: Member, student: Member, lesson: Str) -> Reply {
  tutor.put("/students/{student.id}/lessons/{lesson}")
}

pub fn take_back(tutor: Member, student: Member, lesson: Str) -> Reply {
  tutor.delete("/students/{student.id}/lessons/{lesson}")
}

// Words and patterns are written as "r=R,ER x=K.S", with a dot between sounds and a comma between
// alternatives. A lesson's skills are written as `samples.skills` reads them.
pub fn post_words(caller: Member, written: Str) -> Reply {
  caller.post("/words", batch("words", "spelling", written))
}

pub fn post_patterns(caller: Member, written: Str) -> Reply {
  caller.post("/patterns", batch("patterns", "letters", written))
}

fn batch(list: Str, field: Str, written: Str) -> Text {
  entries = written.words().map(entry => {
    parsed = samples.pattern(entry)
    choices = parsed.sounds.split(',').map(it => copy it)
    json.object().put(field, parsed.letters).put("sounds", choices).finish()
  })

  "\{\"{list}\":[{entries.join(",")}]}"
}

const after_sample_lessons = 90

pub fn put_lesson(
  caller: Member,
  id: Str,
  teaches: Set<Skill>,
  position: Int = after_sample_lessons,
) -> Reply {
  body =
    json.object().put("title", "On {id}").put("position", position).put("teaches", teaches.keys())
  caller.put("/lessons/{id}", body.finish())
}

// These three make the same requests, and expect them to work.
pub fn list_words(tutor: Member, written: Str) { expect post_words(tutor, written).status() == 200 }

pub fn set_patterns(tutor: Member, written: Str) {
  expect post_patterns(tutor, written).status() == 200
}

pub fn save_lesson(tutor: Member, id: Str, written: Str, position: Int = after_sample_lessons) {
  expect put_lesson(tutor, id, samples.skills(written), position).status() == 200
}

pub fn rename(caller: Member, old_id: Str, new_id: Str) -> Reply {
  caller.post("/lessons/{old_id}/rename", json.object().put("id", new_id).finish())
}

// Lists "ship", with a lesson on its i and p, and another on its sh.
pub fn add_ship_course(tutor: Member) {
  list_words(tutor, "Ship=SH.IH.P")
  set_patterns(tutor, "sh=SH i=IH p=P")
  save_lesson(tutor, "ip", "i=IH p=P", position: 1)
  save_lesson(tutor, "sh", "sh=SH", position: 2)
}

const sample_patterns: Str = embed "../../sample/patterns.json"
const sample_words: Str = embed "../../sample/words.json"
const sample_rules = embed "../../sample/suffix-rules/"
const sample_lessons = embed "../../sample/lessons/"
const sample_settings = embed "../../sample/suffix-sounds/"

// Loads the same files as sample/load.sh.
pub fn add_sample_course(tutor: Member) {
  add_sample_without_settings(tutor)
  add_sample_settings(tutor)
}

pub fn add_sample_without_settings(tutor: Member) {
  expect tutor.post("/patterns", sample_patterns).status() == 200
  expect tutor.post("/words", sample_words).status() == 200
  put_each(tutor, "/suffix-rules/", sample_rules)
  put_each(tutor, "/lessons/", sample_lessons)
}

pub fn add_sample_settings(tutor: Member) { put_each(tutor, "/suffix-sounds/-", sample_settings) }

fn put_each(tutor: Member, prefix: Str, files: [(Str, [u8])]) {
  for (name, body) in files {
    expect tutor.put(prefix + name.trim_suffix(".json"), body.utf8_lossy()).status() == 200
  }
}

pub fn check(caller: Member, passage: Str, student: Str = "me") -> Reply {
  caller.post("/students/{student}/check", json.object().put("passage", passage).finish())
}

pub fn draft(caller: Member, passage: Str) -> Reply {
  caller.post("/drafts", json.object().put("passage", passage).finish())
}

// Returns the student's percent, and the passage with brackets around what needs teaching.
pub fn marked(student: Member, passage: Str) -> (Int, Text) {
  reply = check(student, passage)
  (reply.int_at("share.percent"), pieces_in(reply).replace("|", ""))
}

// Returns the pieces with bars between them, and brackets around those that need teaching.
pub fn pieces_in(reply: Reply) -> Text {
  pieces = List.filled_by(reply.int_at("pieces.size"), i => {
    text = reply.text_at("pieces.{i}.text")
    if reply.text_at("pieces.{i}.mark") == "needs_teaching" { "[{text}]" } else { text }
  })

  pieces.join("|")
}

pub fn words_and_percent(reply: Reply) -> (Int, Int) {
  (reply.int_at("share.words"), reply.int_at("share.percent"))
}

// Writes each unknown word with its count, and then its drafts as (sounds, base, suffix, rule).
pub fn unknown_in(reply: Reply) -> List<Text> {
  List.filled_by(reply.int_at("unknown.size"), i => {
    var line = "{reply.text_at("unknown.{i}.spelling")} {reply.int_at("unknown.{i}.count")}"
    for at in 0..reply.int_at("unknown.{i}.drafts.size") {
      fields = ["sounds", "base", "suffix", "rule"].map(
        name => reply.json_at("unknown.{i}.drafts.{at}.{name}")
      )
      line.add(" ({fields.join(", ").replace("\"", "")})")
    }

    line
  })
}

pub fn ids_in(listed: Reply) -> List<Text> {
  List.filled_by(listed.int_at("items.size"), i => listed.text_at("items.{i}.id"))
}
