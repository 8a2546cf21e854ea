// What the tests of the running server share.
import server/scenarios { Reply, TestClient, anonymous, as_user }

// Someone who is signed in.
pub data Member { client: TestClient, id: Text }

pub fn Member.get(self, path: Str) -> Reply { @client.get(path) }

pub fn Member.post(self, path: Str, body: Str) -> Reply { @client.post(path, body) }

pub fn Member.put(self, path: Str, body: Str = "") -> Reply { @client.put(path, body) }

pub fn Member.delete(self, path: Str) -> Reply { @client.delete(path) }

pub fn sign_up(name: Str) -> Member { sign_in_at("/join", name) }

pub fn log_in(name: Str) -> Member { sign_in_at("/login", name) }

fn sign_in_at(path: Str, name: Str) -> Member {
  reply = anonymous().post(path, "name={name}&password={name}+password", :form)
  Member { client: as_user(name).with_login(reply), id: reply.text_at("id") }
}

pub fn appoint(caller: Member, other: Member) -> Reply { caller.put("/tutors/{other.id}") }

pub fn dismiss(caller: Member, other: Member) -> Reply { caller.delete("/tutors/{other.id}") }

// Returns a new student who has had these lessons.
pub fn enroll_with(tutor: Member, name: Str, lessons: Str) -> Member {
  student = sign_up(name)
  teach(tutor, student, lessons)
  student
}

// Records each of these lessons, whose ids have spaces between them, and expects that to work.
pub fn teach(tutor: Member, student: Member, lessons: Str) {
  for lesson in lessons.words() { expect record(tutor, student, lesson).status() == 200 }
}

pub fn record(tutor: Member, student: Member, lesson: Str) -> Reply {
  tutor.put("/students/{student.id}/lessons/{lesson}")
}

pub fn take_back(tutor: Member, student: Member, lesson: Str) -> Reply {
  tutor.delete("/students/{student.id}/lessons/{lesson}")
}
