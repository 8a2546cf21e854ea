// Renaming a lesson, in the course and in every record.
import tasks
import server/scenarios { kill, start, wait }
import /src/main { with_server }
import ./helpers {
  Member, add_sample_course, check, enroll_with, ids_in, log_in, record, rename, save_lesson,
  sign_up, take_back, teach, words_and_percent,
}

with scenarios

data Class { tutor: Member, ann: Member, bob: Member }

fn Class.lessons_and_records(self) -> Text {
  @tutor.get("/lessons").body
    + @ann.get("/students/me/lessons").body
    + @bob.get("/students/me/lessons").body
}

// Ann has had three lessons of the sample course, and Bob has had those and digraphs. The lessons
// are a minute apart, so that a rename which changed their times would show.
fn set_up_class() -> Class {
  (tutor, ann, bob) = (log_in("head"), sign_up("ann"), sign_up("bob"))
  add_sample_course(tutor)
  for lesson in ["first-sounds", "heart-words", "suffixes"] {
    for student in [ann, bob] { teach(tutor, student, lesson) }
    wait(1m)
  }

  teach(tutor, bob, "digraphs")
  wait(1m)
  Class { tutor, ann, bob }
}

// Returns a tutor, and two students who have had the only lesson, "e".
fn set_up_one_lesson() -> Class {
  tutor = log_in("head")
  save_lesson(tutor, "e", "+drop_e")
  Class { tutor, ann: enroll_with(tutor, "ann", "e"), bob: enroll_with(tutor, "bob", "e") }
}

const duck_passage = "The duck was hopping on a ship, Zed."

test "a renamed lesson has its new id in the course, the records and the reports" {
  with_server(() => {
    class = set_up_class()
    Class { tutor, ann, bob } = class
    before = class.lessons_and_records()

    renamed = rename(tutor, "digraphs", "two-letters")
    expect renamed.status() == 200 and renamed.text_at("id") == "two-letters"
    expect renamed.text_at("title") == "Two letters, one sound"
    expect renamed.int_at("position") == 30 and renamed.int_at("teaches.size") == 9

    if each(false, true) {
      kill()
      start([])
    }

    expect class.lessons_and_records() == before.replace("digraphs", "two-letters")
    listed = tutor.get("/lessons")
    expect listed.int_at("items.size") == 8 and listed.json_at("items.2") == renamed.body

    expect ids_in(bob.get("/students/me/lessons"))
      == ["first-sounds", "heart-words", "suffixes", "two-letters"]
    for_bob = check(bob, duck_passage)
    expect for_bob.int_at("share.readable") == 6 and words_and_percent(for_bob) == (8, 75)
    expect for_bob.text_at("next_lesson.id") == "doubling"

    expect ids_in(ann.get("/students/me/lessons")) == ["first-sounds", "heart-words", "suffixes"]
    for_ann = check(ann, duck_passage)
    expect words_and_percent(for_ann) == (8, 50)
    expect for_ann.text_at("next_lesson.id") == "two-letters"
    expect for_ann.json_at("next_lesson.words") == `["duck","ship"]`
    for skill in [
      `{"pattern":{"letters":"ck","sounds":"K"}}`,
      `{"pattern":{"letters":"sh","sounds":"SH"}}`,
    ] {
      expect for_ann.json_at("to_teach")
        .contains(skill + `,"words":1,"lesson":"two-letters","in_course":true}`)
    }

    expect record(tutor, ann, "digraphs").status() == 404
    expect take_back(tutor, bob, "digraphs").status() == 404
    expect rename(tutor, "digraphs", "pairs").status() == 404

    expect take_back(tutor, bob, "two-letters").status() == 204
    expect words_and_percent(check(bob, duck_passage)) == (8, 50)
  })
}

test "a bad rename changes nothing, and nor does one to the same id" {
  with_server(() => {
    class = set_up_class()
    _ = rename(class.tutor, "digraphs", "two-letters")
    before = class.lessons_and_records()

    expect rename(class.tutor, "two-letters", "suffixes").status() == 409
    for bad in ["Two Letters", "", "a".repeat(65)] {
      expect rename(class.tutor, "two-letters", bad).status() == 400
    }

    expect rename(class.ann, "two-letters", "pairs").status() == 403
    expect rename(class.tutor, "digraphs", "digraphs").status() == 404
    same = rename(class.tutor, "two-letters", "two-letters")
    expect same.status() == 200 and same.body == class.tutor.get("/lessons").json_at("items.2")
    expect class.lessons_and_records() == before
  })
}

test "a rename can change the order of lessons at the same position" {
  with_server(() => {
    Class { tutor, ann, .. } = set_up_class()
    _ = rename(tutor, "digraphs", "two-letters")
    save_lesson(tutor, "review", "ck=K sh=SH", position: 30)
    expect check(ann, duck_passage).text_at("next_lesson.id") == "review"
    expect rename(tutor, "two-letters", "digraphs").status() == 200
    expect check(ann, duck_passage).text_at("next_lesson.id") == "digraphs"
  })
}

test "a deleted lesson's id is in use until no record has it" {
  with_server(() => {
    class = set_up_class()
    _ = class.tutor.delete("/lessons/digraphs")
    before = class.lessons_and_records()

    // Bob has had suffixes, and hasn't had doubling.
    lesson = each("suffixes", "doubling")
    expect rename(class.tutor, lesson, "digraphs").status() == 409
    expect class.lessons_and_records() == before

    _ = take_back(class.tutor, class.bob, "digraphs")
    expect rename(class.tutor, lesson, "digraphs").status() == 200
  })
}

test "whatever fails, a rename happens everywhere or nowhere" {
  with_server(() => {
    class = set_up_one_lesson()
    before = class.lessons_and_records()
    reply = simulate(() => rename(class.tutor, "e", "new"))

    after = class.lessons_and_records()
    expect after == before.replace(`"id":"e"`, `"id":"new"`)
      or (after == before and reply.end is not :status(200))
  })
}

test "when two tutors rename a lesson at once, only one succeeds" {
  with_server(() => {
    class = set_up_one_lesson()
    before = class.lessons_and_records()
    statuses =
      simulate(only: [], () => tasks.map_index(2, i => rename(class.tutor, "e", "{i}").status()))

    expect statuses == [200, 404] or statuses == [404, 200]
    winner = if statuses[0] == 200 { `"id":"0"` } else { `"id":"1"` }
    expect class.lessons_and_records() == before.replace(`"id":"e"`, winner)
  })
}

test "a lesson that's recorded as it's renamed isn't left under its old id" {
  with_server(() => {
    (tutor, ann) = (log_in("head"), sign_up("ann"))
    save_lesson(tutor, "e", "+drop_e")
    statuses = simulate(only: [], () => tasks.map_index(2, i => {
      if i == 0 { rename(tutor, "e", "new").status() } else { record(tutor, ann, "e").status() }
    }))

    recorded = ids_in(ann.get("/students/me/lessons"))
    expect (statuses == [200, 200] and recorded == ["new"])
      or (statuses == [200, 404] and recorded.is_empty())
  })
}
