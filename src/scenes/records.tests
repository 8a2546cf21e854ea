// Recording lessons for a student, recording them again, and taking them back.
import tasks
import server/scenarios { kill, start, wait }
import /src/main { with_server }
import ./helpers {
  add_sample_course, check, enroll_with, ids_in, list_words, log_in, marked, record, rename,
  save_lesson, set_patterns, sign_up, take_back, teach,
}

with scenarios

test "a student's record has each lesson as it was taught" {
  with_server(() => {
    (tutor, ann) = (log_in("head"), sign_up("ann"))
    save_lesson(tutor, "e", "+drop_e")
    expect record(tutor, ann, "other").status() == 404
    expect tutor.put("/students/nobody/lessons/e", "").status() == 404
    expect record(tutor, ann, "e").status() == 200

    save_lesson(tutor, "e", "+drop_e +y_to_i")
    expect ann.get("/students/me/lessons").json_at("items.0.taught") == `[{"suffix_rule":"drop_e"}]`
    teach(tutor, ann, "e")
    _ = tutor.delete("/lessons/e")
    expect ann.get("/students/me/lessons").json_at("items.0.taught")
      == `[{"suffix_rule":"drop_e"},{"suffix_rule":"y_to_i"}]`

    expect take_back(tutor, ann, "e").status() == 204
    expect take_back(tutor, ann, "e").status() == 404
    expect ann.get("/students/me/lessons").int_at("items.size") == 0
  })
}

test "a record is in the order that the lessons were taught" {
  with_server(() => {
    (tutor, ann) = (log_in("head"), sign_up("ann"))
    for lesson in ["b", "c", "a"] {
      save_lesson(tutor, lesson, "+drop_e")
      teach(tutor, ann, lesson)
      wait(1m)
    }

    expect ids_in(ann.get("/students/me/lessons")) == ["b", "c", "a"]
  })
}

test "a lesson that's recorded again moves to the end of the record" {
  with_server(() => {
    (tutor, ann) = (log_in("head"), sign_up("ann"))
    add_sample_course(tutor)
    for lesson in ["first-sounds", "heart-words", "first-sounds"] {
      teach(tutor, ann, lesson)
      wait(1m)
    }

    listed = ann.get("/students/me/lessons")
    expect ids_in(listed) == ["heart-words", "first-sounds"]
    expect listed.int_at("items.0.taught.size") == 7 and listed.int_at("items.1.taught.size") == 25
  })
}

test "taking a lesson back leaves what another lesson taught" {
  with_server(() => {
    tutor = log_in("head")
    add_sample_course(tutor)
    save_lesson(tutor, "sh", "sh=SH")
    ann = enroll_with(tutor, "ann", "first-sounds digraphs sh")
    expect take_back(tutor, ann, "digraphs").status() == 204

    expect marked(ann, "ship duck") == (50, "ship du[ck]")
    expect check(ann, "ship duck").json_at("next_lesson")
      == `{"id":"digraphs","title":"Two letters, one sound","unlocks":1,"words":["duck"]}`
  })
}

test "a tutor changes their own record, and nobody else's, by the name me" {
  with_server(() => {
    head = log_in("head")
    add_sample_course(head)
    expect head.put("/students/me/lessons/first-sounds").status() == 200
    expect check(head, "cat").int_at("share.percent") == 100
    expect check(sign_up("ann"), "cat").int_at("share.percent") == 0

    expect head.delete("/students/me/lessons/first-sounds").status() == 204
    expect check(head, "cat").int_at("share.percent") == 0
  })
}

test "recording an edited lesson again keeps what was taken out of it" {
  with_server(() => {
    tutor = log_in("head")
    add_sample_course(tutor)
    bob = enroll_with(tutor, "bob", "first-sounds digraphs")
    first_at = bob.get("/students/me/lessons").text_at("items.1.at")
    wait(1m)

    set_patterns(tutor, "wh=W")
    list_words(tutor, "whack=W.AE.K")
    save_lesson(tutor, "digraphs", "ch=CH ff=F ll=L ng=NG sh=SH ss=S th=TH th=DH wh=W")
    advised = check(bob, "whack duck")
    expect advised.int_at("share.percent") == 50 and advised.text_at("next_lesson.id") == "digraphs"
    expect advised.json_at("next_lesson.words") == `["whack"]`

    recorded = record(tutor, bob, "digraphs")
    expect marked(bob, "whack duck") == (100, "whack duck")
    expect recorded.int_at("taught.size") == 10
    expect recorded.json_at("taught.1") == `{"pattern":{"letters":"ck","sounds":"K"}}`
    expect recorded.text_at("title") == "On digraphs" and recorded.text_at("at") > first_at

    kill()
    start([])
    expect bob.get("/students/me/lessons").json_at("items.1") == recorded.body
    expect marked(bob, "whack duck") == (100, "whack duck")

    expect take_back(tutor, bob, "digraphs").status() == 204
      and record(tutor, bob, "digraphs").status() == 200
    expect marked(bob, "whack duck") == (0, "wha[ck] du[ck]")
  })
}

test "recording a lesson with a deleted one's id keeps what that one taught" {
  with_server(() => {
    tutor = log_in("head")
    add_sample_course(tutor)
    cy = enroll_with(tutor, "cy", "first-sounds suffixes doubling")
    expect tutor.delete("/lessons/doubling").status() == 204
    save_lesson(tutor, "doubling", "c=S")
    expect record(tutor, cy, "doubling").status() == 200
    expect marked(cy, "hopping") == (100, "hopping")
  })
}

test "a student's copy of a lesson can't grow past 200 items" {
  with_server(() => {
    (tutor, cy) = (log_in("head"), sign_up("cy"))
    spellings = List.filled_by(201, number => "w{number}")
    list_words(tutor, spellings.map(it => "{it}=W").join(" "))
    save_lesson(tutor, "long", spellings[..200].join(" "))
    for _ in 0..2 { expect record(tutor, cy, "long").status() == 200 }

    before = cy.get("/students/me/lessons").body

    wait(1m)
    save_lesson(tutor, "long", spellings[1..].join(" "))
    expect check(cy, "w200").text_at("next_lesson.id") == "long"
    expect record(tutor, cy, "long").status() == 409
    expect cy.get("/students/me/lessons").body == before
    expect check(cy, "w200").int_at("share.percent") == 0
  })
}

test "whatever fails, a lesson that was recorded is kept" {
  with_server(() => {
    (tutor, ann) = (log_in("head"), sign_up("ann"))
    for i in 0..3 { save_lesson(tutor, "lesson-{i}", "+drop_e", position: i) }
    replies = simulate(() => tasks.map_index(3, i => record(tutor, ann, "lesson-{i}")))

    saved = ann.get("/students/me/lessons")
    for i, reply in replies {
      if reply.end is :status(200) { expect saved.contains("lesson-{i}") }
    }
  })
}

test "a lesson that's recorded as its student leaves isn't left behind" {
  with_server(() => {
    (tutor, ann) = (log_in("head"), sign_up("ann"))
    save_lesson(tutor, "e", "+drop_e")
    statuses = simulate(only: [], () => tasks.map_index(2, i => {
      if i == 0 { ann.delete("/me").status() } else { record(tutor, ann, "e").status() }
    }))

    expect statuses == [204, 200] or statuses == [204, 404]
    wait(1m)
    expect take_back(tutor, ann, "e").status() == 404
  })
}

test "a lesson that's edited and recorded by two tutors at once keeps all that it had" {
  with_server(() => {
    tutor = log_in("head")
    save_lesson(tutor, "e", "+drop_e")
    ann = enroll_with(tutor, "ann", "e")
    added = ["+y_to_i", "+double_consonant"]
    replies = simulate(only: [], () => tasks.map_index(2, i => {
      save_lesson(tutor, "e", added[i])
      record(tutor, ann, "e").json_at("taught")
    }))

    kept = ann.get("/students/me/lessons").json_at("items.0.taught")
    expect kept.contains(`{"suffix_rule":"drop_e"}`) and replies.has(kept)
    for reply in replies { expect kept.starts_with(reply.trim_suffix("]")) }
  })
}

type Pupil = ann | bo
type Topic = first | second | third
type HeartWord = said | the | was

type Action =
  | write(Topic, List<HeartWord>)
  | delete(Topic)
  | rename(Topic, Topic)
  | record(Pupil, Topic)
  | take_back(Pupil, Topic)
  | crash

type Actions = List<Action> where it.size <= 12

test "what each student can read follows a plain copy of their record" (actions: Actions) {
  with_server(() => {
    tutor = log_in("head")
    students = Pupil.all.map(pupil => sign_up(pupil.name))
    for word in HeartWord.all {
      _ = tutor.post("/words", `{"words":[{"spelling":"` + word.name + `","sounds":["X"]}]}`)
    }

    var lessons = Map<Topic, List<HeartWord>>(), records = Map<(Pupil, Topic), List<HeartWord>>()
    opening: List<Action> = [
      :write(:first, [:said]),
      :write(:second, [:said, :the]),
      :record(:ann, :first),
    ]
    for action in opening + actions {
      match action {
        :write(topic, words) => {
          teaches = HeartWord.all.filter(it => words.has(it)).map(it => it.name)
          save_lesson(tutor, topic.name, teaches.join(" "))
          lessons[topic] = words
        }
        :delete(topic) => {
          status = if lessons.swap_remove(topic) is none { 404 } else { 204 }
          expect tutor.delete("/lessons/{topic.name}").status() == status
        }
        :rename(topic, new) => {
          is_taken = new != topic and (lessons.has(new) or records.any((key, _) => key.1 == new))
          status = if not lessons.has(topic) { 404 } else if is_taken { 409 } else { 200 }
          expect rename(tutor, topic.name, new.name).status() == status
          if status == 200 {
            if lessons.swap_remove(topic) is some(words) { lessons[new] = words }
            for pupil in Pupil.all {
              if records.swap_remove((pupil, topic)) is some(words) {
                records[(pupil, new)] = words
              }
            }
          }
        }
        :record(pupil, topic) => {
          reply = record(tutor, students[Int(pupil)], topic.name)
          expect reply.status() == if lessons.has(topic) { 200 } else { 404 }
          if lessons.get(topic) is some(words) {
            records.get_or_insert((pupil, topic), []) += words
          }
        }
        :take_back(pupil, topic) => {
          status = if records.swap_remove((pupil, topic)) is none { 404 } else { 204 }
          expect take_back(tutor, students[Int(pupil)], topic.name).status() == status
        }
        :crash => {
          kill()
          start([])
        }
      }

      for pupil in Pupil.all {
        recorded = ids_in(students[Int(pupil)].get("/students/me/lessons"))
        for topic in Topic.all {
          expect recorded.has(topic.name) == records.has((pupil, topic))
        }

        reply = check(students[Int(pupil)], "said the was")
        for at, word in HeartWord.all {
          was_taught = records.any((key, words) => key.0 == pupil and words.has(word))
          expect reply.text_at("words.{at}.verdict")
            == if was_taught { "readable" } else { "needs_teaching" }
        }
      }
    }
  })
}
