// Runs the real server on a simulated network, disk and clock. The tests here cover every route at
// once, and src/scenes/ has those for each feature.
import server/access_test { Customer }
import server/request_search
import server/scenarios { anonymous }
import server/two_worlds
import ./scenes/helpers { add_ship_course, check, log_in, record, set_patterns, sign_up, teach }

with scenarios

pub fn with_server(scene: fn()) {
  scenarios.run(main, settings: ["HEAD_TUTOR=head", "HEAD_TUTOR_PASSWORD=head password"], scene)
}

// Makes one student who has had a lesson. The next three tests find each route by themselves.
fn set_up_student(name: Str) -> Customer {
  (head, student, spare) = (log_in("head"), sign_up(name), log_in(name))
  add_ship_course(head)
  _ = head.put("/suffix-rules/drop_e", `{"suffixes":["-ing"]}`)
  set_patterns(head, "-s=S,Z")
  _ = head.put("/suffix-sounds/-s", `{"after":{"P":"S","T":"S"},"otherwise":"Z"}`)
  teach(head, student, "ip")
  _ = student.get("/students/{student.id}/lessons")
  _ = check(student, "{name} has a ship", student.id)
  Customer {
    people: [student.client],
    leavers: [(spare.client, spare.client.new_request("POST", "/logout", ""))],
    staff: [head.client],
    staff_only: [
      "/words/*", "/patterns/*", "/suffix-rules/*", "/lessons/*", "/members", "/tutors/*",
      "/students/:student/lessons/:lesson", "/suffix-sounds/*", "/drafts",
    ],
  }
}

test "each route keeps students apart" {
  set_time_limit(5m)
  access_test.run(with_server, set_up_student)
}

test "no sequence of requests breaks a rule" (seed: request_search.Seed) {
  request_search.run(with_server, seed, set_up_student)
}

test "no other student can tell that Ann has had a lesson" {
  two_worlds.run(with_server, worlds => {
    (tutor, ann, bo) = (log_in("head"), sign_up("ann"), set_up_student("bo").people[0])
    _ = worlds.secretly(
      owner: tutor.client,
      outsiders: [bo, anonymous()],
      () => record(tutor, ann, "sh"),
    )
  })
}
