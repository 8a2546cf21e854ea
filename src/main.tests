// These tests run the real server on a simulated network, disk and clock.
import server/access_test { Customer }
import server/request_search
import server/scenarios { anonymous }
import server/two_worlds
import ./scenes/helpers {
  Member, add_sample_course, add_sample_settings, add_sample_without_settings, add_ship_course,
  check, draft, enroll_with, list_words, log_in, marked, record, save_lesson, set_patterns, sign_up,
  teach, unknown_in,
}

pub fn with_server(scene: fn()) {
  scenarios.run(main, settings: ["HEAD_TUTOR=head", "HEAD_TUTOR_PASSWORD=head password"], scene)
}

test "a tutor sees how a word is split, and which pattern is missing" with scenarios {
  with_server(() => {
    tutor = log_in("head")
    list_words(tutor, "Ship=SH.IH.P")
    set_patterns(tutor, "i=IH p=P")

    shown = tutor.get("/words/ship")
    expect shown.int_at("splits.0.size") == 3
    expect shown.json_at("splits.0.0.pattern") == `{"letters":"sh","sounds":"SH"}`
    expect shown.json_at("splits.0.0.is_in_course") == "false"
    expect shown.json_at("splits.0.1.is_in_course") == "true"
    expect tutor.get("/words/shop").status() == 404
  })
}

// Makes one student who has had a lesson. The next three tests find each route by themselves.
fn set_up_student(name: Str) -> Customer {
  (head, student, spare) = (log_in("head"), sign_up(name), log_in(name))
  add_ship_course(head)
  _ = head.put("/suffix-rules/drop_e", `{"suffixes":["-ing"]}`)
  set_patterns(head, "-s=S,Z")
  _ = head.put("/suffix-sounds/-s", `{"after":{"P":"S","T":"S"},"otherwise":"Z"}`)
  teach(head, student, "ip")
  _ = student.get("/students/{student.id}/lessons")
  _ = check(student, "{name} has a ship", student.id)
  Customer {
    people: [student.client],
    leavers: [(spare.client, spare.client.new_request("POST", "/logout", ""))],
    staff: [head.client],
    staff_only: [
      "/words/*", "/patterns/*", "/suffix-rules/*", "/lessons/*", "/members", "/tutors/*",
      "/students/:student/lessons/:lesson", "/suffix-sounds/*", "/drafts",
    ],
  }
}

test "each route keeps students apart" with scenarios {
  set_time_limit(5m)
  access_test.run(with_server, set_up_student)
}

test "no sequence of requests breaks a rule" (seed: request_search.Seed) with scenarios {
  request_search.run(with_server, seed, set_up_student)
}

test "no other student can tell that Ann has had a lesson" with scenarios {
  two_worlds.run(with_server, worlds => {
    (tutor, ann, bo) = (log_in("head"), sign_up("ann"), set_up_student("bo").people[0])
    _ = worlds.secretly(
      owner: tutor.client,
      outsiders: [bo, anonymous()],
      () => record(tutor, ann, "sh"),
    )
  })
}

test "a suffix with no setting is drafted with each of its sounds" with scenarios {
  with_server(() => {
    tutor = log_in("head")
    add_sample_without_settings(tutor)
    reply = draft(tutor, "ducks fishing")
    expect unknown_in(reply) == [
      "ducks 1 (D AH K S, duck, -s, null) (D AH K Z, duck, -s, null)",
      "fishing 1 (F IH SH IH NG, fish, -ing, null)",
    ]
    expect reply.json_at("ready") == `[{"spelling":"fishing","sounds":["F IH SH IH NG"]}]`

    add_sample_settings(tutor)
    expect unknown_in(draft(tutor, "Beds")) == ["beds 1 (B EH D Z, bed, -s, null)"]
    _ = tutor.delete("/suffix-sounds/-s")
    expect unknown_in(draft(tutor, "Beds"))
      == ["beds 1 (B EH D S, bed, -s, null) (B EH D Z, bed, -s, null)"]
  })
}

test "only a tutor drafts, and with a check's limits" with scenarios {
  with_server(() => {
    tutor = log_in("head")
    add_sample_course(tutor)
    for passage in ["", "the cat"] {
      expect draft(tutor, passage).body == `{"unknown":[],"ready":[]}`
    }

    expect draft(tutor, "a".repeat(100_001)).status() == 400
    expect draft(sign_up("ann"), "ducks").status() == 403
  })
}

test "a drafted word stays unknown until a tutor lists it" with scenarios {
  with_server(() => {
    tutor = log_in("head")
    add_sample_without_settings(tutor)
    ann = enroll_with(tutor, "ann", "first-sounds heart-words digraphs suffixes")

    passage = "The ducks shopped. Zed fished and rained on Ducks."
    before = check(ann, passage)
    expect before.json_at("share")
      == `{"words":9,"readable":3,"needs_teaching":0,"unknown":6,"percent":33}`

    add_sample_settings(tutor)
    drafted = draft(tutor, passage)
    expect unknown_in(drafted) == [
      "ducks 2 (D AH K S, duck, -s, null)",
      "shopped 1 (SH AA P T, shop, -ed, double_consonant)",
      "zed 1",
      "fished 1 (F IH SH T, fish, -ed, null)",
      "rained 1 (R EY N D, rain, -ed, null)",
    ]
    expect drafted.int_at("ready.size") == 4
    expect check(ann, passage).body == before.body

    expect tutor.post("/words", `{"words":` + drafted.json_at("ready") + "}").status() == 200
    after = check(ann, passage)
    expect after.json_at("share")
      == `{"words":9,"readable":6,"needs_teaching":2,"unknown":1,"percent":66}`
    expect after.text_at("next_lesson.id") == "doubling"
    expect draft(tutor, passage).body
      == `{"unknown":[{"spelling":"zed","count":1,"drafts":[]}],"ready":[]}`

    // This goes against "ducks", which is listed now.
    expect tutor.put("/suffix-sounds/-s", `{"after":{},"otherwise":"Z"}`).status() == 200
    expect check(ann, passage).body == after.body
  })
}

test "drafts follow the suffix rules, and a word with several isn't ready" with scenarios {
  with_server(() => {
    tutor = log_in("head")
    add_sample_course(tutor)
    expect unknown_in(draft(tutor, "hoped baking wetted be-\nds")) == [
      "hoped 1 (HH OW P T, hope, -ed, drop_e)",
      "baking 1 (B EY K IH NG, bake, -ing, drop_e)",
      "wetted 1 (W EH T IH D, wet, -ed, double_consonant)",
      "beds 1 (B EH D Z, bed, -s, null)",
    ]
    expect unknown_in(draft(tutor, "caned shiped boxed seed"))
      == ["caned 1", "shiped 1", "boxed 1 (B AA K S T, box, -ed, null)", "seed 1"]

    list_words(tutor, "singe=S.IH.N.JH")
    reply = draft(tutor, "reading singing")
    expect unknown_in(reply) == [
      "reading 1 (R EH D IH NG, read, -ing, null) (R IY D IH NG, read, -ing, null)",
      "singing 1 (S IH N JH IH NG, singe, -ing, drop_e) (S IH NG IH NG, sing, -ing, null)",
    ]
    expect reply.json_at("ready") == "[]"
  })
}

// Returns the letters of the pattern that each part of the word belongs to.
fn patterns_in(tutor: Member, word: Str) -> Text {
  shown = tutor.get("/words/{word}")
  List
    .filled_by(shown.int_at("splits.0.size"), i => shown.text_at("splits.0.{i}.pattern.letters"))
    .join(" ")
}

test "paper has er, and no silent e, though r can say ER" with scenarios {
  with_server(() => {
    tutor = log_in("head")
    add_sample_course(tutor)
    set_patterns(tutor, "er=ER r=R,ER")
    list_words(tutor, "paper=P.EY.P.ER tiger=T.AY.G.ER over=OW.V.ER fire=F.AY.ER")
    save_lesson(tutor, "r", "r=ER")
    save_lesson(tutor, "er", "er=ER a=EY i=AY o=OW")

    ann = enroll_with(tutor, "ann", "first-sounds silent-e r")
    expect marked(ann, "paper tiger over fire") == (25, "p[a]p[er] t[i]g[er] [o]v[er] fire")
    bob = enroll_with(tutor, "bob", "first-sounds er")
    expect marked(bob, "paper tiger over fire") == (75, "paper tiger over f[i][r][e]")

    set_patterns(tutor, "n=N,AH.N l=L,AH.L en=AH.N el=AH.L le=AH.L se=Z")
    list_words(tutor, """
      open=OW.P.AH.N label=L.EY.B.AH.L table=T.EY.B.AH.L taste=T.EY.S.T nose=N.OW.Z
      nosebleed=N.OW.Z.B.L.IY.D
      """)

    for (word, expected) in [
      ("open", "o p en"),
      ("label", "l a b el"),
      ("table", "t a b le"),
      ("fire", "f i_e r i_e"),
      ("taste", "t a_e s t a_e"),
      ("nose", "n o_e s o_e"),
      ("nosebleed", "n o_e s o_e b l ee d"),
    ] {
      expect patterns_in(tutor, word) == expected
    }
  })
}

test "teasing is built from tease, and never from teas" with scenarios {
  with_server(() => {
    tutor = log_in("head")
    add_sample_course(tutor)
    set_patterns(tutor, "se=Z")
    list_words(tutor, """
      tea=T.IY teas=T.IY.Z tease=T.IY.Z teasing=T.IY.Z.IH.NG
      plea=P.L.IY pleas=P.L.IY.Z please=P.L.IY.Z pleased=P.L.IY.Z.D
      paint=P.EY.N.T painting=P.EY.N.T.IH.NG paintings=P.EY.N.T.IH.NG.Z
      """)

    ann = enroll_with(tutor, "ann", "first-sounds suffixes vowel-teams")
    expect marked(ann, "tease teasing please pleased")
      == (0, "tea[se] tea[s][ing] plea[se] plea[s][ed]")
    expect marked(ann, "teas paintings") == (100, "teas paintings")
    expect patterns_in(tutor, "paintings") == "p ai n t -ing -s"

    _ = tutor.delete("/words/teasing")
    expect unknown_in(draft(tutor, "teasing")) == ["teasing 1 (T IY Z IH NG, tease, -ing, drop_e)"]
    _ = tutor.delete("/words/tease")
    expect unknown_in(draft(tutor, "teasing")) == ["teasing 1"]
    list_words(tutor, "teasing=T.IY.Z.IH.NG")
    expect patterns_in(tutor, "teasing") == "t ea s i ng"
  })
}
