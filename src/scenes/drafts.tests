// Drafting a passage's unknown words, and listing them.
import server/scenarios
import /src/main { with_server }
import ./helpers {
  add_sample_course, add_sample_settings, add_sample_without_settings, check, draft, enroll_with,
  list_words, log_in, sign_up, unknown_in,
}

with scenarios

test "only a tutor drafts, and with a check's limits" {
  with_server(() => {
    tutor = log_in("head")
    add_sample_course(tutor)
    for passage in ["", "the cat"] {
      expect draft(tutor, passage).body == `{"unknown":[],"ready":[]}`
    }

    expect draft(tutor, "a".repeat(100_001)).status() == 400
    expect draft(sign_up("ann"), "ducks").status() == 403
  })
}

test "a suffix with no setting is drafted with each of its sounds" {
  with_server(() => {
    tutor = log_in("head")
    add_sample_without_settings(tutor)
    reply = draft(tutor, "ducks fishing")
    expect unknown_in(reply) == [
      "ducks 1 (D AH K S, duck, -s, null) (D AH K Z, duck, -s, null)",
      "fishing 1 (F IH SH IH NG, fish, -ing, null)",
    ]
    expect reply.json_at("ready") == `[{"spelling":"fishing","sounds":["F IH SH IH NG"]}]`

    add_sample_settings(tutor)
    expect unknown_in(draft(tutor, "Beds")) == ["beds 1 (B EH D Z, bed, -s, null)"]
    _ = tutor.delete("/suffix-sounds/-s")
    expect unknown_in(draft(tutor, "Beds"))
      == ["beds 1 (B EH D S, bed, -s, null) (B EH D Z, bed, -s, null)"]
  })
}

test "drafts follow the suffix rules, and a word with several isn't ready" {
  with_server(() => {
    tutor = log_in("head")
    add_sample_course(tutor)
    expect unknown_in(draft(tutor, "hoped baking wetted be-\nds")) == [
      "hoped 1 (HH OW P T, hope, -ed, drop_e)",
      "baking 1 (B EY K IH NG, bake, -ing, drop_e)",
      "wetted 1 (W EH T IH D, wet, -ed, double_consonant)",
      "beds 1 (B EH D Z, bed, -s, null)",
    ]
    expect unknown_in(draft(tutor, "caned shiped boxed seed"))
      == ["caned 1", "shiped 1", "boxed 1 (B AA K S T, box, -ed, null)", "seed 1"]

    list_words(tutor, "singe=S.IH.N.JH")
    reply = draft(tutor, "reading singing")
    expect unknown_in(reply) == [
      "reading 1 (R EH D IH NG, read, -ing, null) (R IY D IH NG, read, -ing, null)",
      "singing 1 (S IH N JH IH NG, singe, -ing, drop_e) (S IH NG IH NG, sing, -ing, null)",
    ]
    expect reply.json_at("ready") == "[]"
  })
}

test "a drafted word stays unknown until a tutor lists it" {
  with_server(() => {
    tutor = log_in("head")
    add_sample_without_settings(tutor)
    ann = enroll_with(tutor, "ann", "first-sounds heart-words digraphs suffixes")

    passage = "The ducks shopped. Zed fished and rained on Ducks."
    before = check(ann, passage)
    expect before.json_at("share")
      == `{"words":9,"readable":3,"needs_teaching":0,"unknown":6,"percent":33}`

    add_sample_settings(tutor)
    drafted = draft(tutor, passage)
    expect unknown_in(drafted) == [
      "ducks 2 (D AH K S, duck, -s, null)",
      "shopped 1 (SH AA P T, shop, -ed, double_consonant)",
      "zed 1",
      "fished 1 (F IH SH T, fish, -ed, null)",
      "rained 1 (R EY N D, rain, -ed, null)",
    ]
    expect drafted.int_at("ready.size") == 4
    expect check(ann, passage).body == before.body

    expect tutor.post("/words", `{"words":` + drafted.json_at("ready") + "}").status() == 200
    after = check(ann, passage)
    expect after.json_at("share")
      == `{"words":9,"readable":6,"needs_teaching":2,"unknown":1,"percent":66}`
    expect after.text_at("next_lesson.id") == "doubling"
    expect draft(tutor, passage).body
      == `{"unknown":[{"spelling":"zed","count":1,"drafts":[]}],"ready":[]}`

    // This goes against "ducks", which is listed now.
    expect tutor.put("/suffix-sounds/-s", `{"after":{},"otherwise":"Z"}`).status() == 200
    expect check(ann, passage).body == after.body
  })
}
