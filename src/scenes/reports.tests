// What a check reports: its share, its pieces and its advice.
import json
import random
import server/scenarios
import /src/lessons { Skill }
import /src/main { with_server }
import /src/samples
import ./helpers {
  add_sample_course, add_ship_course, check, enroll_with, ids_in, list_words, log_in, marked,
  put_lesson, save_lesson, set_patterns, sign_up, teach, words_and_percent,
}

with scenarios

test "a word becomes readable when its last pattern is taught, and only for that student" {
  with_server(() => {
    (tutor, ann, bo) = (log_in("head"), sign_up("ann"), sign_up("bo"))
    add_ship_course(tutor)
    teach(tutor, ann, "ip")

    sh = `{"pattern":{"letters":"sh","sounds":"SH"}}`
    first = check(ann, "Ship ahoy!")
    expect first.json_at("share")
      == `{"words":2,"readable":0,"needs_teaching":1,"unknown":1,"percent":0}`
    expect first.json_at("pieces.0")
      == `{"text":"Sh","mark":"needs_teaching","word":0,"sounds":"SH","needs":[` + sh + "]}"
    expect first.json_at("pieces.3") == `{"text":" ","mark":"between_words"}`
    expect first.json_at("pieces.4") == `{"text":"ahoy","mark":"unknown","word":1}`

    expect first.json_at("next_lesson")
      == `{"id":"sh","title":"On sh","unlocks":1,"words":["ship"]}`
    expect first.json_at("to_teach")
      == `[{"skill":` + sh + `,"words":1,"lesson":"sh","in_course":true}]`

    // Adding sh to a lesson that Ann has had doesn't teach it to her.
    save_lesson(tutor, "ip", "i=IH p=P sh=SH", position: 1)
    expect check(ann, "Ship ahoy!").int_at("share.percent") == 0

    teach(tutor, ann, "sh")
    expect check(ann, "Ship ahoy!").json_at("next_lesson") == "null"
    expect check(ann, "Ship ahoy!").int_at("share.percent") == 50
    expect check(tutor, "Ship ahoy!", ann.id).int_at("share.percent") == 50
    expect check(bo, "Ship ahoy!").int_at("share.percent") == 0
    expect check(bo, "Ship ahoy!", ann.id).status() == 404
    expect check(tutor, "Ship ahoy!", "nobody").status() == 404
  })
}

test "the pieces that are sent join back into the passage" {
  with_server(() => {
    add_ship_course(log_in("head"))
    ann = sign_up("ann")
    passage = "\u{FEFF}“S\u{AD}HIP’s\tship”\r\n\u{0}\\ \"e\u{301}\" 👩‍👧 ship "
    reply = check(ann, passage)
    expect List
        .filled_by(reply.int_at("pieces.size"), i => reply.text_at("pieces.{i}.text"))
        .join("")
      == passage
    expect check(ann, "a".repeat(100_001)).status() == 400
  })
}

test "a symbol isn't a word" {
  with_server(() => {
    tutor = log_in("head")
    add_sample_course(tutor)
    ann = enroll_with(tutor, "ann", "first-sounds heart-words")
    expect words_and_percent(check(ann, "a cat & a dog")) == (4, 100)
  })
}

test "sounds are compared exactly, so AH0 isn't AH" {
  with_server(() => {
    tutor = log_in("head")
    add_sample_course(tutor)
    ann = enroll_with(tutor, "ann", "first-sounds heart-words")
    list_words(tutor, "cup=K.AH0.P")
    expect marked(ann, "cup") == (0, "c[u]p")
    expect check(ann, "cup").json_at("to_teach")
      == `[{"skill":{"pattern":{"letters":"u","sounds":"AH0"}},"words":1,"lesson":null,"in_course":false}]`
  })
}

test "following the advice through the sample course makes a passage readable" {
  with_server(() => {
    (tutor, ann) = (log_in("head"), sign_up("ann"))
    add_sample_course(tutor)

    passage =
      "The cats sat on a wet ship. I said my duck was hopping, and cried, “Read, and bake a cake!”"
    var taken = List<Text>(), reply = check(ann, passage)
    while reply.json_at("next_lesson") != "null" {
      promised = reply.int_at("share.readable") + reply.int_at("next_lesson.unlocks")
      taken.push(reply.text_at("next_lesson.id"))
      teach(tutor, ann, reply.text_at("next_lesson.id"))
      reply = check(ann, passage)
      expect reply.int_at("share.readable") == promised
    }

    expect reply.int_at("share.percent") == 100
    expect taken.join(" ")
      == "heart-words first-sounds digraphs silent-e suffixes vowel-y doubling vowel-teams"
  })
}

test "a pattern that the course lacks is marked as a guess" {
  with_server(() => {
    tutor = log_in("head")
    add_sample_course(tutor)
    list_words(tutor, "apple=AE.P.AH.L school=S.K.UW.L ice=AY.S")
    ann = enroll_with(tutor, "ann", ids_in(tutor.get("/lessons")).join(" "))
    expect marked(ann, "apple school ice") == (0, "ap[p]l[e] sc[hoo]l i[c]e")

    entries = [("p=AH", false), ("e=", false), ("hoo=UW", false), ("c=S", true)].map(
      ((written, in_course)) => {
        skill = json.encode(samples.skills(written).keys()[0])
        "\{\"skill\":{skill},\"words\":1,\"lesson\":null,\"in_course\":{in_course}}"
      }
    )

    expect check(ann, "apple school ice").json_at("to_teach") == "[{entries.join(",")}]"
  })
}

// The harm: a student takes a guess for a real pattern, or a tutor is sent to add one that's there.
test "an entry of to_teach is in the course just if a lesson could teach it" (seed: u64) {
  with_server(() => {
    var rng = random.new(seed)
    (tutor, ann) = (log_in("head"), sign_up("ann"))
    _ = tutor.put("/suffix-rules/drop_e", `{"suffixes":["-ing"]}`)
    list_words(tutor, "shape=SH.EY.P shaping=SH.EY.P.IH.NG apple=AE.P.AH.L")
    some_patterns = "a=AE,EY a_e=EY e=,IY l=L le=AH.L p=P s=S sh=SH -ing=IH.NG".words()
      .filter(_ => rng.below(4) > 0)
    set_patterns(tutor, some_patterns.join(" "))

    reply = check(ann, "shape shaping apple")
    for at in 0..reply.int_at("to_teach.size") {
      skill = json.decode_strict<Skill>(reply.json_at("to_teach.{at}.skill"))
      expect put_lesson(tutor, "new", Set.of([skill])).status()
        == if reply.json_at("to_teach.{at}.in_course") == "true" { 200 } else { 400 }
    }
  })
}
