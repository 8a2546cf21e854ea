// How tutors keep the word list, the patterns, the suffix rules and the lessons.
import tasks
import server/scenarios { kill, start }
import /src/main { with_server }
import /src/samples { skills }
import ./helpers {
  add_sample_course, enroll_with, ids_in, list_words, log_in, marked, post_patterns, post_words,
  put_lesson, save_lesson, set_patterns, sign_up,
}

with scenarios

test "a tutor's words survive a crash, and a student can't add any" {
  with_server(() => {
    tutor = log_in("head")
    expect post_words(sign_up("ann"), "Ship=SH.IH.P").status() == 403
    expect post_words(tutor, "Ship=SH.IH.P").int_at("words_on_list") == 1

    kill()
    start([])
    expect post_words(tutor, "").int_at("words_on_list") == 1
  })
}

test "a batch with one bad word saves nothing" {
  with_server(() => {
    tutor = log_in("head")
    for (bad, field) in [
      (`{"spelling":"ice cream","sounds":["AY S"]}`, "words[1].spelling"),
      (`{"spelling":"a\u3164\u0301","sounds":["AH"]}`, "words[1].spelling"),
      (`{"spelling":"AT","sounds":["AE T"]}`, "words[1].spelling"),
      (`{"spelling":"it","sounds":[]}`, "words[1].sounds"),
      (`{"spelling":"it","sounds":[""]}`, "words[1].sounds[0]"),
      (`{"spelling":"it","sounds":["IH  T"]}`, "words[1].sounds[0]"),
    ] {
      reply = tutor.post("/words", `{"words":[{"spelling":"at","sounds":["AE T"]},` + bad + "]}")
      expect reply.status() == 400 and reply.text_at("field") == field
    }

    expect post_words(tutor, "").int_at("words_on_list") == 0
  })
}

test "words are listed in pages, replaced and deleted" {
  with_server(() => {
    tutor = log_in("head")
    list_words(tutor, "Ship=SH.IH.P")
    list_words(tutor, "read=R.IY.D")
    list_words(tutor, "read=R.IY.D,R.EH.D")

    first = tutor.get("/words?limit=1")
    expect first.json_at("items.0.sounds") == `["R IY D","R EH D"]`
    second = tutor.get("/words?limit=1&from={first.text_at("next")}")
    expect second.text_at("items.0.spelling") == "ship" and second.json_at("next") == "null"

    expect tutor.delete("/words/SHIP").status() == 204
    expect tutor.delete("/words/ship").status() == 404
    expect tutor.get("/words").int_at("items.size") == 1
  })
}

test "patterns are saved, listed and deleted" {
  with_server(() => {
    tutor = log_in("head")
    expect post_patterns(tutor, "C=K,S -ed=T").int_at("saved") == 2
    for bad in ["a_o=EY", "-e="] { expect post_patterns(tutor, bad).status() == 400 }

    expect tutor.delete("/patterns/-ed").status() == 204
    expect tutor.delete("/patterns/-ed").status() == 404
    expect tutor.get("/patterns").json_at("items") == `[{"letters":"c","sounds":["K","S"]}]`
  })
}

test "a batch that names the same letters twice saves nothing" {
  with_server(() => {
    tutor = log_in("head")
    add_sample_course(tutor)
    before = tutor.get("/patterns").body
    reply = post_patterns(tutor, "WH=W wh=HH")
    expect reply.status() == 400 and reply.text_at("field") == "patterns[1].letters"
    expect tutor.get("/patterns").body == before
  })
}

test "the pages of patterns join into the whole list" {
  with_server(() => {
    tutor = log_in("head")
    add_sample_course(tutor)
    first = tutor.get("/patterns?limit=20")
    second = tutor.get("/patterns?limit=20&from={first.text_at("next")}")
    third = tutor.get("/patterns?limit=20&from={second.text_at("next")}")
    expect third.json_at("next") == "null"

    pages = [first, second, third]
    expect pages.map(page => page.int_at("items.size")) == [20, 20, 4]
    items = pages.map(page => copy page.json_at("items").trim_prefix("[").trim_suffix("]"))
    expect "[{items.join(",")}]" == tutor.get("/patterns").json_at("items")
    for limit in [0, 501] { expect tutor.get("/patterns?limit={limit}").status() == 400 }
  })
}

test "a suffix rule is used for the suffixes that a tutor gives it" {
  with_server(() => {
    tutor = log_in("head")
    list_words(tutor, "up=AH.P upped=AH.P.T")
    set_patterns(tutor, "u=AH -ed=T")
    expect not tutor.get("/words/upped").contains("double_consonant")

    expect tutor.put("/suffix-rules/triple", `{"suffixes":["-ed"]}`).status() == 404
    expect tutor.put("/suffix-rules/double_consonant", `{"suffixes":["ed"]}`).status() == 400
    expect tutor.put("/suffix-rules/double_consonant", `{"suffixes":["-ed"]}`).status() == 200
    expect tutor.get("/suffix-rules").json_at("items.0")
      == `{"rule":"double_consonant","suffixes":["-ed"]}`
    expect tutor.get("/words/upped").json_at("splits.0.1.suffix_rules") == `["double_consonant"]`

    unbuilt = `{"spelling":"upped","sounds":["AH P T"],"may_have_suffix":false}`
    _ = tutor.post("/words", `{"words":[` + unbuilt + "]}")
    expect tutor.get("/words").json_at("items.1") == unbuilt
    expect tutor.get("/words/upped").text_at("splits.0.1.letters") == "pped"
  })
}

test "lessons are listed in order, and can be moved and deleted" {
  with_server(() => {
    tutor = log_in("head")
    for (id, position) in [("c", 10), ("b", 20), ("a", 20), ("c", 30), ("d", 5)] {
      save_lesson(tutor, id, "+drop_e", position)
    }

    expect tutor.delete("/lessons/d").status() == 204
    expect tutor.delete("/lessons/d").status() == 404
    expect ids_in(tutor.get("/lessons")) == ["a", "b", "c"]
  })
}

test "a lesson's skills and a rule's suffixes are each kept once, whatever their case" {
  with_server(() => {
    tutor = log_in("head")
    add_sample_course(tutor)
    expect put_lesson(tutor, "review", skills("SH=SH The sh=SH the")).json_at("teaches")
      == `[{"pattern":{"letters":"sh","sounds":"SH"}},{"whole_word":"the"}]`
    doubling = tutor.put("/suffix-rules/double_consonant", `{"suffixes":["-ED","-ed"]}`)
    expect doubling.json_at("suffixes") == `["-ed"]`

    ann = enroll_with(tutor, "ann", ids_in(tutor.get("/lessons")).join(" "))
    expect marked(ann, "hopped hopping") == (50, "hopped hop[p]ing")
  })
}

test "what a lesson teaches has to be in the course, and stays there" {
  with_server(() => {
    tutor = log_in("head")
    teaches = skills("SHIP sh=SH")
    list_words(tutor, "Ship=SH.IH.P")
    expect put_lesson(tutor, "sh", teaches).text_at("field") == "teaches[1]"
    set_patterns(tutor, "sh=SH")
    expect put_lesson(tutor, "sh", teaches).text_at("teaches.0.whole_word") == "ship"

    expect tutor.delete("/words/ship").status() == 409
    expect tutor.delete("/patterns/sh").status() == 409
    expect post_patterns(tutor, "sh=CH").status() == 409
    expect post_patterns(tutor, "sh=SH,CH").status() == 200
  })
}

test "when one tutor deletes a word as another puts it in a lesson, only one succeeds" {
  with_server(() => {
    tutor = log_in("head")
    list_words(tutor, "Ship=SH.IH.P")
    statuses = simulate(only: [], () => tasks.map_index(2, i => {
      if i == 0 {
        tutor.delete("/words/ship").status()
      } else {
        put_lesson(tutor, "a", skills("ship")).status()
      }
    }))

    expect statuses == [204, 400] or statuses == [409, 200]
  })
}
