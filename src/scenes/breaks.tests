// Words that are hyphenated at the end of a line.
import server/scenarios
import /src/lessons { Skill }
import /src/main { with_server }
import /src/patterns { Pattern }
import ./helpers {
  Member, add_sample_course, check, enroll_with, list_words, log_in, pieces_in, put_lesson,
  set_patterns, words_and_percent,
}

with scenarios

// Returns a student of the sample course who can read "leg" and "end", but not "legend".
fn set_up_legend() -> Member {
  tutor = log_in("head")
  add_sample_course(tutor)
  set_patterns(tutor, "g=G,JH e=EH,IY,AH")
  list_words(tutor, "leg=L.EH.G end=EH.N.D legend=L.EH.JH.AH.N.D")
  enroll_with(tutor, "ann", "first-sounds heart-words suffixes")
}

test "a word that's broken across two lines is still one word" {
  with_server(() => {
    ann = set_up_legend()

    legend = check(ann, "leg-\nend")
    expect words_and_percent(legend) == (1, 0)
    expect legend.text_at("words.0.spelling") == "legend"
    expect legend.text_at("words.0.verdict") == "needs_teaching"
    expect pieces_in(legend) == "l|e|[g-\n]|[e]|n|d"

    twice = check(ann, "leg\u{AD}\nend legend")
    expect words_and_percent(twice) == (2, 0) and twice.int_at("words.size") == 1
    expect twice.text_at("words.0.spelling") == "legend" and twice.int_at("words.0.count") == 2

    hopping = check(ann, "The dog was hop- \r\n  ping.")
    expect words_and_percent(hopping) == (4, 75)
    expect hopping.text_at("next_lesson.id") == "doubling"
    expect hopping.json_at("next_lesson.words") == `["hopping"]`

    jumped = check(ann, "jump\u{2010}\red")
    expect words_and_percent(jumped) == (1, 100) and jumped.text_at("words.0.spelling") == "jumped"

    in_three = check(ann, "s-\nhi-\np")
    expect in_three.text_at("words.0.spelling") == "ship"
    expect pieces_in(in_three) == "[s-\nh]|i-\n|p"
    expect in_three.text_at("next_lesson.id") == "digraphs"

    sunbed = check(ann, "a sun-\nbed")
    expect words_and_percent(sunbed) == (2, 50) and sunbed.text_at("words.1.spelling") == "sunbed"
    expect sunbed.json_at("pieces.2") == `{"text":"sun-\nbed","mark":"unknown","word":1}`
  })
}

test "what's nearly a break still parts two words" {
  with_server(() => {
    ann = set_up_legend()
    for passage in [
      "leg-end",
      "leg- end",
      "leg\nend",
      "leg -\nend",
      "leg--\nend",
      "leg\u{2014}\nend",
      "leg-\n\nend",
      "leg-\n(end)",
      "leg end-\n",
    ] {
      reply = check(ann, passage)
      expect words_and_percent(reply) == (2, 100)
      expect List.filled_by(2, i => reply.text_at("words.{i}.spelling")) == ["leg", "end"]
    }
  })
}

test "the course's routes refuse a spelling that has a break" {
  with_server(() => {
    _ = set_up_legend()
    tutor = log_in("head")
    word = `{"words":[{"spelling":"leg-\nend","sounds":["L EH JH AH N D"]}]}`
    expect tutor.post("/words", word).status() == 400
    expect tutor.get("/words/leg-%0Aend").status() == 400
    expect tutor.delete("/words/leg-%0Aend").status() == 400

    pattern = `{"patterns":[{"letters":"s-\nh","sounds":["SH"]}]}`
    expect tutor.post("/patterns", pattern).status() == 400
    broken_sh = Pattern { letters: "s-\nh", sounds: "SH" }
    for skill in [Skill.whole_word("leg-\nend"), :pattern(broken_sh)] {
      expect put_lesson(tutor, "broken", Set.of([skill])).status() == 400
    }
  })
}
