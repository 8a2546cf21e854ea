// How words are split, as a tutor and a student see it.
import server/scenarios
import /src/main { with_server }
import ./helpers {
  Member, add_sample_course, draft, enroll_with, list_words, log_in, marked, save_lesson,
  set_patterns, unknown_in,
}

with scenarios

test "a tutor sees how a word is split, and which pattern is missing" {
  with_server(() => {
    tutor = log_in("head")
    list_words(tutor, "Ship=SH.IH.P")
    set_patterns(tutor, "i=IH p=P")

    shown = tutor.get("/words/ship")
    expect shown.int_at("splits.0.size") == 3
    expect shown.json_at("splits.0.0.pattern") == `{"letters":"sh","sounds":"SH"}`
    expect shown.json_at("splits.0.0.is_in_course") == "false"
    expect shown.json_at("splits.0.1.is_in_course") == "true"
    expect tutor.get("/words/shop").status() == 404
  })
}

// Returns the letters of the pattern that each part of the word belongs to.
fn patterns_in(tutor: Member, word: Str) -> Text {
  shown = tutor.get("/words/{word}")
  List
    .filled_by(shown.int_at("splits.0.size"), i => shown.text_at("splits.0.{i}.pattern.letters"))
    .join(" ")
}

test "paper has er, and no silent e, though r can say ER" {
  with_server(() => {
    tutor = log_in("head")
    add_sample_course(tutor)
    set_patterns(tutor, "er=ER r=R,ER")
    list_words(tutor, "paper=P.EY.P.ER tiger=T.AY.G.ER over=OW.V.ER fire=F.AY.ER")
    save_lesson(tutor, "r", "r=ER")
    save_lesson(tutor, "er", "er=ER a=EY i=AY o=OW")

    ann = enroll_with(tutor, "ann", "first-sounds silent-e r")
    expect marked(ann, "paper tiger over fire") == (25, "p[a]p[er] t[i]g[er] [o]v[er] fire")
    bob = enroll_with(tutor, "bob", "first-sounds er")
    expect marked(bob, "paper tiger over fire") == (75, "paper tiger over f[i][r][e]")

    set_patterns(tutor, "n=N,AH.N l=L,AH.L en=AH.N el=AH.L le=AH.L se=Z")
    list_words(tutor, """
      open=OW.P.AH.N label=L.EY.B.AH.L table=T.EY.B.AH.L taste=T.EY.S.T nose=N.OW.Z
      nosebleed=N.OW.Z.B.L.IY.D
      """)

    for (word, expected) in [
      ("open", "o p en"),
      ("label", "l a b el"),
      ("table", "t a b le"),
      ("fire", "f i_e r i_e"),
      ("taste", "t a_e s t a_e"),
      ("nose", "n o_e s o_e"),
      ("nosebleed", "n o_e s o_e b l ee d"),
    ] {
      expect patterns_in(tutor, word) == expected
    }
  })
}

test "teasing is built from tease, and never from teas" {
  with_server(() => {
    tutor = log_in("head")
    add_sample_course(tutor)
    set_patterns(tutor, "se=Z")
    list_words(tutor, """
      tea=T.IY teas=T.IY.Z tease=T.IY.Z teasing=T.IY.Z.IH.NG
      plea=P.L.IY pleas=P.L.IY.Z please=P.L.IY.Z pleased=P.L.IY.Z.D
      paint=P.EY.N.T painting=P.EY.N.T.IH.NG paintings=P.EY.N.T.IH.NG.Z
      """)

    ann = enroll_with(tutor, "ann", "first-sounds suffixes vowel-teams")
    expect marked(ann, "tease teasing please pleased")
      == (0, "tea[se] tea[s][ing] plea[se] plea[s][ed]")
    expect marked(ann, "teas paintings") == (100, "teas paintings")
    expect patterns_in(tutor, "paintings") == "p ai n t -ing -s"

    _ = tutor.delete("/words/teasing")
    expect unknown_in(draft(tutor, "teasing")) == ["teasing 1 (T IY Z IH NG, tease, -ing, drop_e)"]
    _ = tutor.delete("/words/tease")
    expect unknown_in(draft(tutor, "teasing")) == ["teasing 1"]
    list_words(tutor, "teasing=T.IY.Z.IH.NG")
    expect patterns_in(tutor, "teasing") == "t ea s i ng"
  })
}
