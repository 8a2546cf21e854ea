import ./course { RuleUse, SuffixSetting }
import ./samples { add_words, course_with }

fn english() -> Course {
  var course = course_with("e=IY m=M -ed=D -ed=T -ed=IH.D -es=Z -ful=F.AH.L -ing=IH.NG -ly=IY -s=Z")
  add_words(edit course, """
    can=K.AE.N hop=HH.AA.P hope=HH.OW.P hopeful=HH.OW.P.F.AH.L cry=K.R.AY acme=AE.K.M.IY we=W.IY
    pi=P.AY pie=P.AY
    """)

  course.suffix_rules.put("double_consonant", RuleUse { suffixes: ["-ed", "-ing"] })
  course.suffix_rules.put("drop_e", RuleUse { suffixes: ["-ed", "-ing"] })
  course.suffix_rules.put("y_to_i", RuleUse { suffixes: ["-ed"] })
  course.suffix_sounds.put("-ed", SuffixSetting {
    after: Map.of_pairs([("P", "T")]),
    otherwise: "D",
  })

  course
}

fn drafts_in(course: Course, spelling: Str) -> Text {
  drafts_for(course, spelling)
    .map(draft => "{draft.sounds}, {draft.base}{draft.suffix}, {draft.rule?.name else "no rule"}")
    .join("; ")
}

fn draft_english(spelling: Str) -> Text { drafts_in(english(), spelling) }

test draft_english {
  "hopped"    => "HH AA P T, hop-ed, double_consonant"
  "hoping"    => "HH OW P IH NG, hope-ing, drop_e"
  "cried"     => "K R AY D, cry-ed, y_to_i"
  "cans"      => "K AE N Z, can-s, no rule"
  "hopefully" => "HH OW P F AH L IY, hopeful-ly, no rule"
  "pies"      => "P AY Z, pie-s, no rule"
  "caned"     => ""
  "cries"     => ""
  "acming"    => ""
  "weed"      => ""
  "hoppings"  => ""
  "ing"       => ""
}

test doubles_its_end {
  "up"    => true
  "strap" => true
  "yap"   => true
  "écran" => true
  "a"     => false
  "gym"   => false
  "rain"  => false
  "quit"  => false
  "jump"  => false
  "visit" => false
  "saw"   => false
  "box"   => false
  "day"   => false
  "a4"    => false
}

test "sounds that are left out for one base aren't drafted from another" {
  var course = english()
  add_words(edit course, "cane=K.AE.N cane=K.EY.N")
  expect drafts_in(course, "caned") == "K EY N D, cane-ed, drop_e"

  // With IH D this would be split as its second pronunciation and D, which the setting rules out.
  add_words(edit course, "end=EH.N.D end=EH.N.D.IH")
  course.suffix_sounds.put("-ed", SuffixSetting { after: Map(), otherwise: "IH D" })
  expect drafts_in(course, "ended") == "EH N D IH IH D, end-ed, no rule"
}

test "a word has the first eight of its drafts, in code point order" {
  var course = course_with("-s=b -s=𝑧 -s=ﬆ -s=Z -s=Z.Z")
  add_words(edit course, "a=ə a=AH")
  expect drafts_for(course, "as").map(draft => draft.sounds).join(",")
    == "AH Z,AH Z Z,AH b,AH ﬆ,AH 𝑧,ə Z,ə Z Z,ə b"
}

test "a draft has at most 48 letters and 48 sounds" {
  var course = english()
  (letters, said) = (each(47, 48), each(47, 48))
  base = "é".repeat(letters)
  add_words(edit course, "{base}=A{".A".repeat(said - 1)}")
  expect drafts_for(course, "{base}s").size == if letters == 47 and said == 47 { 1 } else { 0 }
}
