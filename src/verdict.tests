import ./course { RuleUse }
import ./samples { add_words, course_with, skills }

fn verdict_for(spelling: Str, taught: Str) -> Verdict {
  var course = course_with(
    "c=K c=S e=EH ea=IY ea=EH d=D h=HH i=IH n=N o=AA o=AH p=P r=R s=S sh=SH t=T -ing=IH.NG"
  )
  add_words(edit course, """
    cent=S.EH.N.T ship=SH.IH.P said=S.EH.D read=R.IY.D read=R.EH.D hop=HH.AA.P
    hopping=HH.AA.P.IH.NG
    """)

  course.suffix_rules.put("double_consonant", RuleUse { suffixes: ["-ing"] })
  look_up(course, spelling).verdict(skills(taught))
}

test verdict_for {
  "cent", "c=S e=EH n=N t=T"                    => :readable
  "cent", "c=K s=S e=EH n=N t=T"                => :needs_teaching
  "ship", "s=S h=HH i=IH p=P"                   => :needs_teaching
  "said", "s=S e=EH d=D"                        => :needs_teaching
  "said", "said"                                => :readable
  "read", "r=R ea=IY d=D"                       => :needs_teaching
  "read", "r=R ea=IY ea=EH d=D"                 => :readable
  "hopping", "h=HH o=AA p=P -ing=IH.NG"         => :needs_teaching
  "hopping", "h=HH o=AA p=P +double_consonant"  => :needs_teaching
  "hopping", "hop -ing=IH.NG +double_consonant" => :needs_teaching
  "hopping", "h=HH o=AA p=P -ing=IH.NG +double_consonant" => :readable
  "hip", "h=HH i=IH p=P hip"                    => :unknown
  "shipping", "sh=SH i=IH p=P -ing=IH.NG +double_consonant" => :unknown
}

// Returns what a student needs for this word, if they know single letters and suffixes but no vowel
// team.
fn needs_without_teams(spelling: Str, words: Str) -> List<Skill> {
  taught = "a=EY e=IY i=AY o=OW u=UW y=AY b=B d=D p=P r=R s=Z w=W -ed=D -er=R -es=Z -s=Z"
  var course = course_with("{taught} ae=EY ee=IY ie=AY oe=OW ue=UW ye=AY")
  add_words(edit course, words)
  look_up(course, spelling).needs(skills(taught))
}

test "weed isn't built from we, bees from be, or pies from pi" {
  words = "we=W.IY weed=W.IY.D be=B.IY bee=B.IY bees=B.IY.Z pi=P.AY pie=P.AY pies=P.AY.Z"
  expect needs_without_teams(each("weed", "bees"), words) == skills("ee=IY").keys()
  expect needs_without_teams("pies", words) == skills("ie=AY").keys()
}

test "listing a shorter word that sounds the same never hides a vowel team" {
  (vowel, sound) =
    each([("a", "EY"), ("e", "IY"), ("i", "AY"), ("o", "OW"), ("u", "UW"), ("y", "AY")])
  (start, start_sounds) = each([("", ""), ("b", "B."), ("pr", "P.R.")])
  (end, end_sound) = each([("d", "D"), ("r", "R"), ("s", "Z")])
  (short, said) = ("{start}{vowel}", "{start_sounds}{sound}")
  word = "{short}e{end}"
  listed = "{short}={said} {word}={said}.{end_sound}"
  team = skills("{vowel}e={sound}").keys()
  expect needs_without_teams(word, "{listed} {short}e={said}") == team

  // With no such word as "pie", it's built as "goes" is. But no word is built to make an ee.
  unrelated = each("", "{short}e={said}.IY")
  expect needs_without_teams(word, "{listed} {unrelated}") == if vowel == "e" { team } else { [] }
}
