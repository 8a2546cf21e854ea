import ./patterns { Pattern, SuffixRule }
import ./samples

// Reads parts as `samples.describe` writes them.
fn parts_of(written: Str) -> List<Part> {
  written.words().map(item => {
    fields = item.split('+').list()
    (own, credited) = fields[0].trim_suffix(")").cut('(')
    Pattern { letters, sounds } = samples.pattern(own)
    key = credited else letters
    usual = if key == "a_e" { "EY" } else { sounds }  // Its e is silent, but has the same pattern.
    Part {
      letters,
      sounds,
      pattern: Pattern { letters: key, sounds: usual },
      rules: fields[1..].map(name => SuffixRule.from_name(name) else panic("no such rule")),
    }
  })
}

// Checks the parts against the word that they spell.
fn passes_check(written: Str) -> Bool {
  parts = parts_of(written)
  said = parts.flat_map(part => sounds.symbols(part.sounds)).join(" ")
  is_faithful(parts, parts.map(part => part.letters).join(""), said)
}

test "the check refuses a split that loses or changes a letter or a sound" {
  parts = parts_of("h=HH o=AA p=P")
  expect is_faithful(parts, "hop", "HH AA P")
  expect not is_faithful(parts, "hip", "HH AA P") and not is_faithful(parts, "hop", "HH OW P")
  long_o = Part { ..parts[1], sounds: "OW" }
  expect not is_faithful([parts[0], long_o, parts[2]], "hop", "HH OW P")
}

test "the check refuses letters that are credited to another pattern" {
  expect passes_check("ph=F o=OW")
  expect not passes_check(each("ph=F(f) o=OW", "p=F(ph) o=OW", "ph=F(p) o=OW", "a=AE t=T(-ed)"))
}

test "the check lets letters change only by the rule that's named, before a suffix" {
  for good in [
    "u=AH pp=P(p)+double_consonant ed=T(-ed)",
    "r=R i=AY(y)+y_to_i ed=D(-ed)",
    "a=AE v=V(ve) ing=IH.NG(-ing)+drop_e",
  ] {
    expect passes_check(good)
  }

  for bad in [
    "u=AH pp=P(p) ed=T(-ed)",
    "u=AH pp=P(p)+y_to_i ed=T(-ed)",
    "u=AH pp=P(p) ed=T(-ed)+double_consonant",
    "u=AH pp=P(p)+double_consonant",
    "u=AH pp=P(p)+double_consonant er=ER",
    "u=AH pp=P(p)+double_consonant ed=T(-ed)+drop_e",
    "u=AH ph=P(p)+double_consonant ed=T(-ed)",
    "u=AH p=P+double_consonant ed=T(-ed)",
    "oo=AA(o)+double_consonant ed=D(-ed)",
    "r=R i=AY(y) ed=D(-ed)",
    "r=R i=AY(y)+y_to_i d=D",
    "r=R i=AY(igh)+y_to_i ed=D(-ed)",
    "a=AE v=V(ve) ing=IH.NG(-ing)",
    "a=AE v=V(ve) i=IH+drop_e",
    "a=AE v=V(vu) ing=IH.NG(-ing)+drop_e",
  ] {
    expect not passes_check(bad)
  }
}

test "the check wants both ends of a pattern like a_e, with consonants between them" {
  for good in ["a=EY(a_e) s=S t=T e=(a_e)", "o=OW(o_e) p=P ing=IH.NG(-ing)+drop_e"] {
    expect passes_check(good)
  }

  for bad in [
    "a=EY(a_e) t=T",
    "a=AE t=T e=(a_e)",
    "o=EY(a_e) t=T e=(a_e)",
    "a=EY(a_e) e=(a_e)",
    "a=EY(a_e) t=T e=",
    "a=EY(a_e) t=T e=(o_e)",
    "a=EY(a_e) t=T i=IH v=V e=(a_e)",
    "a=EY(a_e) t=T e=(a_e) t=T e=(a_e)",
    "o=OW(o_e) p=P ing=IH.NG(-ing)",
  ] {
    expect not passes_check(bad)
  }
}

test "the check wants suffixes at the end of a word" {
  expect passes_check("a=AE er=ER(-er) s=Z(-s)")
  expect not passes_check(each("ing=IH.NG(-ing)", "a=AE s=Z(-s) k=K"))
}
