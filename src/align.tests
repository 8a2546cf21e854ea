import ./samples { course_with, describe }

const english = """
  a=AE a=EY a_e=EY b=B c=K c=S ce=S ck=K d=D e=EH e= f=F h=HH i=IH k=K k= m=M n=N o=AA p=P s=S
  sh=SH t=T th=DH x=K.S
  """

fn split(spelling: Str, pronunciation: Str) -> Text {
  course = course_with(english)
  describe(course, align(course, spelling, pronunciation))
}

test split {
  "ship", "SH IH P"          => "sh=SH i=IH p=P"
  "mishap", "M IH S HH AE P" => "m=M i=IH s=S h=HH a=AE p=P"
  "box", "B AA K S"          => "b=B o=AA x=K.S"
  "back", "B AE K"           => "b=B a=AE ck=K"
  "cake", "K EY K"           => "c=K a=EY(a_e) k=K e=(a_e)"
  "face", "F EY S"           => "f=F a=EY(a_e) c=S e=(a_e)"
  "bathe", "B EY DH"         => "b=B a=EY(a_e) th=DH e=(a_e)"
  "paste", "P EY S T"        => "p=P a=EY(a_e) s=S t=T e=(a_e)"
  "maze", "M EY Z"           => "m=M a=EY(a_e) z=Z? e=(a_e)"
  "said", "S EH D"           => "s=S ai=EH? d=D"
  "thin", "TH IH N"          => "th=TH? i=IH n=N"
  "comb", "K OW M"           => "c=K o=OW? m=M b=?"
  "x", "EH K S"              => "x=EH.K.S?"
}

// With so few letters and sounds, generated patterns often fit and compete.
type Letter = a | b | e
type Sound = p | q
type FewLetters = List<Letter> where 1 <= it.size <= 2
type FewSounds = List<Sound> where it.size <= 2
data Chunk { letters: FewLetters, sounds: FewSounds, has_silent_e: Bool }
type Chunks = List<Chunk> where 1 <= it.size <= 5

fn Chunk.pattern(self) -> Pattern {
  letters = @letters.map(it => it.name).join("") + if @has_silent_e { "_e" } else { "" }
  Pattern { letters, sounds: @sounds.map(it => it.name).join(" ") }
}

// Tries every way to spell the word wholly from the patterns, and returns the fewest that one uses.
// Each sound is one character here, and a pattern like a_e can only have b's before its e.
fn fewest_patterns(all: [Pattern], letters: Str, said: Str) -> Int? {
  if letters.is_empty() {
    return if said.is_empty() { 0 } else { none }
  }

  var counts = List<Int>()
  for pattern in all {
    rest = letters.strip_prefix(pattern.letters.trim_suffix("_e")) else continue
    unsaid = said.strip_prefix(pattern.sounds.replace(" ", "")) else continue
    if not pattern.letters.ends_with("_e") {
      counts.push(1 + (fewest_patterns(all, rest, unsaid) else continue))
    } else if rest.cut('e') is (middle, some(after))
        and middle.size > 0
        and not middle.contains("a") {
      for cut in 0..=unsaid.size {
        inside = fewest_patterns(all, middle, unsaid[..cut]) else continue
        counts.push(1 + inside + (fewest_patterns(all, after, unsaid[cut..]) else continue))
      }
    }
  }

  counts.min()
}

test "a split agrees with trying every way" (word: Chunks, others: Chunks, left_out: Bool) {
  // The word is made from its chunks, so it can often be split, though not always as it was made.
  spelling = word.map(chunk => chunk.pattern().letters.replace("_", "b")).join("")
  pronunciation = word.flat_map(chunk => chunk.sounds).map(it => it.name).join(" ")
  all = (word[if left_out { 1 } else { 0 }..] + others).map(chunk => chunk.pattern())
  course =
    course_with("b= " + all.map(it => "{it.letters}={it.sounds.replace(" ", ".")}").join(" "))

  parts = align(course, spelling, pronunciation)
  expect parts.map(part => part.letters).join("") == spelling
  expect parts.flat_map(part => sounds.symbols(part.sounds)).join(" ") == pronunciation

  known = all + [Pattern { letters: "b", sounds: "" }]
  fewest = fewest_patterns(known, spelling, pronunciation.replace(" ", ""))
  expect parts.all(part => known.has(part.pattern)) == (fewest is not none)
  if fewest is some(count) {
    expect parts.size - parts.count(part => part.pattern.letters.ends_with("_e")) / 2 == count
  }
}
