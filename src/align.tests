import random
import ./samples { course_with, describe }

const english = """
  a=AE a=EY a_e=EY b=B c=K c=S ce=S ck=K d=D e=EH e= f=F h=HH i=IH k=K k= m=M n=N o=AA p=P s=S
  sh=SH t=T th=DH x=K.S
  """

fn split_with(patterns: Str, spelling: Str, pronunciation: Str) -> Text {
  course = course_with(patterns)
  describe(course, align(course, spelling, pronunciation))
}

fn split_english(spelling: Str, pronunciation: Str) -> Text {
  split_with(english, spelling, pronunciation)
}

test split_english {
  "ship", "SH IH P"          => "sh=SH i=IH p=P"
  "mishap", "M IH S HH AE P" => "m=M i=IH s=S h=HH a=AE p=P"
  "box", "B AA K S"          => "b=B o=AA x=K.S"
  "back", "B AE K"           => "b=B a=AE ck=K"
  "cake", "K EY K"           => "c=K a=EY(a_e) k=K e=(a_e)"
  "face", "F EY S"           => "f=F a=EY(a_e) c=S e=(a_e)"
  "bathe", "B EY DH"         => "b=B a=EY(a_e) th=DH e=(a_e)"
  "paste", "P EY S T"        => "p=P a=EY(a_e) s=S t=T e=(a_e)"
  "maze", "M EY Z"           => "m=M a=EY(a_e) z=Z? e=(a_e)"
  "said", "S EH D"           => "s=S ai=EH? d=D"
  "thin", "TH IH N"          => "th=TH? i=IH n=N"
  "comb", "K OW M"           => "c=K o=OW? m=M b=?"
  "x", "EH K S"              => "x=EH.K.S?"
}

// The rows are settled by README.md's preferences, in their order, and then by NOTES.md's for ties.
test split_with {
  "x=K x=K.S", "ax", "AE K S"                   => "a=AE? x=K.S"
  "s=S t=T r=R st=S.T", "str", "S T R"          => "st=S.T r=R"
  "i=IH v=V ve=V er=ER r=ER", "iver", "IH V ER" => "i=IH v=V er=ER"
  "a=EY a_e=EY s=S t=T te=T", "aste", "EY S T"  => "a=EY s=S te=T"
  "s=S tr=T.R st=S.T r=R", "str", "S T R"       => "st=S.T r=R"
  "a=EY te=T a_e=EY t=T", "ate", "EY T"         => "a=EY(a_e) t=T e=(a_e)"
  "l= l=L", "ll", "L"                           => "l= l=L"
  "l=L", "ll", "L"                              => "l=L l=?"
  "n=N", "ano", "N N"                           => "a=? n=N o=N?"
}

fn course_of(all: [Pattern]) -> Course {
  course_with(all.map(it => "{it.letters}={it.sounds.replace(" ", ".")}").join(" "))
}

// With so few letters and sounds, generated patterns often fit and compete.
type Letter = a | b | e
type Sound = p | q
type FewLetters = List<Letter> where 1 <= it.size <= 2
type FewSounds = List<Sound> where it.size <= 2
data Chunk { letters: FewLetters, sounds: FewSounds, has_silent_e: Bool }
type Chunks = List<Chunk> where 1 <= it.size <= 5

fn Chunk.pattern(self) -> Pattern {
  letters = @letters.map(it => it.name).join("") + if @has_silent_e { "_e" } else { "" }
  Pattern { letters, sounds: @sounds.map(it => it.name).join(" ") }
}

// Tries every way to spell the word wholly from the patterns, and returns the fewest that one uses.
// Each sound is one character here, and a pattern like a_e can only have b's before its e.
//
// `best_of_all` checks more about a split, but is only fast enough for six letters and three
// sounds. This reaches twenty letters and ten sounds, so it catches slips that only show in a long
// word. It also takes a pattern like a_e in one step, where that model waits for the e as the code
// does.
fn fewest_patterns(all: [Pattern], letters: Str, said: Str) -> Int? {
  if letters.is_empty() {
    return if said.is_empty() { 0 } else { none }
  }

  var counts = List<Int>()
  for pattern in all {
    rest = letters.strip_prefix(pattern.letters.trim_suffix("_e")) else continue
    unsaid = said.strip_prefix(pattern.sounds.replace(" ", "")) else continue
    if not pattern.letters.ends_with("_e") {
      counts.push(1 + (fewest_patterns(all, rest, unsaid) else continue))
    } else if rest.cut('e') is (middle, some(after))
        and middle.size > 0
        and not middle.contains("a") {
      for cut in 0..=unsaid.size {
        inside = fewest_patterns(all, middle, unsaid[..cut]) else continue
        counts.push(1 + inside + (fewest_patterns(all, after, unsaid[cut..]) else continue))
      }
    }
  }

  counts.min()
}

test "a split agrees with trying every way" (word: Chunks, others: Chunks, left_out: Bool) {
  // The word is made from its chunks, so it can often be split, though not always as it was made.
  spelling = word.map(chunk => chunk.pattern().letters.replace("_", "b")).join("")
  pronunciation = word.flat_map(chunk => chunk.sounds).map(it => it.name).join(" ")
  chunks = word[if left_out { 1 } else { 0 }..] + others
  known = [samples.pattern("b=")] + chunks.map(chunk => chunk.pattern())

  parts = align(course_of(known), spelling, pronunciation)
  expect parts.map(part => part.letters).join("") == spelling
  expect parts.flat_map(part => sounds.symbols(part.sounds)).join(" ") == pronunciation

  fewest = fewest_patterns(known, spelling, pronunciation.replace(" ", ""))
  expect parts.all(part => known.has(part.pattern)) == (fewest is not none)
  if fewest is some(count) {
    expect parts.size - parts.count(part => part.pattern.letters.ends_with("_e")) / 2 == count
  }
}

// The model below lists every split of a word, including those that leave letters unexplained, and
// picks one as README.md says. `rank` settles ties as NOTES.md does, and lower is better.
type Kind = explained | silent_e | unexplained
data Step { part: Part, kind: Kind, rank: List<Int> }

fn all_splits(all: [Pattern], letters: Str, said: [Text], open: Pattern?) -> List<List<Step>> {
  if letters.is_empty() {
    return if said.is_empty() and open is none { [[]] } else { [] }
  }

  first_steps(all, letters, said, open).flat_map(step => {
    Part { letters: used, sounds: made, pattern, rules: _ } = step.part
    still_open = match step.kind {
      :silent_e => none
      :explained if pattern.letters.ends_with("_e") => some(pattern)
      else => open
    }

    all_splits(all, letters[used.size..], said[made.words().count()..], still_open)
      .map(rest => [step] + rest)
  })
}

// `open` is a pattern like a_e whose e is still to come.
fn first_steps(all: [Pattern], letters: Str, said: [Text], open: Pattern?) -> List<Step> {
  if open is some(pattern) and letters.starts_with("e") {
    return [Step { part: Part { letters: "e", sounds: "", pattern }, kind: :silent_e, rank: [] }]
  }

  var steps = List<Step>()
  for count in 0..=said.size {
    made: Sounds = said[..count].join(" ")
    lacked = Pattern { letters: letters[..1], sounds: made }
    steps.push(Step {
      part: Part { letters: letters[..1], sounds: made, pattern: lacked },
      kind: :unexplained,
      rank: [0, count],
    })

    for order, pattern in all {
      own = pattern.letters.trim_suffix("_e")
      rest = letters.strip_prefix(own) else continue
      opens = own != pattern.letters
      if pattern.sounds != made or (opens and (open is not none or not rest.starts_with("b"))) {
        continue
      }

      steps.push(Step {
        part: Part { letters: own, sounds: made, pattern },
        kind: :explained,
        rank: [-own.size, if opens { 0 } else { 1 }, order],
      })
    }
  }

  steps.filter(step => open is none or step.part.letters.bytes.all(it => it == 'b'))
}

// Counts the b's in patterns that end in e, and those between the two ends of one like a_e.
fn consonants_spanned(steps: [Step]) -> Int {
  var total = 0, is_open = false
  for step in steps {
    letters = step.part.pattern.letters
    if is_open or (step.kind is :explained and letters.ends_with("e")) {
      total += step.part.letters.count("b")
    }

    if letters.ends_with("_e") { is_open = step.kind is :explained }
  }

  total
}

fn best_of_all(all: [Pattern], letters: Str, said: [Text]) -> List<Part> {
  splits = all_splits(all, letters, said, none)
  best = splits.min_by(
    steps => (
      steps.filter(it => it.kind is :unexplained).sum(it => 1 + it.part.sounds.words().count()),
      steps.count(it => it.kind is :explained),
      consonants_spanned(steps),
      steps.map(it => it.rank),
    )
  ) else panic("any word can be left unexplained")

  var parts = List<Part>()
  for run in best.chunks_by(step => step.kind) {
    if run[0].kind is :unexplained {
      lacked = Pattern {
        letters: run.map(it => it.part.letters).join(""),
        sounds: run.map(it => it.part.sounds).filter(it => not it.is_empty()).join(" "),
      }

      parts.push(Part { letters: lacked.letters, sounds: lacked.sounds, pattern: lacked })
    } else {
      parts += run.map(it => it.part)
    }
  }

  parts
}

fn draw(edit rng: random.Rng, choices: Str, fewest: Int, most: Int) -> List<Text> {
  List.filled_by(fewest + rng.below(most - fewest + 1), _ => samples.one_of(edit rng, choices))
}

test "a split is the best of all, with unexplained letters and ties" (seed: u64) {
  var rng = random.new(seed)
  for _ in 0..20 {
    var all = List<Pattern>()
    for letters in draw(edit rng, "a b b e ab bb be ea abb bbe a_e a_e e_e b_e ab_e", 0, 14) {
      all.push_unique(Pattern { letters, sounds: draw(edit rng, "p pq", 0, 2).join(" ") })
    }

    spelling = draw(edit rng, "a b b e", 1, 6).join("")
    said = draw(edit rng, "p pq", 1, 3)
    expect align(course_of(all), spelling, said.join(" ")) == best_of_all(all, spelling, said)
  }
}

// The model shares any mistake in the rule for ties. So this builds words as English does, from a
// long vowel, a consonant and an e, in a course that may also explain them in the wrong ways.
test "a word with an e is split as it was built, whatever rivals the course has" (seed: u64) {
  var rng = random.new(seed)
  for _ in 0..20 {
    (vowel, long) = drawn_pattern(edit rng, "a=EY e=IY i=AY o=OW u=UW")
    (middle, said) = drawn_pattern(edit rng, "b=B c=S p=P s=Z v=V th=DH")
    (syllable, unstressed) =
      drawn_pattern(edit rng, "er=ER en=AH.N el=AH.L em=AH.M es=IH.Z le=AH.L le=L̩ re=ER")
    start = samples.one_of(edit rng, "f=F st=S.T")
    end = ["", "d=D", "d=D o=AA g=G"][rng.below(3)]

    has_silent_e = rng.below(2) == 0
    own = if has_silent_e {
      "{vowel}_e={long} {middle}={said}"
    } else {
      "{vowel}={long} {middle}={said} {syllable}={unstressed}"
    }

    built = "{start} {own} {end}".words().map(samples.pattern)
    rivals = "{vowel}={long} {vowel}_e={long} {middle}e={said} e= e=EH {syllable}={unstressed}"
      + " {syllable.replace("e", "")}={unstressed}"
    var all = rivals.words().filter(_ => rng.below(4) > 0).map(samples.pattern)
    for pattern in built { all.push_unique(pattern) }
    rng.shuffle(edit all)

    letters = built.map(it => it.letters).join("")
    spelling = letters.replace("_e{middle}", "{middle}e")
    parts = align(course_of(all), spelling, built.map(it => it.sounds).join(" "))
    expect parts.filter(part => part.sounds == part.pattern.sounds).map(it => it.pattern) == built
  }
}

// Returns its letters and sounds as they're written.
fn drawn_pattern(edit rng: random.Rng, choices: Str) -> (Text, Text) {
  pattern = samples.pattern(samples.one_of(edit rng, choices))
  (pattern.letters, pattern.sounds.replace(" ", "."))
}
