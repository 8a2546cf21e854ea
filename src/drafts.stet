// Drafts entries for unknown words that are built from listed ones, for a tutor to read and list.
import json { Json }
import ./bases { Derivation }
import ./course { Course, max_batch_bytes }
import ./lessons { Skill }
import ./patterns { SuffixRule }
import ./report { Report, Tally }
import ./sounds { Pronunciation }
import ./split
import ./writing { Spelling }

const max_drafts = 8
const max_ready = 1_000

// Sounds that a word could be listed with, and how it would then be split.
pub data Draft { sounds: Pronunciation, base: Spelling, suffix: Text, rule: SuffixRule? }
pub Draft is Json { writes_null = true }

pub data UnknownWord is Json { spelling: Text, count: Size, drafts: List<Draft> }

// An entry as `POST /words` takes it.
pub data ReadyWord is Json { spelling: Spelling, sounds: List<Pronunciation> }

pub data Drafted is Json { unknown: List<UnknownWord>, ready: List<ReadyWord> }

pub fn draft_passage(course: Course, passage: Str) -> Drafted {
  claim counts_unlisted(result.unknown, report.spellings_of(writing.segments(passage)), course)
  claim every at in 1..result.unknown.size {
    result.unknown[at - 1].count >= result.unknown[at].count
  }

  claim every entry in result.ready { is_only_draft(entry, result.unknown) }

  // The harm: a tutor lists the ready words, and loses an entry that they had typed.
  claim every entry in result.ready { course.words.row(entry.spelling) is none }

  var unknown = unlisted_words(course, report.spellings_of(writing.segments(passage)))
  unknown.sort_by(word => -word.count)
  ready = ready_words(unknown)
  Drafted { unknown, ready }
}

// Returns them in the order that they first come.
fn unlisted_words(course: Course, found: [Text?]) -> List<UnknownWord> {
  claim counts_unlisted(result, found, course)

  tally = Tally.of(found)
  var unknown = List<UnknownWord>()
  for at, spelling in tally.spellings {
    invariant every word in unknown {
      course.words.row(word.spelling) is none and 0 < word.count == found.count_of(word.spelling)
    }

    if course.words.has(spelling) { continue }
    unknown.push(UnknownWord {
      spelling,
      count: tally.counts[at],
      drafts: drafts_for(course, spelling),
    })
  }

  unknown
}

// Each of the passage's unlisted words is there, with how often it comes, and nothing else is.
spec fn counts_unlisted(unknown: [UnknownWord], found: [Text?], course: Course) -> Bool {
  every word in unknown {
    course.words.row(word.spelling) is none and 0 < word.count == found.count_of(word.spelling)
  }
    and every each in found {
      if each is some(spelling) and course.words.row(spelling) is none {
        any word in unknown { word.spelling == spelling }
      }
    }
}

spec fn is_only_draft(entry: ReadyWord, unknown: [UnknownWord]) -> Bool {
  any word in unknown {
    word.spelling == entry.spelling and word.drafts is [draft] and entry.sounds == [draft.sounds]
  }
}

// Whoever the student is, their check has the same unknown words, with the same counts.
pub proof fn agrees_with_a_check(course: Course, known: Set<Skill>, passage: Str) {
  claim if draft_passage(course, passage) returns drafted
      and report.assess(course, known, passage) returns checked {
    has_same_unknown(drafted, checked)
  }
}

spec fn has_same_unknown(drafted: Drafted, checked: Report) -> Bool {
  every word in drafted.unknown {
    any judged in checked.words {
      judged.spelling == word.spelling and judged.count == word.count and judged.verdict is :unknown
    }
  }
    and every judged in checked.words {
      if judged.verdict is :unknown {
        any word in drafted.unknown { word.spelling == judged.spelling }
      }
    }
}

// Returns the first words that have just one draft, as many as can be listed in one request.
fn ready_words(unknown: [UnknownWord]) -> List<ReadyWord> {
  claim every entry in result { is_only_draft(entry, unknown) }

  var ready = List<ReadyWord>(), bytes = `{"words":[]}`.size
  for word in unknown {
    [draft] = word.drafts else continue
    entry = ReadyWord { spelling: word.spelling, sounds: [draft.sounds] }
    bytes += json.encode(entry).size
    if ready.size == max_ready or bytes > max_batch_bytes { break }
    ready.push(entry)
    bytes += ",".size
  }

  ready
}

// Returns an unlisted word's first few drafts, in order of their sounds.
fn drafts_for(course: Course, spelling: Str) -> List<Draft> {
  if writing.spelling_of(spelling) is none { return [] }

  var drafts = List<Draft>(), heard_e_cache = HeardECache()
  for entry in bases.derivations(course, spelling).entry_list().sorted_by(entry => entry.key[..]) {
    if is_left_out(course, entry.value, edit heard_e_cache) { continue }
    said = Pronunciation.of(entry.key) else continue  // It has more sounds than a word can.
    drafts.push(checked_draft(course, spelling, said, entry.value))
    if drafts.size == max_drafts { break }
  }

  drafts
}

// A draft says how its word will be split once it's listed. So this searches again, as the splitter
// will then, and panics rather than offer a draft that the two searches disagree on.
fn checked_draft(
  course: Course,
  spelling: Str,
  take said: Pronunciation,
  built: Derivation,
) -> Draft {
  if bases.derivation(course, spelling, said) != built {
    panic("a draft isn't built as its word would be")
  }

  Draft { sounds: said, base: built.base, suffix: built.suffix.pattern.letters, rule: built.rule }
}

fn is_left_out(course: Course, built: Derivation, edit cache: HeardECache) -> Bool {
  goes_against_setting(course, built)
    or should_have_doubled(course, built)
    or drops_heard_e(course, built, edit cache)
}

// Whether a base's last e is heard, by the base's spelling and sounds. Finding out means splitting
// the base, which is slow, and it's asked again for each of a suffix's sounds.
type HeardECache = Map<(Spelling, Text), Bool>

// Only a silent e is dropped, so "acming" isn't drafted from "acme".
fn drops_heard_e(course: Course, built: Derivation, edit cache: HeardECache) -> Bool {
  if built.rule != :drop_e { return false }
  cache.get_or_insert_by(
    (built.base, built.base_sounds),
    () => split.split_by(course, copy built) is none,
  )
}

fn goes_against_setting(course: Course, built: Derivation) -> Bool {
  last = built.base_sounds.words().last() else panic("a listed word has sounds")
  course.suffix_sounds.read(
    built.suffix.pattern.letters,
    setting => (setting.after.get(last) else setting.otherwise) != built.suffix.sounds,
  ) == true
}

// "Can" and -ed make "canned", so "caned" isn't drafted from it.
fn should_have_doubled(course: Course, built: Derivation) -> Bool {
  built.rule is none
    and doubles_its_end(built.base)
    and course.suffixes_for(:double_consonant).has(built.suffix.pattern.letters)
}

// Whether the word has just one vowel, followed by just one consonant, of a kind that's doubled.
fn doubles_its_end(spelling: Str) -> Bool {
  letters = spelling.char_list()
  vowel = letters.find_where(c => c is 'a' | 'e' | 'i' | 'o' | 'u') else return false
  letters[vowel + 1..] is [last] and writing.is_consonant(last) and last is not 'w' | 'x' | 'y'
}
