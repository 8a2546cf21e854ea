// The routes for the word list.
import error
import json { Json }
import server/http { Request, Response, Staff }
import server/verbs { Verbs }
import /src/align { Part }
import /src/course { Course, max_batch_bytes, Pronunciations, Word }
import /src/patterns { Pattern, SuffixRule }
import /src/split
import /src/state { database }
import /src/writing { Spelling }
import ./paging { Listed, Wanted }

pub fn add_routes(edit router: http.Router<Text>) {
  router.read("GET /words", list)
  router.read("GET /words/:word", show)

  // A batch can be large, and after a removal the rules look through every lesson.
  router.with(http.Options { max_body: max_batch_bytes, cpu: 2s }, group => {
    group.write("POST /words", save)
    group.write("DELETE /words/:word", delete)
  })
}

data Entry is Json { spelling: Text, sounds: Pronunciations, may_have_suffix: Bool = true }

fn list(_: Staff<Text>, request: Request, wanted: Wanted) -> Listed<Entry> {
  database.read(request, state => {
    rows = state.course.words.all()
    paging.listed(rows.page(wanted.from, wanted.limit, (spelling, word) => Entry {
      spelling,
      sounds: word.pronunciations,
      may_have_suffix: word.may_have_suffix,
    }))
  })
}

data PartView is Json {
  letters: Text,
  sounds: Text,
  pattern: Pattern,
  is_in_course: Bool,
  suffix_rules: List<SuffixRule>,
}

data WordView is Json { spelling: Text, sounds: Pronunciations, splits: List<List<PartView>> }

// Shows how each of the word's pronunciations is split, so that a tutor can see what the course
// lacks.
fn show(_: Staff<Text>, request: Request, word: Str) -> WordView {
  spelling = error.found(writing.spelling_of(word))
  database.read(request, state => {
    entry = error.found(state.course.words.get(spelling))
    splits = entry.pronunciations.map(said => {
      split.split(state.course, spelling, said).map(part => view(state.course, part))
    })

    WordView { spelling, sounds: entry.pronunciations, splits }
  })
}

fn view(course: Course, part: Part) -> PartView {
  Part { letters, sounds, pattern, rules } = part
  PartView {
    letters,
    sounds,
    pattern,
    is_in_course: course.has_pattern(pattern),
    suffix_rules: rules,
  }
}

type NewWords = List<Entry> where it.size <= 5_000, "must have at most 5,000 items"
data Batch is Json { words: NewWords }
data Saved is Json { words_on_list: Int }

// Adds the words, or replaces their entries. If any of them is refused, none is saved.
fn save(tutor: Staff<Text>, request: Request, batch: Batch) -> Response {
  var words = Map<Spelling, Word>()
  for at, new in batch.words {
    field = "words[{at}].spelling"
    spelling = error.check_field(
      field,
      writing.spelling_of(new.spelling),
      "must be one word of up to 48 letters",
    )
    if words.has(spelling) {
      fail error.with_field(error.bad_request("is given twice"), field)
    }

    words[spelling] = Word { pronunciations: new.sounds, may_have_suffix: new.may_have_suffix }
  }

  database.write(request, tutor, (state, _) => {
    for spelling, word in words { state.course.words.put(spelling, word) }
    http.json_of(200, Saved { words_on_list: state.course.words.size() })
  })
}

fn delete(tutor: Staff<Text>, request: Request, word: Str) -> Response {
  spelling = error.found(writing.spelling_of(word))
  database.write(request, tutor, (state, _) => {
    if not state.course.words.has(spelling) { fail error.not_found() }
    state.course.words.remove(spelling)
    http.empty(204)
  })
}
