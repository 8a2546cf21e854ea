// The routes for the word list.
import error
import json { Json }
import server/http { Request, Response, Staff }
import server/verbs { Verbs }
import /src/course { Pronunciations, Word }
import /src/state { database }
import /src/writing { Spelling }

pub fn add_routes(edit router: http.Router<Text>) {
  router.with(
    http.Options { max_body: 1_000_000, cpu: 2s },
    group => group.write("POST /words", save),
  )
}

data NewWord is Json { spelling: Text, sounds: Pronunciations }
type NewWords = List<NewWord> where it.size <= 5_000, "must have at most 5,000 items"
data Batch is Json { words: NewWords }
data Saved is Json { words_on_list: Int }

// Adds the words, or replaces their entries. If any of them is refused, none is saved.
fn save(tutor: Staff<Text>, request: Request, batch: Batch) -> Response {
  var words = Map<Spelling, Word>()
  for at, new in batch.words {
    field = "words[{at}].spelling"
    spelling = error.check_field(
      field,
      writing.spelling_of(new.spelling),
      "must be one word of up to 48 letters",
    )
    if words.has(spelling) {
      fail error.with_field(error.bad_request("is given twice"), field)
    }

    words[spelling] = Word { pronunciations: new.sounds }
  }

  database.write(request, tutor, (state, _) => {
    for spelling, word in words { state.course.words.put(spelling, word) }
    http.json_of(200, Saved { words_on_list: state.course.words.size() })
  })
}
