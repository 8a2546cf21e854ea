// The routes for letter-to-sound patterns.
import error
import json { Json }
import server/http { Request, Response, Staff }
import server/verbs { Verbs }
import /src/course { SoundChoices }
import /src/patterns
import /src/state { database }
import ./paging { Listed, Wanted }

pub fn add_routes(edit router: http.Router<Text>) {
  router.read("GET /patterns", list)

  // These may take a pattern away, and the rules then look through every lesson.
  router.with(http.Options { cpu: 2s }, group => {
    group.write("POST /patterns", save)
    group.write("DELETE /patterns/:letters", delete)
  })
}

data Entry is Json { letters: Text, sounds: SoundChoices }

fn list(_: Staff<Text>, request: Request, wanted: Wanted) -> Listed<Entry> {
  database.read(request, state => {
    rows = state.course.patterns.all()
    paging.listed(rows.page(wanted.from, wanted.limit, (letters, row) => Entry {
      letters,
      sounds: row.sounds,
    }))
  })
}

data Batch is Json { patterns: List<Entry> }
data Saved is Json { saved: Int }

// Sets all the sounds that each group of letters can make. If any is refused, none is saved.
fn save(tutor: Staff<Text>, request: Request, batch: Batch) -> Response {
  var entries = Map<Text, SoundChoices>()
  for at, entry in batch.patterns {
    field = "patterns[{at}].letters"
    letters = error.check_field(
      field,
      patterns.letters_of(entry.letters),
      "must be up to 8 letters, written like sh, a_e or -ing",
    )
    if entries.has(letters) {
      fail error.with_field(error.bad_request("is given twice"), field)
    }

    if patterns.is_suffix(letters) and entry.sounds.has("") {
      fail error.with_field(
        error.bad_request("can't be silent in a suffix"),
        "patterns[{at}].sounds",
      )
    }

    entries[letters] = entry.sounds
  }

  database.write(request, tutor, (state, _) => {
    for letters, sounds in entries {
      state.course.patterns.put(letters, course.Letters { sounds })
    }

    http.json_of(200, Saved { saved: entries.size })
  })
}

fn delete(tutor: Staff<Text>, request: Request, letters: Str) -> Response {
  key = error.found(patterns.letters_of(letters))
  database.write(request, tutor, (state, _) => {
    if not state.course.patterns.has(key) { fail error.not_found() }
    state.course.patterns.remove(key)
    http.empty(204)
  })
}
