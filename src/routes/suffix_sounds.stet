// The routes that say which sound a suffix takes in a draft.
import error
import json { Json }
import server/http { Request, Response, Staff }
import server/verbs { Verbs }
import /src/course { SoundsAfter, SuffixSetting }
import /src/patterns
import /src/sounds { Sounds }
import /src/state { database }

pub fn add_routes(edit router: http.Router<Text>) {
  // The largest setting has 85,000 bytes, and JSON's escapes can make it six times as long. The
  // list may have 5,000 of them.
  router.with(http.Options { max_body: 512_000, memory: 2 << 30 }, group => {
    group.read("GET /suffix-sounds", list)
    group.write("PUT /suffix-sounds/:suffix", save)
  })

  router.write("DELETE /suffix-sounds/:suffix", delete)
}

data Entry is Json { suffix: Text, after: SoundsAfter, otherwise: Sounds }
data Entries is Json { items: List<Entry> }

fn view(suffix: Str, setting: SuffixSetting) -> Entry {
  Entry { suffix, after: setting.after, otherwise: setting.otherwise }
}

// The JSON is written inside the read, which shares the core, since it can outlast the CPU limit.
fn list(_: Staff<Text>, request: Request) -> Response {
  database.read(request, state => {
    items = state.course.suffix_sounds.all().to_list().map(((key, row)) => view(key, row))
    http.json_of(200, Entries { items })
  })
}

data NewSetting is Json { after: SoundsAfter, otherwise: Sounds }

// Adds or replaces the suffix's setting.
fn save(tutor: Staff<Text>, request: Request, suffix: Str, new: NewSetting) -> Response {
  key = error.check_field("suffix", patterns.suffix_of(suffix), "must be written like -ing")
  setting = SuffixSetting { after: new.after, otherwise: new.otherwise }
  database.write(request, tutor, (state, _) => {
    if not state.course.has_sounds_of(key, setting) {
      fail error.with_field(
        error.bad_request("isn't in the course with all of those sounds"),
        "suffix",
      )
    }

    state.course.suffix_sounds.put(key, setting)
    http.json_of(200, view(key, setting))
  })
}

fn delete(tutor: Staff<Text>, request: Request, suffix: Str) -> Response {
  key = error.found(patterns.suffix_of(suffix))
  database.write(request, tutor, (state, _) => {
    if not state.course.suffix_sounds.has(key) { fail error.not_found() }
    state.course.suffix_sounds.remove(key)
    http.empty(204)
  })
}
