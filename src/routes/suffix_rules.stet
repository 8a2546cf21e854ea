// The routes that say which suffixes each suffix rule covers.
import error
import json { Json }
import server/http { Request, Response, Staff }
import server/verbs { Verbs }
import /src/course { RuleUse }
import /src/patterns { SuffixRule }
import /src/state { database }

pub fn add_routes(edit router: http.Router<Text>) {
  router.read("GET /suffix-rules", list)
  router.write("PUT /suffix-rules/:rule", save)
}

data Entry is Json { rule: SuffixRule, suffixes: List<Text> }
data Entries is Json { items: List<Entry> }

fn list(_: Staff<Text>, request: Request) -> Entries {
  database.read(request, state => {
    Entries {
      items: SuffixRule.all.map(rule => Entry { rule, suffixes: state.course.suffixes_for(rule) }),
    }
  })
}

type Suffixes = List<Text> where it.size <= 200, "must have at most 200 items"
data Covered is Json { suffixes: Suffixes }

// A rule that covers no suffixes is never used.
fn save(tutor: Staff<Text>, request: Request, rule: SuffixRule, covered: Covered) -> Response {
  var suffixes = List<Text>()
  for at, written in covered.suffixes {
    suffix = patterns.suffix_of(written)
    suffixes.push_unique(error.check_field("suffixes[{at}]", suffix, "must be written like -ing"))
  }

  database.write(request, tutor, (state, _) => {
    state.course.suffix_rules.put(rule.name, RuleUse { suffixes })
    http.json_of(200, Entry { rule, suffixes })
  })
}
