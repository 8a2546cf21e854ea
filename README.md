# Can I Read This Yet

An HTTP service that splits a passage's words into spelling patterns, and compares them with what a
student with dyslexia has been taught. It reports the readable share, the exact letters that need
teaching, and the lesson that would unlock the most words.

One server is one tutoring practice. Its tutors share a course: a word list with sounds,
letter-to-sound patterns, suffix rules and a sequence of lessons. Passages are never saved.

## Try it

Build it with `stet build`, and start it. The first start creates the head tutor.

    HEAD_TUTOR=head HEAD_TUTOR_PASSWORD='a long password' tmp/main

It listens on `HOST` and `PORT` (127.0.0.1:8080), and keeps its data in `DATA` (data/). In another
shell, with curl and jq, load the sample course, sign up a student and record three lessons:

    at=127.0.0.1:8080
    tutor=$(curl -s $at/login --json '{"name": "head", "password": "a long password"}' | jq -r .token)
    sample/load.sh $at $tutor

    ann=$(curl -s $at/join --json '{"name": "ann", "password": "her own password"}')
    for lesson in first-sounds heart-words suffixes; do
      curl -s -o /dev/null -X PUT $at/students/$(echo $ann | jq -r .id)/lessons/$lesson \
        -H "Authorization: Bearer $tutor"
    done

Then check a passage as that student:

    curl -s $at/students/me/check -H "Authorization: Bearer $(echo $ann | jq -r .token)" \
        --json '{"passage": "The duck was hopping on a ship, Zed."}' |
      jq -c '.share, .next_lesson,
        (.pieces | map(if .mark == "needs_teaching" then "[\(.text)]" else .text end) | add)'

It prints:

    {"words":8,"readable":4,"needs_teaching":3,"unknown":1,"percent":50}
    {"id":"digraphs","title":"Two letters, one sound","unlocks":2,"words":["duck","ship"]}
    "The du[ck] was ho[pp]ing on a [sh]ip, Zed."

## The report

| Field | Has |
|-|-|
| `share` | How many words are `readable`, `needs_teaching` and `unknown`, and the readable `percent`, rounded down. That's null if there are no words. |
| `next_lesson` | The lesson that `unlocks` the most words, and those `words`. It's null if no single lesson unlocks any. |
| `to_teach` | Each untaught pattern or rule, how many `words` need it, and the first `lesson` that teaches it, or null. |
| `words` | Each different word's `spelling`, `count`, `verdict` and `needs`. |
| `pieces` | The passage, cut up. Each piece has its `text` and a `mark`: `taught`, `taught_whole`, `needs_teaching`, `unknown` or `between_words`. Where they apply, it has its `word` (a place in `words`), `sounds` and `needs`. |

## Routes

Bodies are JSON, and callers send the token from `/join` or `/login` as a bearer token. Anyone may
join, as a student. `:student` is a member's id, or `me`. sample/ has examples of the course's bodies.

| Who | Route | Body or purpose |
|-|-|-|
| Anyone | `POST /join`, `POST /login` | `{name, password}` |
| Anyone | `GET /healthz` | |
| A member | `POST /logout`, `DELETE /me` | Leaving needs `{password}` ten minutes after logging in. |
| That student, or a tutor | `POST /students/:student/check` | `{passage}` |
| That student, or a tutor | `GET /students/:student/lessons` | What they've been taught |
| A tutor | `PUT`, `DELETE /students/:student/lessons/:lesson` | Records a lesson as taught, or takes that back |
| A tutor | `POST /words` | `{words: [{spelling, sounds, may_have_suffix}]}` adds or replaces words |
| A tutor | `GET`, `DELETE /words/:word` | `GET` shows how the word is split |
| A tutor | `POST /patterns` | `{patterns: [{letters, sounds}]}` sets all that those letters can say |
| A tutor | `DELETE /patterns/:letters` | |
| A tutor | `PUT /suffix-rules/:rule` | `{suffixes}`, for `double_consonant`, `drop_e` or `y_to_i` |
| A tutor | `PUT`, `DELETE /lessons/:lesson` | `{title, position, teaches}`. The id is up to 64 of a-z, 0-9 and `-`. |
| A tutor | `GET /lessons`, `/suffix-rules` | |
| A tutor | `GET /words`, `/patterns`, `/members` | In pages, by `?limit=` and `?from=` the last page's `next` |
| The head tutor | `PUT`, `DELETE /tutors/:member` | Appoints or dismisses a tutor, by id |

`sounds` is a list of alternatives, each of which is symbols with a space between them, in any
notation: `["R IY D", "R EH D"]`. In a pattern, `""` is silent. A pattern's letters are written like
`sh`, like `a_e` for a vowel with a silent e, or like `-ing` for a suffix.

## What's proved, and what's only tested

Proved, for every passage and course:

- The report's pieces join back into exactly the passage. Writing them as JSON is only tested.
- Given how a word is split and what the student knows, it's called readable exactly when it's
  listed and was taught whole, or had all its patterns and suffix rules taught with those sounds.
  Its `needs` are exactly the ones that weren't.
- A word is called unknown exactly when its spelling isn't on the list.
- The share is the readable part of the counted words, rounded down, so it's 100% only if all of
  them are readable.
- No lesson unlocks more words than the suggested one, and one is suggested if any unlocks a word.
  A word counts as unlocked exactly when that lesson would make it readable.
- A student's record can only be opened for that student or a tutor. That trusts sign-in.

Checked on every call:

- A split has all of its word's letters and sounds in order, and each piece has its pattern's sounds
  and letters. Letters differ only before a suffix, by a rule that the split names.
- Only a tutor changes the course or a record, apart from a leaving student's being deleted. A
  student is credited with just what the lesson held when it was recorded.

Only tested:

- Finding and counting a passage's words, and where in a word each piece is cut.
- That the best split is chosen, which is compared with trying every one, and finding suffixes.
- Gathering what a student knows from their record, `to_teach`, and ties between lessons.
- That records survive crashes and disk faults, and that routes keep students apart.
- The largest sizes. With a full course, 20,000 different words take about a second and a half.
