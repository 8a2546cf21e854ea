# Can I Read This Yet

A student with dyslexia practices best on text that's built from spelling patterns they know. This HTTP
service splits a passage's words into those patterns, and compares them with what the student has been
taught. It reports the share that they can read, the exact letters that need teaching, and the lesson that
would unlock the most words. Passages are never saved.

One server is one tutoring practice. Its tutors see every student, and share one course: a word list with
sounds, letter-to-sound patterns, suffix rules and a sequence of lessons.

Start by [checking a passage](#checking-a-passage). Then tutors can go on to [their tasks](#for-tutors),
and whoever looks after the server to [running it](#running-the-server). The last two parts list
[the routes](#routes), and [what's proved and what's only tested](#whats-proved-and-whats-only-tested).

## Checking a passage

Build the server with `stet build`, and start it. The first start creates the head tutor.

    HEAD_TUTOR=head HEAD_TUTOR_PASSWORD='a long password' tmp/main

In another shell, with curl and jq, load the sample course, sign up a student and record three lessons
for her. The later examples carry on in this shell.

    at=127.0.0.1:8080
    tutor=$(curl -s $at/login --json '{"name": "head", "password": "a long password"}' | jq -r .token)
    sample/load.sh $at $tutor

    ann=$(curl -s $at/join --json '{"name": "ann", "password": "her own password"}')
    for lesson in first-sounds heart-words suffixes; do
      curl -s -o /dev/null -X PUT $at/students/$(echo $ann | jq -r .id)/lessons/$lesson \
        -H "Authorization: Bearer $tutor"
    done

Then check a passage as that student:

    curl -s $at/students/me/check -H "Authorization: Bearer $(echo $ann | jq -r .token)" \
        --json '{"passage": "The duck was hopping on a ship, Zed."}' |
      jq -c '.share, .next_lesson,
        (.pieces | map(if .mark == "needs_teaching" then "[\(.text)]" else .text end) | add)'

It prints:

    {"words":8,"readable":4,"needs_teaching":3,"unknown":1,"percent":50}
    {"id":"digraphs","title":"Two letters, one sound","unlocks":2,"words":["duck","ship"]}
    "The du[ck] was ho[pp]ing on a [sh]ip, Zed."

Ann can read four of the eight words. The letters in brackets need teaching, and the lesson on digraphs
would give her two more words. "Zed" is unknown, since it isn't on the word list.

### Reading the report

The whole answer has five fields.

| Field | Has |
|-|-|
| `share` | How many words are `readable`, `needs_teaching` and `unknown`, and the readable `percent`, rounded down. That's null if there are no words. |
| `next_lesson` | The lesson that `unlocks` the most words, and those `words`. It's null if no single lesson unlocks any. |
| `to_teach` | Each untaught pattern or rule, how many `words` need it, the first `lesson` that teaches it, or null, and whether it's `in_course`. |
| `words` | Each different word's `spelling`, `count`, `verdict` and `needs`. |
| `pieces` | The passage, cut up. Each piece has its `text` and a `mark`: `taught`, `taught_whole`, `needs_teaching`, `unknown` or `between_words`. Where they apply, it has its `word` (a place in `words`), `sounds` and `needs`. |

**An entry of `to_teach` whose `in_course` is false is a guess.** The course has no pattern for those letters
and sounds, so the server has paired up what was left over, as with p saying AH in "apple", and marked
those letters as needing teaching. Don't teach the guess. A tutor should add the real pattern, such as le
for AH L. `in_course` is always true for a suffix rule.

A word that's hyphenated at the end of a line is one word, and the break stays in the piece of the
letter before it. The text can't say whether that hyphen was the printer's or the author's, so the two
sides are always joined. "Well-fed", broken at its hyphen, is "wellfed", which is unknown unless it's
listed.

## For tutors

### Adding patterns and words

A pattern is some letters and a sound that they make. This adds the pattern wh, and lists two words:

    curl -s $at/patterns -H "Authorization: Bearer $tutor" \
      --json '{"patterns": [{"letters": "wh", "sounds": ["W"]}]}'
    curl -s $at/words -H "Authorization: Bearer $tutor" --json '{"words": [
      {"spelling": "whip", "sounds": ["W IH P"]},
      {"spelling": "who", "sounds": ["HH UW"]}]}'

`sounds` is a list of alternatives, such as `["R IY D", "R EH D"]` for "read", and it replaces any that the
word or those letters had. Each is symbols with a space between them. Any notation will do, but symbols
are compared exactly, so "AH0" isn't "AH". In a pattern, `""` is silent. A pattern's letters are written
like `sh`, like `a_e` for a vowel with a silent e, or like `-ing` for a suffix.

There are three suffix rules: `double_consonant` as in "hopping", `drop_e` as in "hoping", and `y_to_i` as in
"cried". Each covers only the suffixes that you give it with `PUT /suffix-rules/:rule`.

### Writing a lesson

Choose an id for the lesson, which is wh-words here, and say what it teaches:

    curl -s -X PUT $at/lessons/wh-words -H "Authorization: Bearer $tutor" --json '{
      "title": "Words with wh", "position": 35, "teaches": [
        {"pattern": {"letters": "wh", "sounds": "W"}},
        {"whole_word": "who"}]}'

Each item is a pattern with one of its sounds, a word to know by heart, or a rule, which is written like
`{"suffix_rule": "drop_e"}`. The patterns and words have to be in the course already, and can't be removed
while a lesson teaches them. Lessons go in order of `position`, and then of id. To edit one, send it again.

### Recording what a student has been taught

Once Ann has had the lesson, record it. You can check a passage for her too, and `GET /members` has every
student's id.

    student=$at/students/$(echo $ann | jq -r .id)
    curl -s -o /dev/null -X PUT $student/lessons/wh-words -H "Authorization: Bearer $tutor"
    curl -s $student/check -H "Authorization: Bearer $tutor" \
      --json '{"passage": "Who had the whip?"}' | jq -c .share

It prints:

    {"words":4,"readable":4,"needs_teaching":0,"unknown":0,"percent":100}

- **Her record keeps its own copy of the lesson,** even if the lesson is later edited or deleted.
- **Recording a lesson again only adds to that copy,** after what it has. The copy gets the lesson's present
  title and a new `at`. The same goes for a lesson that has a deleted one's id. If the copy would then have
  over 200 items, the request gets 409 and nothing changes.
- **To remove something,** take the lesson back with `DELETE` on the same path, and record it afresh.
- **Renaming a lesson** changes its id in the course and in every record, and changes nothing else. It goes by
  id alone, so it also moves a copy of a deleted lesson that had the same id. It gets 409 if the new id is
  another lesson's, or if any record still has it from a deleted one.
- **A student who forgets their password** joins again under a new name, since passwords can't be changed or
  reset. Find both ids, read the old account's `GET /students/:student/lessons`, and record those lessons
  for the new one. That credits each lesson as it is now, so first teach anything that's been added to
  it since. The old account and its record stay.

### Listing a passage's unknown words

Many of a passage's unknown words are a listed word and a suffix. A tutor can have those drafted:

    curl -s $at/drafts -H "Authorization: Bearer $tutor" \
      --json '{"passage": "The ducks shopped. Zed fished."}' > drafts.json
    jq -c '.unknown[]' drafts.json

It prints each unknown word, the most frequent first, with up to 8 drafts:

    {"spelling":"ducks","count":1,"drafts":[{"sounds":"D AH K S","base":"duck","suffix":"-s","rule":null}]}
    {"spelling":"shopped","count":1,"drafts":[{"sounds":"SH AA P T","base":"shop","suffix":"-ed","rule":"double_consonant"}]}
    {"spelling":"zed","count":1,"drafts":[]}
    {"spelling":"fished","count":1,"drafts":[{"sounds":"F IH SH T","base":"fish","suffix":"-ed","rule":null}]}

**Read them over, since spelling can't settle every word.** If "wick" is listed, "wicked" is drafted like
"kicked", as W IH K T. Nothing has been saved yet. The answer's `ready` has an entry for each word with
just one draft, up to 1,000 of them. Mend or remove any that's wrong, and list them:

    jq -c '{words: .ready}' drafts.json | curl -s $at/words -H "Authorization: Bearer $tutor" --json @-

Then draft the passage again, to see what's left. Choose for a word with several drafts, and type the
sounds of one with none. A new word can be the base of more drafts, as "zed" would be for "zeds".

A suffix is drafted with each of its sounds, unless it has a setting. The sample course has settings for
-s and -ed, in sample/suffix-sounds/. This is why "ducks" had only one draft:

    curl -s -X PUT $at/suffix-sounds/-s -H "Authorization: Bearer $tutor" \
      --json '{"after": {"P": "S", "T": "S", "K": "S", "F": "S", "TH": "S"}, "otherwise": "Z"}'

### How a word is split

A word's *split* is how its letters and sounds are divided into patterns. It's the same for every student.
`GET /words/:word` shows it, and a word that's split wrongly can be taught whole.

**Suffixes come off first.** One comes off only if the rest is a listed word, whose sounds followed by the
suffix's are this word's. So "hopefully" needs `-ly` to be able to say just "IY".

**Some words only look as if they had a suffix.** If the course has "corn" and -er, then "corner" is taken
to be built from them, and a student needs the suffix -er to read it. To prevent that, list the word with
`may_have_suffix` turned off. It's on unless you say otherwise, each time that you list the word.

    curl -s $at/words -H "Authorization: Bearer $tutor" \
      --json '{"words": [{"spelling": "corner", "sounds": ["K AO R N ER"], "may_have_suffix": false}]}'

**Nothing is built on a word that's a listed word and -s,** in a split or a draft. So "teasing" is "tease"
and -ing, and never "teas" and -ing. That's asked of each pronunciation, with the sounds that the course
gives -s. For "newsy" to come from "news", list "news" with `may_have_suffix` turned off.

**The rest of the word** gets the split with the fewest unexplained letters and sounds, and then the fewest
patterns. So once the course has `st`, "stop" needs it, and s and t aren't enough. Of the splits that are
still equal, it gets the one whose patterns that end in e span the fewest consonants. So "paper" has er
and not a_e, and "table" has le, which spans one consonant where a_e would span two. In "nose", se and o_e
both span one, and the silent e wins.

### Known limits

- A split goes by letters, and knows nothing of syllables. So an e that really is silent can be given to a
  pattern that happens to fit: "taste" loses its a_e if the course has te as T, and so does "James" if it
  has es as Z.
- A silent letter counts wherever it stands, so wr is a safer pattern than a silent w.
- A suffix is found only if its base is listed.
- "Lived" can be readable when "live" isn't, since the suffix drops the e that the student hasn't been taught.
- A word that's broken across pages is two words, and "US" is read as "us".
- Two members' names can look alike, and a deleted lesson can't be recorded for a new account.

## Running the server

The server listens on `HOST` and `PORT` (127.0.0.1:8080), and keeps its data in `DATA` (data/).

### Head tutors

To get a new head tutor, restart with a new `HEAD_TUTOR` and `HEAD_TUTOR_PASSWORD`. The name can't be a
member's, or one that `HEAD_TUTOR` has had before. An earlier head tutor keeps the role until a later one
dismisses them, or appoints them, which leaves them an ordinary tutor. Nobody can do either to themselves,
or to a later head tutor who still has the role.

To shut out a head tutor who has left, or whose password was stolen:

1. Get a new head tutor, unless there's already one who was added later.
2. Log in as the new one, and find the old one's id in `GET /members`.
3. Send `DELETE /tutors/:member` with that id. They're an ordinary member at once, and stay one even if
   `HEAD_TUTOR` names them again.
4. Look over who else has `is_tutor` in `GET /members`, since anyone they appointed is still a tutor.

### Memory and time

**Set a memory limit,** as in `STET_MEMORY=2G`. Otherwise the limit is all that the container or the
machine has, and replies that clients never read can hold a quarter of it.

With a full course, checking 20,000 different words takes about a second and a half. Drafting as many takes
about three seconds with the longest sounds, when the answer is 140 MB and the server needs about 500 MB.

A rename rewrites every student's copy of the lesson in one save, and other writes wait for it. For
4,000 students that takes about 0.1 s with a lesson of nine patterns, and 0.7 s with one of 200. It's
refused, and changes nothing, if it needs over 2 s of CPU time, 256 MiB of memory, or the 64 MiB that the
store saves at once. The largest possible lesson reaches that last at a little over 1,000 students, and
the largest copies that recording again can build up reach it at about 400.

### Data from older builds

- A server from before suffix settings keeps its data, and starts with none. Back the data up first if
  you may go back, since the older build refuses data that has them.
- Head tutors who were added by a build that couldn't dismiss them are all equal, so it takes a new head
  tutor to dismiss one.

## Routes

Bodies are JSON, and callers send the token from `/join` or `/login` as a bearer token. Anyone may
join, as a student. `:student` is a member's id, or `me`. sample/ has examples of the course's bodies.

| Who | Route | Body or purpose |
|-|-|-|
| Anyone | `POST /join`, `POST /login` | `{name, password}` |
| Anyone | `GET /healthz` | |
| A member | `POST /logout`, `DELETE /me` | Leaving needs `{password}` ten minutes after logging in. |
| That student, or a tutor | `POST /students/:student/check` | `{passage}` |
| That student, or a tutor | `GET /students/:student/lessons` | What they've been taught |
| A tutor | `PUT`, `DELETE /students/:student/lessons/:lesson` | Records a lesson as taught, or takes that back |
| A tutor | `POST /words` | `{words: [{spelling, sounds, may_have_suffix}]}` adds or replaces words |
| A tutor | `POST /drafts` | `{passage}` gives drafts for its unknown words, and saves nothing |
| A tutor | `GET`, `DELETE /words/:word` | `GET` shows how the word is split |
| A tutor | `POST /patterns` | `{patterns: [{letters, sounds}]}` sets all that those letters can say |
| A tutor | `DELETE /patterns/:letters` | |
| A tutor | `PUT /suffix-rules/:rule` | `{suffixes}`, for `double_consonant`, `drop_e` or `y_to_i` |
| A tutor | `PUT`, `DELETE /suffix-sounds/:suffix` | `{after, otherwise}` sets what the suffix says after a base's last sound |
| A tutor | `PUT`, `DELETE /lessons/:lesson` | `{title, position, teaches}`. The id is up to 64 of a-z, 0-9 and `-`. |
| A tutor | `POST /lessons/:lesson/rename` | `{id}` changes the lesson's id |
| A tutor | `GET /lessons`, `/suffix-rules`, `/suffix-sounds` | |
| A tutor | `GET /words`, `/patterns`, `/members` | In pages, by `?limit=` and `?from=` the last page's `next` |
| A head tutor | `PUT`, `DELETE /tutors/:member` | Appoints or dismisses a tutor, by id. That may be an earlier head tutor, and gets 403 for a later one. |

## What's proved, and what's only tested

A promise that's *proved* holds for every input. One that's *checked on every call* makes a request fail if
it would be broken. One that's *only tested* has held for the cases that the tests try.

The proofs are about the answers that are given, and don't say that a request can't panic or run out of time.

### Proved about a report

These start from the words that were found in the passage and the splits that were chosen for them. So a
badly split word can still be called readable.

- The pieces join back into exactly the passage.
- A word is called readable exactly when it's listed and was taught whole, or had all its patterns
  and suffix rules taught with those sounds. Its `needs` are exactly the ones that weren't.
- A word is called unknown exactly when its spelling isn't on the list.
- A word that's unknown or was taught whole is one piece. Any other has a piece for each part of its
  split, with that part's letters and sounds, marked with just what's untaught in it. So every word
  that can't be read has a marked piece. Each piece's `word` points to its own word.
- `words` has each of the passage's words once, with how often it comes, and no others.
- The share counts each word under its own verdict. Its percent is rounded down, so it's 100 only if
  every word is readable.
- No lesson in the course unlocks more words than the suggested one, none at an earlier position
  unlocks as many, and one is suggested if any unlocks a word. Its `words` are exactly those that it
  would make readable. Once it's recorded, with the course unchanged, those words are readable, and so is
  each that was readable before.
- `to_teach` has just what the words need, most needed first. Each comes once, with its count, its
  first lesson, and whether the course has that pattern with those sounds.
- Drafting gives as `unknown` just the words that any student's check calls unknown, with the same
  counts, most frequent first. Each entry in `ready` is an unlisted word with the sounds of its only draft.

### Proved about records and requests

These trust sign-in and the store's library.

- A check is of the passage that was sent, against exactly what the named student's record holds in the
  data that the check is given.
- On every route, a passage is checked or drafted only once it has had its turn in the queue.
- Only its student or a tutor can open a record. When a student asks for one, the lessons or the refusal
  that they get don't depend on anyone else's record. The proof doesn't cover the lessons' order, the
  rest of the reply, or how long it takes.
- On every route, only a tutor changes the course, adds to a record, or changes someone else's.
- On every route, a student's copy of a lesson gains just what the lesson holds when it's recorded, and loses
  nothing unless the whole copy is removed. Only a rename moves it to another id. Recording a lesson changes
  no other copy.
- A rename moves the lesson and every student's copy of it to the new id, as they were, and changes
  nothing else. So nobody gains or loses anything that they were taught. It's refused, with nothing
  changed, if the lesson isn't in the course, or another lesson has the new id in the course or in a
  record.

### Checked on every call

- A split has all of its word's letters and sounds in order, and each piece has its pattern's sounds
  and letters. Letters differ only before a suffix, by a rule that the split names. A pattern like
  `a_e` has consonants and then its e, unless a suffix dropped that.
- A draft names the base, suffix and rule that the splitter's own search finds for those sounds.
- A lesson teaches only what's in the course, a setting uses only its suffix's sounds, and the course and
  records stay within their limits.

### Only tested

For words and reports, these are only tested:

- The right words, breaks and spellings are found in a passage, and each accent goes with its letter.
- Breaking words across lines changes nothing in the report but the pieces' text.
- The best split is chosen. On generated words of up to six letters, it's compared with the best
  of every possible split, counting unexplained letters and sounds, then patterns, then ties. Generated
  words like "paper", "table" and "nose" are also compared with the patterns that they were built from.
- The right suffixes are found, and none hides a vowel team or follows -s. That's compared with adding each
  suffix to each word of a generated list.
- A word has the right drafts, and is split as its draft said once it's listed. On generated courses,
  that's compared with listing the word with each possible pronunciation, and reading its split.
- Suffix settings change no report. `unknown` has no repeats, and settles ties by first appearance. `ready`
  misses no word within its limits, and can be sent as it is.
- The report is written correctly as JSON, and lessons at the same position go by id.

For records and requests, these are only tested:

- Only a head tutor appoints and dismisses tutors, and they can dismiss an earlier head tutor but not a later
  one. A dismissal also refuses a request that's under way.
- No route's reply tells one student about another's lessons.
- A student can delete from their own record only by leaving.
- A check is given the store's latest course and records.
- Recording a lesson and taking it back change the right record, and the route for renames renames the lesson
  that it was asked to, to the id that was sent.
- Records survive crashes and disk faults. A rename is saved whole or not at all, despite those and other
  tutors' requests.
- The queue's limit leaves memory for others, so a student is still served during a flood of long checks.
- The largest sizes work. The scripts in test/ try those, except for the largest record, of 170 MB. That's
  read and checked by slow/largest_record.py, which is run by hand.
