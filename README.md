# Can I Read This Yet

An HTTP service that splits a passage's words into spelling patterns, and compares them with what a
student with dyslexia has been taught. It reports the readable share, the exact letters that need
teaching, and the lesson that would unlock the most words.

One server is one tutoring practice. Its tutors share a course: a word list with sounds,
letter-to-sound patterns, suffix rules and a sequence of lessons. Passages are never saved.

## Try it

Build it with `stet build`, and start it. The first start creates the head tutor.

    HEAD_TUTOR=head HEAD_TUTOR_PASSWORD='a long password' tmp/main

It listens on `HOST` and `PORT` (127.0.0.1:8080), and keeps its data in `DATA` (data/). In another
shell, with curl and jq, load the sample course, sign up a student and record three lessons:

    at=127.0.0.1:8080
    tutor=$(curl -s $at/login --json '{"name": "head", "password": "a long password"}' | jq -r .token)
    sample/load.sh $at $tutor

    ann=$(curl -s $at/join --json '{"name": "ann", "password": "her own password"}')
    for lesson in first-sounds heart-words suffixes; do
      curl -s -o /dev/null -X PUT $at/students/$(echo $ann | jq -r .id)/lessons/$lesson \
        -H "Authorization: Bearer $tutor"
    done

Then check a passage as that student:

    curl -s $at/students/me/check -H "Authorization: Bearer $(echo $ann | jq -r .token)" \
        --json '{"passage": "The duck was hopping on a ship, Zed."}' |
      jq -c '.share, .next_lesson,
        (.pieces | map(if .mark == "needs_teaching" then "[\(.text)]" else .text end) | add)'

It prints:

    {"words":8,"readable":4,"needs_teaching":3,"unknown":1,"percent":50}
    {"id":"digraphs","title":"Two letters, one sound","unlocks":2,"words":["duck","ship"]}
    "The du[ck] was ho[pp]ing on a [sh]ip, Zed."

## From a passage to listed words

Many of a passage's unknown words are a listed word and a suffix. A tutor can have those drafted:

    curl -s $at/drafts -H "Authorization: Bearer $tutor" \
      --json '{"passage": "The ducks shopped. Zed fished."}' > drafts.json
    jq -c '.unknown[]' drafts.json

It prints each unknown word, the most frequent first, with up to 8 drafts:

    {"spelling":"ducks","count":1,"drafts":[{"sounds":"D AH K S","base":"duck","suffix":"-s","rule":null}]}
    {"spelling":"shopped","count":1,"drafts":[{"sounds":"SH AA P T","base":"shop","suffix":"-ed","rule":"double_consonant"}]}
    {"spelling":"zed","count":1,"drafts":[]}
    {"spelling":"fished","count":1,"drafts":[{"sounds":"F IH SH T","base":"fish","suffix":"-ed","rule":null}]}

**Read them over, since spelling can't settle every word.** If "wick" is listed, "wicked" is drafted like
"kicked", as W IH K T. Nothing has been saved yet. The answer's `ready` has an entry for each word with
just one draft, up to 1,000 of them. Mend or remove any that's wrong, and list them:

    jq -c '{words: .ready}' drafts.json | curl -s $at/words -H "Authorization: Bearer $tutor" --json @-

Then draft the passage again, to see what's left. Choose for a word with several drafts, and type the
sounds of one with none. A new word can be the base of more drafts, as "zed" would be for "zeds".

A suffix is drafted with each of its sounds, unless it has a setting. The sample course has settings for
-s and -ed, in sample/suffix-sounds/. This is why "ducks" had only one draft:

    curl -s -X PUT $at/suffix-sounds/-s -H "Authorization: Bearer $tutor" \
      --json '{"after": {"P": "S", "T": "S", "K": "S", "F": "S", "TH": "S"}, "otherwise": "Z"}'

## Running it

- **Set a memory limit,** as in `STET_MEMORY=2G`. Otherwise the limit is all that the container or the
  machine has, and replies that clients never read can hold a quarter of it.
- **To get a new head tutor,** restart with a new `HEAD_TUTOR` and `HEAD_TUTOR_PASSWORD`. The name can't
  be a member's, or one that `HEAD_TUTOR` has had before. Any earlier head tutor keeps the role until
  they're dismissed.
- **To shut out a head tutor,** who has left or whose password was stolen:
  1. Get a new head tutor, as above, unless there's already one who was added later. Head tutors who were
     added by a build that couldn't dismiss them are all equal, so one of those won't do.
  2. Log in as the new one, and find the old one's id in `GET /members`.
  3. Send `DELETE /tutors/:member` with that id. They're an ordinary member at once, and stay one even if
     `HEAD_TUTOR` names them again.
  4. Look over who else has `is_tutor` in `GET /members`, since anyone they appointed is still a tutor.
- **A student who forgets their password** joins again under a new name. A tutor finds both ids in
  `GET /members`, reads the old account's `GET /students/:student/lessons`, and records those lessons
  for the new one. That credits each lesson as it is now, so first teach anything that's been added to
  it since. The old account and its record stay.
- **Recording a lesson again only adds to the student's copy,** which gets the lesson's present title and a
  new `at`. So does recording one that has a deleted lesson's id. If the copy would then have over 200 items,
  it gets 409 and nothing changes. To remove something, take the lesson back and record it afresh.
- **A rename rewrites every student's copy of the lesson in one save,** and other writes wait for it. For
  4,000 students that takes about 0.1 s with a lesson of nine patterns, and 0.7 s with one of 200. It's
  refused, and changes nothing, if it needs over 2 s of CPU time, 256 MiB of memory, or the 64 MiB that the
  store saves at once. The largest possible lesson reaches that last at a little over 1,000 students, and
  the largest copies that recording again can build up reach it at about 400.
- **A server from before suffix settings** keeps its data, and starts with none. Back the data up first if
  you may go back, since the older build refuses data that has them.

## The report

| Field | Has |
|-|-|
| `share` | How many words are `readable`, `needs_teaching` and `unknown`, and the readable `percent`, rounded down. That's null if there are no words. |
| `next_lesson` | The lesson that `unlocks` the most words, and those `words`. It's null if no single lesson unlocks any. |
| `to_teach` | Each untaught pattern or rule, how many `words` need it, the first `lesson` that teaches it, or null, and whether it's `in_course`. |
| `words` | Each different word's `spelling`, `count`, `verdict` and `needs`. |
| `pieces` | The passage, cut up. Each piece has its `text` and a `mark`: `taught`, `taught_whole`, `needs_teaching`, `unknown` or `between_words`. Where they apply, it has its `word` (a place in `words`), `sounds` and `needs`. |

**An entry of `to_teach` whose `in_course` is false is a guess.** The course has no pattern for those letters
and sounds, so the server has paired up what was left over, as with p saying AH in "apple". Don't teach it.
A tutor should add the real pattern, such as le for AH L. `in_course` is always true for a suffix rule.

A word that's hyphenated at the end of a line is one word, and the break stays in the piece of the
letter before it. The text can't say whether that hyphen was the printer's or the author's, so the two
sides are always joined. "Well-fed", broken at its hyphen, is "wellfed", which is unknown unless it's
listed.

## How a word is split

A word's suffixes come off first. The rest gets the split with the fewest unexplained letters and sounds,
and then the fewest patterns. Of those that are still equal, it's **the one whose patterns that end in e
span the fewest consonants.** So "paper" has er and not a_e, and "table" has le, which spans one
consonant where a_e would span two. In "nose", se and o_e both span one, and the silent e wins.

That rule goes by letters, and knows nothing of syllables. So an e that really is silent can be given to
a pattern that happens to fit: "taste" loses its a_e if the course has te as T, and so does "James" if
it has es as Z. `GET /words/:word` shows the split, and a word that's split wrongly can be taught whole.

Nothing is built on a word that's a listed word and -s, so "teasing" is "tease" and -ing, and never "teas"
and -ing. For "newsy" to come from "news", list "news" with `may_have_suffix` set to false.

## Known limits

- A word that's broken across pages is two words, and "US" is read as "us".
- A silent letter counts wherever it stands, so wr is a safer pattern than a silent w.
- A suffix is found only if its base is listed.
- Two members' names can look alike, and a deleted lesson can't be recorded for a new account.

## Routes

Bodies are JSON, and callers send the token from `/join` or `/login` as a bearer token. Anyone may
join, as a student. `:student` is a member's id, or `me`. sample/ has examples of the course's bodies.

| Who | Route | Body or purpose |
|-|-|-|
| Anyone | `POST /join`, `POST /login` | `{name, password}` |
| Anyone | `GET /healthz` | |
| A member | `POST /logout`, `DELETE /me` | Leaving needs `{password}` ten minutes after logging in. |
| That student, or a tutor | `POST /students/:student/check` | `{passage}` |
| That student, or a tutor | `GET /students/:student/lessons` | What they've been taught |
| A tutor | `PUT`, `DELETE /students/:student/lessons/:lesson` | Records a lesson as taught, or takes that back |
| A tutor | `POST /words` | `{words: [{spelling, sounds, may_have_suffix}]}` adds or replaces words |
| A tutor | `POST /drafts` | `{passage}` gives drafts for its unknown words, and saves nothing |
| A tutor | `GET`, `DELETE /words/:word` | `GET` shows how the word is split |
| A tutor | `POST /patterns` | `{patterns: [{letters, sounds}]}` sets all that those letters can say |
| A tutor | `DELETE /patterns/:letters` | |
| A tutor | `PUT /suffix-rules/:rule` | `{suffixes}`, for `double_consonant`, `drop_e` or `y_to_i` |
| A tutor | `PUT`, `DELETE /suffix-sounds/:suffix` | `{after, otherwise}` sets what the suffix says after a base's last sound |
| A tutor | `PUT`, `DELETE /lessons/:lesson` | `{title, position, teaches}`. The id is up to 64 of a-z, 0-9 and `-`. |
| A tutor | `POST /lessons/:lesson/rename` | `{id}` changes the lesson's id, in the course and in every student's record. It gets 409 if another lesson has that id, or a record still has it from a deleted one. |
| A tutor | `GET /lessons`, `/suffix-rules`, `/suffix-sounds` | |
| A tutor | `GET /words`, `/patterns`, `/members` | In pages, by `?limit=` and `?from=` the last page's `next` |
| A head tutor | `PUT`, `DELETE /tutors/:member` | Appoints or dismisses a tutor, by id. That may be an earlier head tutor, and gets 403 for a later one. |

`sounds` is a list of alternatives, each of which is symbols with a space between them, in any
notation: `["R IY D", "R EH D"]`. In a pattern, `""` is silent. A pattern's letters are written like
`sh`, like `a_e` for a vowel with a silent e, or like `-ing` for a suffix.

## What's proved, and what's only tested

A word's *split* is how its letters and sounds are divided into patterns. Finding a passage's words and
choosing their splits are only tested, so a badly split word can still be called readable. Given those
words and splits, these are proved for every passage and course:

- The pieces join back into exactly the passage.
- A word is called readable exactly when it's listed and was taught whole, or had all its patterns
  and suffix rules taught with those sounds. Its `needs` are exactly the ones that weren't.
- A word is called unknown exactly when its spelling isn't on the list.
- A word that's unknown or was taught whole is one piece. Any other has a piece for each part of its
  split, with that part's letters and sounds, marked with just what's untaught in it. So every word
  that can't be read has a marked piece. Each piece's `word` points to its own word.
- `words` has each of the passage's words once, with how often it comes, and no others.
- The share counts each word under its own verdict. Its percent is rounded down, so it's 100 only if
  every word is readable.
- No lesson in the course unlocks more words than the suggested one, none at an earlier position
  unlocks as many, and one is suggested if any unlocks a word. Its `words` are exactly those that it
  would make readable. Once it's recorded, with the course unchanged, those words are readable, and so is
  each that was readable before.
- `to_teach` has just what the words need, most needed first. Each comes once, with its count, its
  first lesson, and whether the course has that pattern with those sounds.
- Drafting gives as `unknown` just the words that any student's check calls unknown, with the same
  counts, most frequent first. Each entry in `ready` is an unlisted word with the sounds of its only draft.

Proved about the stored data. These trust sign-in and the store's library. That only a head tutor
appoints and dismisses tutors, which head tutors can dismiss which, and that a dismissal also refuses a
request that's under way, are only tested.

- A check is of the passage that was sent, against exactly what the named student's record holds. That
  it's given the store's latest course and records is only tested.
- On every route, a passage is checked or drafted only once it has had its turn in the queue. That the
  queue's limit is low enough to leave memory for others is only tested.
- Only its student or a tutor can open a record. When a student asks for one, the lessons or the refusal
  that they get don't depend on anyone else's record. The proof doesn't cover the lessons' order, the
  rest of the reply, or how long it takes.
- On every route, only a tutor changes the course, adds to a record, or changes someone else's. That a
  student can delete from their own record only by leaving is tested, and not proved.
- On every route, a student's copy of a lesson gains just what the lesson holds when it's recorded, and loses
  nothing unless the whole copy is removed. Only a rename moves it to another id. Recording a lesson changes
  no other copy.
- A rename moves the lesson and every student's copy of it to the new id, as they were, and changes
  nothing else. So nobody gains or loses anything that they were taught. It's refused, with nothing
  changed, if the lesson isn't in the course, or another lesson has the new id in the course or in a
  record. That the route renames the lesson it was asked to, to the id that was sent, is only tested.

The proofs are about the answers that are given, and don't say that a request can't panic or run out
of time.

Checked on every call:

- A split has all of its word's letters and sounds in order, and each piece has its pattern's sounds
  and letters. Letters differ only before a suffix, by a rule that the split names. A pattern like
  `a_e` has consonants and then its e, unless a suffix dropped that.
- A draft names the base, suffix and rule that the splitter's own search finds for those sounds.
- A lesson teaches only what's in the course, a setting uses only its suffix's sounds, and the course and
  records stay within their limits.

Only tested:

- Finding a passage's words, their breaks and their spellings, and which accents belong to a letter.
- That breaking words across lines changes nothing in the report but the pieces' text.
- That the best split is chosen. On generated words of up to six letters, it's compared with the best
  of every possible split, counting unexplained letters and sounds, then patterns, then ties. Generated
  words like "paper", "table" and "nose" are also compared with the patterns that they were built from.
- Finding suffixes, which is compared with adding each suffix to each word of a generated list, and
  that a suffix neither hides a vowel team nor follows -s.
- Which drafts a word has, and that it's split as its draft said once it's listed. On generated courses,
  that's compared with listing the word with each possible pronunciation, and reading its split.
- That settings change no report, that `unknown` has no repeats and settles ties by first appearance, and
  that `ready` misses no word within its limits and can be sent as it is.
- Writing the report as JSON, and the order of lessons at the same position.
- That recording a lesson and taking it back change the right record, that records survive crashes
  and disk faults, and that no route's reply tells one student about another's lessons.
- That a rename is saved whole or not at all, despite crashes, disk faults and other tutors' requests.
- The largest sizes, and that a student is still served during a flood of long checks. With a full
  course, 20,000 different words take about a second and a half. Drafting as many takes about three seconds
  with the longest sounds, when the answer is 140 MB and the server needs about 500 MB. The largest
  record, of 170 MB, is read and checked by slow/largest_record.py, which is run by hand.
