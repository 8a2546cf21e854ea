# Reviews

## 2027-01-08, of 981d480

Everything below was seen on the built server. Each case starts from the sample course.

### Bugs, worst first

**1. The next lesson can promise a word that it doesn't unlock, and taking it makes other words unreadable.**

- Input: Record first-sounds and digraphs for Bob. Add the pattern wh (W) and the word "whack" (W AE K).
  Save digraphs again, with wh added and ck taken out. Bob checks "whack duck". Record the lesson that he's
  told to take, and check again.
- Right answer: Once the suggested lesson is recorded, its `words` are readable. If it wouldn't do that, it
  isn't said to unlock them. README.md called this proved: "Its `words` are exactly those that it would make
  readable."
- What it did: The first check is 50%, and suggests digraphs, which unlocks 1 word, "whack". After digraphs
  is recorded, the check is 0%. Both "whack" and "duck" need ck, and nothing warned that Bob would lose it.
  NOTES.md says that recording a lesson again replaces the copy, but the advice doesn't fit that rule.

**2. "Teasing" and "pleased" are called readable, as "tea" and "plea" with the suffix -s in the middle.**

- Input: Add the pattern se (Z). List "tea" (T IY), "teas" and "tease" (both T IY Z), and "teasing"
  (T IY Z IH NG). List "plea", "pleas", "please" and "pleased" likewise. Record first-sounds, heart-words,
  suffixes and vowel-teams for Ann. She checks "tease teasing please pleased".
- Right answer: All four need teaching. "Teasing" is "tease" and -ing, and Ann has had neither se, nor s as
  Z, nor dropping an e. SPEC.md counts a word only if all of its patterns were taught. The server gives
  that answer for "teasing" if "teas" isn't listed.
- What it did: 50%, with "tea[se] teasing plea[se] pleased". `GET /words/teasing` shows t, ea, -s, -ing.
  "Browsing" (brow, -s, -ing) and "lapsed" (lap, -s, -ed) are split the same way, so a full dictionary
  will have more. This follows the order in NOTES.md, where a suffix that needs no rule comes first, but
  no tutor would split them so. Turning off `may_have_suffix`, on "teasing" or on "teas", still doesn't
  give "tease" and -ing.

### For the owner to decide

These follow NOTES.md or README.md, but could hurt someone.

- **Should a new lesson be able to take a deleted lesson's id while records have it?** Record doubling for
  Cy, delete it, and save an unrelated lesson as doubling. Renaming that to "other" gives Cy a lesson with
  the id "other", which he never had. Recording "other" for him then erases that he was taught doubling,
  with no warning. A rename to such an id gets 409, but `PUT /lessons/:lesson` allows it.
- **Should a word that's broken across two pages be one word?** With "satin" listed, "sat-\nin" needs
  teaching for Ann. With a form feed or a blank line too, as in "sat-\n\fin" from a PDF, it's "sat" and
  "in", and she's told 100%.
- **Should an acronym or a symbol count as readable?** "US" is readable once "us" is, and "a cat & a dog"
  is 100%.
- **Is reading over `ready` enough of a guard?** It offers "toed" as T UW D, from "to", and "wicked" as
  W IH K T once "wick" is listed. They look just like the right entries.

### Tried, with nothing found

- Text: the empty passage, apostrophes, dashes, line breaks, accents, invisible and control characters,
  other scripts and invalid UTF-8. The pieces always joined back.
- About 94,000 generated words on random courses, with stacked suffixes and all three rules. None made a
  check fail. About 34,000 drafts were listed, and each was split with its draft's suffix and rule.
- A stranger and another student on the records and on tutors' routes, a dismissed tutor repeating a
  request, dismissing the head tutor, rejoining under a freed name, and paging each list.
- Renames with odd ids and bad bodies. About 600 renames, three at a time, as students checked and left,
  with ten kills of the server. The course and the records always agreed.
- A record of 1,000 of the largest lessons in a course of 500: listing, checking, renaming and leaving each
  took under a second. 64 checks at once were all answered.
- A second server on the same data, and a journal cut in half, were both refused at the start. Data reached
  through a link worked.

## 2027-01-08, a second review, of e8a3655

The code is the same as above, so those bugs still stand. Everything below was seen on the built server.
Each case starts from the sample course.

### Bugs

**3. The e of "paper", "tiger" and "over" is taken for a silent e, so students get the wrong verdict both ways.**

- Input: Add the pattern er (ER), and let r say ER as well as R. That's the pattern that `GET /words/fire`
  shows as missing for "fire" (F AY ER). List "paper" (P EY P ER), "tiger" (T AY G ER) and "over" (OW V ER).
  Ann has had first-sounds, silent-e, and a lesson with r as ER. Bob has had first-sounds, and a lesson with
  er, a as EY, i as AY and o as OW. Each checks "paper tiger over".
- Right answer: 0% for Ann, and 100% for Bob. "Paper" is p, a, p, er, and has no silent e. Ann has had neither
  er nor that a, and SPEC.md counts a word only if all of its patterns were taught. Bob has had them all, and
  does get 100% if r can't say ER.
- What it did: Ann gets 100%, though "her" needs teaching for her. Bob gets 0%, with "p[a]p[e][r]", and is told
  that he needs a_e, i_e, o_e and r as ER. `GET /words/paper` shows p, a_e, p, a silent e, and r. "Open",
  "label" and "table" are split the same way once n can say AH N and l can say AH L, though the course has en,
  el and le. This follows the tie rule in NOTES.md, but no tutor would split them so, and turning off
  `may_have_suffix` doesn't change it.

### For the owner to decide

These follow NOTES.md or README.md, but could hurt someone.

- **Should a word be readable without its suffix, because its base isn't listed?** List "rolled" (R OW L D).
  With first-sounds, digraphs and silent-e it's 100%, as r, o_e, ll, d. Once "roll" is listed, it's 0%, and
  needs o as OW and -ed.
- **Should a silent letter count wherever it stands?** Add a silent e for "give" and a silent w for "wrap".
  A student who has had those, first-sounds, a as EY and o as OW gets 100% for "great steak snow", with no
  vowel team taught.
- **Should "lived" be readable when "live" isn't?** List "live" (L IH V), "lives" and "lived". With
  first-sounds, suffixes and silent-e, the marks are "liv[e] liv[e]s lived".
- **Should a student be shown patterns that the server made up?** With every sample lesson taught, "apple
  little school", once listed, is marked "ap[p]l[e] lit[t]l[e] sc[hoo]l". `to_teach` says that p says AH, t says
  AH and hoo says UW. Their `lesson` is null, as it is for a real pattern that no lesson teaches yet.
- **Should there be a way to shut out a head tutor?** One who has left the practice, or whose password was
  stolen, keeps their access to every record. A new head tutor gets 403 for dismissing them. Restarting with
  a new `HEAD_TUTOR_PASSWORD` leaves the old one working.
- **Should a forgotten password cost a student their deleted lessons?** Record digraphs for Fay, and delete it
  from the course. Copying her record as README.md says gets 404 for it, so "duck" goes from 100% to 0%.
- **Should look-alike names be allowed?** A stranger can join as "аnn", with a Cyrillic а, beside "ann". A tutor
  picks a student from `GET /members` by name.

### Tried, with nothing found

- Data from the builds at 353e983 and c6ff98d, after a stop and after a kill. Reports were the same, and a rename
  moved the old records, even one that was written after going back to the older build.
- Writes refused by a limit on file size. The batch got 507, and a restart had just the batches that got 200.
- About 3,000 edits to a list of 240,000 words, during long checks. No report mixed two versions of the list.
- A class of 120 checking 3,000 words each at once was answered in under 2 seconds. Floods of 600 callers got some
  503s from the server library, and a student who checked during floods of 1,000-word passages was always served.
- About 133,000 of Unicode's letters and numbers, each checked, listed and paged as a word. 63 can't be listed,
  since they're invisible or their accents don't combine. Every space, control and format character as a sound.
- Passages of about 100,000 bytes that are one word, or all accents, apostrophes, breaks or soft hyphens.
- Misspelled, repeated and null JSON fields, altered member ids, repeats under an `Idempotency-Key`, demoting the
  head tutor by appointing them, and a student's name as `HEAD_TUTOR`.
- No passage, password or token was in the log, or in plain text in the data.
