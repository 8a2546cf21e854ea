# Reviews

## 2027-01-08, of 981d480

Everything below was seen on the built server. Each case starts from the sample course.

### Bugs, worst first

**1. The next lesson can promise a word that it doesn't unlock, and taking it makes other words unreadable.**

- Input: Record first-sounds and digraphs for Bob. Add the pattern wh (W) and the word "whack" (W AE K).
  Save digraphs again, with wh added and ck taken out. Bob checks "whack duck". Record the lesson that he's
  told to take, and check again.
- Right answer: Once the suggested lesson is recorded, its `words` are readable. If it wouldn't do that, it
  isn't said to unlock them. README.md called this proved: "Its `words` are exactly those that it would make
  readable."
- What it did: The first check is 50%, and suggests digraphs, which unlocks 1 word, "whack". After digraphs
  is recorded, the check is 0%. Both "whack" and "duck" need ck, and nothing warned that Bob would lose it.
  NOTES.md says that recording a lesson again replaces the copy, but the advice doesn't fit that rule.

**2. "Teasing" and "pleased" are called readable, as "tea" and "plea" with the suffix -s in the middle.**

- Input: Add the pattern se (Z). List "tea" (T IY), "teas" and "tease" (both T IY Z), and "teasing"
  (T IY Z IH NG). List "plea", "pleas", "please" and "pleased" likewise. Record first-sounds, heart-words,
  suffixes and vowel-teams for Ann. She checks "tease teasing please pleased".
- Right answer: All four need teaching. "Teasing" is "tease" and -ing, and Ann has had neither se, nor s as
  Z, nor dropping an e. SPEC.md counts a word only if all of its patterns were taught. The server gives
  that answer for "teasing" if "teas" isn't listed.
- What it did: 50%, with "tea[se] teasing plea[se] pleased". `GET /words/teasing` shows t, ea, -s, -ing.
  "Browsing" (brow, -s, -ing) and "lapsed" (lap, -s, -ed) are split the same way, so a full dictionary
  will have more. This follows the order in NOTES.md, where a suffix that needs no rule comes first, but
  no tutor would split them so. Turning off `may_have_suffix`, on "teasing" or on "teas", still doesn't
  give "tease" and -ing.

### For the owner to decide

These follow NOTES.md or README.md, but could hurt someone.

- **Should a new lesson be able to take a deleted lesson's id while records have it?** Record doubling for
  Cy, delete it, and save an unrelated lesson as doubling. Renaming that to "other" gives Cy a lesson with
  the id "other", which he never had. Recording "other" for him then erases that he was taught doubling,
  with no warning. A rename to such an id gets 409, but `PUT /lessons/:lesson` allows it.
- **Should a word that's broken across two pages be one word?** With "satin" listed, "sat-\nin" needs
  teaching for Ann. With a form feed or a blank line too, as in "sat-\n\fin" from a PDF, it's "sat" and
  "in", and she's told 100%.
- **Should an acronym or a symbol count as readable?** "US" is readable once "us" is, and "a cat & a dog"
  is 100%.
- **Is reading over `ready` enough of a guard?** It offers "toed" as T UW D, from "to", and "wicked" as
  W IH K T once "wick" is listed. They look just like the right entries.

### Tried, with nothing found

- Text: the empty passage, apostrophes, dashes, line breaks, accents, invisible and control characters,
  other scripts and invalid UTF-8. The pieces always joined back.
- About 94,000 generated words on random courses, with stacked suffixes and all three rules. None made a
  check fail. About 34,000 drafts were listed, and each was split with its draft's suffix and rule.
- A stranger and another student on the records and on tutors' routes, a dismissed tutor repeating a
  request, dismissing the head tutor, rejoining under a freed name, and paging each list.
- Renames with odd ids and bad bodies. About 600 renames, three at a time, as students checked and left,
  with ten kills of the server. The course and the records always agreed.
- A record of 1,000 of the largest lessons in a course of 500: listing, checking, renaming and leaving each
  took under a second. 64 checks at once were all answered.
- A second server on the same data, and a journal cut in half, were both refused at the start. Data reached
  through a link worked.
