# Notes

## Rules that must always hold

1. I'm never told that I can read a word unless I was taught it whole, or was taught every pattern
   in it with the sounds that it has in that word.
2. A word that isn't on the list is marked unknown, and is never guessed at.
3. The marked pieces join back into exactly the passage that I sent, breaks and all.
4. The share is the part of the passage's words that I can read, and is 100% only if I can read
   them all.
5. No other lesson would unlock more of the passage than the one that I'm told to take next.
6. Only a tutor changes the course or what I've been taught, and editing a lesson never credits me
   with something that I wasn't taught.
7. Only I and the tutors can see what I've been taught.
8. Breaking a word across lines never changes my share, my words and their verdicts, what I need to
   be taught, or my next lesson.
9. If a tutor lists a draft, and changes nothing else, the word is split with the very base, suffix and
   rule that the draft named.
10. Neither drafts nor suffix settings change my report. A word stays unknown until a tutor lists it.
11. Drafting gives as `unknown` just the words that a check calls unknown, so `ready` never offers to
    replace a listed word.
12. A rename happens for the course and for every student together, or not at all. One that's refused
    changes nothing.
13. A rename never changes what I've been taught, or when. I have the lesson under its new id just if I
    had it under the old one.
14. Recording a lesson never takes away anything that I was taught, and credits me only with what it
    teaches. Once my next lesson is recorded, the words that it promised are readable.
15. A dismissed head tutor can see nobody else's record, and change nothing in the course.

## Other rules

These are the ones that neither SPEC.md nor README.md gives.

### Words in a passage

- Words are runs of letters and numbers, with apostrophes or breaks between them. Other hyphens part
  words, and soft hyphens don't. Symbols such as &, $ and % aren't words, so a passage that has them can be
  100% readable. Numbers such as 2, ½ and Ⅳ, and words with a ligature such as "ﬁ" or a footnote's ², are
  unknown unless they're listed.
- Case, curly apostrophes and the way an accent is encoded don't matter in a spelling, and ‘, ‛, ´, ′, ＇ and a
  backtick count as apostrophes between two letters. Case is changed a letter at a time, so "STRASSE" isn't
  "straße", nor "ΟΔΟΣ" "οδος". A letter whose accents don't combine with it into one character can't be
  listed, which rules out most Hindi words.
- A break is one hyphen (-, U+2010 or a soft hyphen), any spaces and tabs, one line ending (LF, CR LF or
  CR), and any spaces and tabs. It comes straight after a letter or number, with its accents and any soft
  hyphen or other invisible character that belongs to it, and straight before another, so never beside an
  apostrophe. It's no part of a spelling, even an unknown word's, and doesn't count toward the 48 letters.
  The course's routes refuse a spelling that has one.

### Splits

- A tie that README.md's preferences leave is settled from the start of the word: the longer pattern first,
  `a_e` before `a`, then the sounds in the tutor's order, and last an unexplained letter, with as few sounds
  as it can have.
- A suffix that needs no rule never cuts an ee, so "weed" isn't built from "we". Nor does it cut ae,
  ie, oe, ue or ye if the word up to that e is listed with the same sounds, so "pies" isn't from "pi".
- If a word could be built in several ways, one that needs no rule comes first, then doubling, drop e
  and y to i, and then the longer suffix. An e is dropped only after a consonant or a u. If that e
  has a sound of its own, the word is split as if it had no suffix.

### Reports

- Teaching "come" whole doesn't make "coming" readable.
- A suffix and a suffix rule are taught separately, and "hopping" needs both. The rule is marked on
  the letters that it changed, or on the suffix if it dropped an e.
- A word with several pronunciations needs them all, unless it's taught whole. It's marked by the first
  that the student can't read yet.
- A repeated word counts each time, in the share and in choosing the next lesson.
- The next lesson is suggested even if recording it would get 409, because the copy or the record is full.

### Drafts

- A draft is a pronunciation with which an unknown word would be split as a listed base and one suffix.
  That base may have suffixes of its own. A spelling that can't be listed has no drafts, and no draft has
  more than 48 sounds.
- A draft is left out if its suffix's setting gives another sound, or if it uses no rule though its base
  should have doubled. Both are asked of the split that the word would really get, so those sounds aren't
  then drafted from a second base. Only the letters a to z count as consonants.
- A suffix's setting needs both `after` and `otherwise`. The suffix and the sounds that it's given have to be
  in the course, and can't be removed while the setting uses them.
- `ready` stops at the last word that fits in the 1 MB that `POST /words` takes, so it can be sent unchanged.
- Words have drafts even when the word list is full. Listing them gets 409 until a tutor makes room.

### Accounts and limits

- A new member can take any free name. Only they can delete their account, which deletes its record. Even
  the last head tutor may leave.
- A batch of words or patterns is saved whole or not at all, and can't name the same one twice.
- The limits are 100,000 bytes in a passage; 250,000 words, 5,000 to a batch, each of up to 48
  letters and 4 pronunciations of 48 sounds; 5,000 groups of up to 8 letters, each with 16
  alternatives; 100 keys in a setting's `after`; 500 lessons of 200 items; and 1,000 lessons in a record,
  of 200 items each. A body may be 1 MB for words, 512,000 bytes for a setting, and 64 KiB for the rest
  of the course.
- Checks and drafts share one queue, and take turns once 450,000 bytes of passages are being read, or
  200,000 for one member. One that has waited 20 seconds gets 429 `busy`. A member's 17th request at once
  gets 429 too.
