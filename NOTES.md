# Notes

## Open questions about the spec

- **Is "hopping" unknown when only "hop" is listed?** Here, yes. The spec says that words missing
  from the list are unknown, and guessing would make "herring" out of "her". A suffix rule explains
  how a listed word is built from another listed word.
- **What about a word with two pronunciations, such as "read"?** The service can't tell which one
  the passage means, so the word is readable only once all of them are, or it's taught whole.
- **Is "coming" readable when "come" was taught whole?** Here, no. It wasn't itself taught whole,
  and its o wasn't taught with that sound.
- **Is "the next lesson" any lesson, or the next in order?** Here it's whichever single lesson
  unlocks the most words. The sequence settles a tie.
- **Do repeated words count each time?** Here, yes, both in the share and for the next lesson.
- **Does each tutor have their own course?** Here a server is one tutoring practice. Its tutors
  share one course, and see every student.

## Rules that must always hold

1. I'm never told that I can read a word unless I was taught it whole, or was taught every pattern
   in it with the sounds that it has in that word.
2. A word that isn't on the list is marked unknown, and is never guessed at.
3. The marked pieces join back into exactly the passage that I sent.
4. The share is the part of the passage's words that I can read, and is 100% only if I can read
   them all.
5. No other lesson would unlock more of the passage than the one that I'm told to take next.
6. Only a tutor changes the course or what I've been taught, and editing a lesson never credits me
   with something that I wasn't taught.
7. Only I and the tutors can see what I've been taught.

## Other rules
