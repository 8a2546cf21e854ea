// Cuts a passage into marked pieces.
import json { Json }
import ./align { Part }
import ./lessons { Skill }
import ./split_check
import ./verdict { SplitWord }
import ./writing

// `between_words` is spaces and punctuation.
pub type Mark = taught | taught_whole | needs_teaching | unknown | between_words

// `word` is the place in the report's list of the word that this piece is part of.
pub data Piece is Json {
  text: Text,
  mark: Mark,
  word: Int? = none,
  sounds: Text? = none,
  needs: List<Skill>? = none,
}

pub spec fn joined(pieces: [Piece]) -> [u8] { pieces.flat_map(piece => piece.text.bytes) }

// A word that's unknown or was taught whole is one piece. Any other has a piece for each part of
// the split that's shown.
pub spec fn marks_word(pieces: [Piece], word: SplitWord, place: Int, known: Set<Skill>) -> Bool {
  if word.splits.is_empty() { return is_one_piece(pieces, :unknown, place) }
  if known.has(:whole_word(word.spelling)) { return is_one_piece(pieces, :taught_whole, place) }
  any at, parts in word.splits {
    is_shown(word, at, known) and marks_parts(pieces, parts, place, known)
  }
}

pub spec fn is_one_piece(pieces: [Piece], mark: Mark, place: Int?) -> Bool {
  pieces is [piece]
    and piece.mark == mark
    and piece.word == place
    and piece.sounds is none
    and piece.needs is none
}

// That's the first split that the student can't read yet, or the first of all if there's none.
spec fn is_shown(word: SplitWord, shown: Int, known: Set<Skill>) -> Bool {
  shown == (word.splits.find_where(parts => not is_all_taught(parts, known)) else 0)
}

spec fn is_all_taught(parts: [Part], known: Set<Skill>) -> Bool {
  every part in parts { verdict.is_taught(part, known) }
}

spec fn marks_parts(pieces: [Piece], parts: [Part], place: Int, known: Set<Skill>) -> Bool {
  pieces.size == parts.size
    and every at, part in parts { marks_part(pieces[at], part, place, known) }
    and if lines_up(joined(pieces), parts) { is_cut_by(pieces, parts) }
}

// Each piece has as many of the written letters as its part has, so no mark slips onto a neighbor.
spec fn is_cut_by(pieces: [Piece], parts: [Part]) -> Bool {
  pieces.size == parts.size and every at, part in parts {
    writing.letter_count(pieces[at].text) == part.letters.char_count()
  }
}

spec fn lines_up(written: [u8], parts: [Part]) -> Bool {
  writing.letter_count(written) == parts.sum(part => part.letters.char_count())
}

// So the `if` in `marks_parts` leaves out no word that has a spelling, even if it's broken.
pub proof fn a_word_lines_up_with_its_split(
  written: Str,
  spelling: Text,
  parts: [Part],
  pronunciation: Str,
) {
  require writing.spelling_of(writing.without_breaks(written)) == spelling,
    split_check.is_faithful(parts, spelling, pronunciation)
  claim lines_up(written, parts)

  joining_keeps_the_count(parts)
}

proof fn joining_keeps_the_count(parts: [Part]) {
  claim parts.map(part => part.letters).join("").char_count()
    == parts.sum(part => part.letters.char_count())
}

spec fn marks_part(piece: Piece, part: Part, place: Int, known: Set<Skill>) -> Bool {
  is_taught = verdict.is_taught(part, known)
  piece.word == place
    and piece.sounds == part.sounds
    and piece.mark == (if is_taught { Mark.taught } else { Mark.needs_teaching })
    and (piece.needs is none) == is_taught
    and every skill: Skill {
      piece.asks_for(skill) == (verdict.takes(part, skill) and not known.has(skill))
    }
}

pub spec fn Piece.asks_for(self, skill: Skill) -> Bool {
  @needs is some(needs) and needs.has(skill)
}

pub fn mark_word(written: Str, word: SplitWord, place: Int, known: Set<Skill>) -> List<Piece> {
  claim joined(result) == written.bytes
  claim marks_word(result, word, place, known)

  // The harm: a student can't read a word and no letter of it is marked, or is sent to learn
  // something that wouldn't help with it.
  claim verdict.can_read(word, known)
    == every piece in result { piece.mark is :taught | :taught_whole }
  claim every piece in result {
    every skill: Skill {
      if piece.asks_for(skill) { verdict.lacks(word, known, skill) }
    }
  }

  if word.splits.is_empty() {
    return [Piece { text: written, mark: :unknown, word: place }]
  }

  if word.is_taught_whole(known) {
    return [Piece { text: written, mark: :taught_whole, word: place }]
  }

  // Of several pronunciations, the one to show is one that the student can't read yet.
  hard =
    word.splits.find_where(parts => parts.any(part => not verdict.needs_of(part, known).is_empty()))
  mark_parts(written, word.splits[hard else 0], place, known)
}

fn mark_parts(written: Str, parts: [Part], place: Int, known: Set<Skill>) -> List<Piece> {
  require not parts.is_empty()
  claim joined(result) == written.bytes
  claim marks_parts(result, parts, place, known)

  var pieces = List<Piece>(), rest = written
  for at, part in parts[..parts.size - 1] {
    invariant joined(pieces) + rest.bytes == written.bytes
    invariant pieces.size == at
    invariant every done, piece in pieces { marks_part(piece, parts[done], place, known) }
    invariant if lines_up(written, parts) {
      is_cut_by(pieces, parts[..at]) and lines_up(rest, parts[at..])
    }

    size = writing.letters_size(rest, part.letters.char_count())
    pieces.push(mark_part(rest[..size], part, place, known))
    rest = rest[size..]
  }

  pieces + [mark_part(rest, parts[parts.size - 1], place, known)]
}

fn mark_part(text: Str, part: Part, place: Int, known: Set<Skill>) -> Piece {
  claim result.text == text
  claim marks_part(result, part, place, known)

  needs = verdict.needs_of(part, known)
  if needs.is_empty() {
    return Piece { text, mark: :taught, word: place, sounds: part.sounds }
  }

  Piece { text, mark: :needs_teaching, word: place, sounds: part.sounds, needs }
}
