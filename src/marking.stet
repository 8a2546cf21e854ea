// Cuts a passage into marked pieces.
import json { Json }
import ./align { Part }
import ./lessons { Skill }
import ./verdict { SplitWord }
import ./writing

// `between_words` is spaces and punctuation.
pub type Mark = taught | taught_whole | needs_teaching | unknown | between_words

// `word` is the place in the report's list of the word that this piece is part of.
pub data Piece is Json {
  text: Text,
  mark: Mark,
  word: Int? = none,
  sounds: Text? = none,
  needs: List<Skill>? = none,
}

pub spec fn joined(pieces: [Piece]) -> [u8] { pieces.flat_map(piece => piece.text.bytes) }

pub fn mark_word(written: Str, word: SplitWord, place: Int, known: Set<Skill>) -> List<Piece> {
  claim joined(result) == written.bytes

  if word.splits.is_empty() {
    return [Piece { text: written, mark: :unknown, word: place }]
  }

  if word.is_taught_whole(known) {
    return [Piece { text: written, mark: :taught_whole, word: place }]
  }

  // Of several pronunciations, the one to show is one that the student can't read yet.
  hard =
    word.splits.find_where(parts => parts.any(part => not verdict.needs_of(part, known).is_empty()))
  mark_parts(written, word.splits[hard else 0], place, known)
}

fn mark_parts(written: Str, parts: [Part], place: Int, known: Set<Skill>) -> List<Piece> {
  require not parts.is_empty()
  claim joined(result) == written.bytes

  var pieces = List<Piece>(), rest = written
  for part in parts[..parts.size - 1] {
    invariant joined(pieces) + rest.bytes == written.bytes

    size = writing.letters_size(rest, part.letters.char_count())
    pieces.push(mark_part(rest[..size], part, place, known))
    rest = rest[size..]
  }

  pieces + [mark_part(rest, parts[parts.size - 1], place, known)]
}

fn mark_part(text: Str, part: Part, place: Int, known: Set<Skill>) -> Piece {
  claim result.text == text
  claim result.mark
    == if verdict.is_taught(part, known) { Mark.taught } else { Mark.needs_teaching }

  needs = verdict.needs_of(part, known)
  if needs.is_empty() {
    return Piece { text, mark: :taught, word: place, sounds: part.sounds }
  }

  Piece { text, mark: :needs_teaching, word: place, sounds: part.sounds, needs }
}
