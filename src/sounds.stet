// Sounds are symbols with one space between them, such as "SH IH P" or "ʃ ɪ p". Tutors choose the
// notation, and the symbols are only ever compared.

pub const max_sounds = 48
const max_symbol_bytes = 16

pub type Symbol = Text where is_symbol(it), "must be one symbol"

// The empty text is the sound of a silent letter.
pub type Sounds = Text
  where is_well_formed(it), "must be up to 48 symbols with one space between them"

// The sounds of a whole word, which can't be silent.
pub type Pronunciation = Sounds where not it.is_empty(), "can't be empty"

pub fn symbols(sounds: Str) -> List<Text> { sounds.words().map(symbol => copy symbol) }

fn is_well_formed(text: Str) -> Bool {
  if text.is_empty() { return true }
  items = text.split(' ').list()
  items.size <= max_sounds and items.all(is_symbol)
}

fn is_symbol(text: Str) -> Bool {
  1 <= text.size <= max_symbol_bytes
    and text.char_list().all(c => not c.is_space() and not c.is_unsafe_to_print())
}

test is_well_formed {
  "SH IH P" => true
  "ʃ ɪ p"   => true
  ""        => true
  "SH  IH"  => false
  " SH"     => false
  "SH\tIH"  => false
}
