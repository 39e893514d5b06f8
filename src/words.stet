// The kinds of text that people write. None can be blank, even with characters that can't be seen.
import unicode

// The database refuses a NUL too, but can't say which field had it.
type Words = Text where not it.bytes.has(0), "can't have a NUL character"

pub type Name = Words
  where it.char_count() <= 100 and it.chars.any(is_visible),
    "must have 1 to 100 characters, and can't be blank"

pub type Title = Words
  where it.char_count() <= 500 and it.chars.any(is_visible),
    "must have 1 to 500 characters, and can't be blank"

// A safeguard, or a signer's statement.
pub type Prose = Words
  where it.char_count() <= 4000 and it.chars.any(is_visible),
    "must have 1 to 4000 characters, and can't be blank"

// Unicode counts this as a symbol.
const blank_braille: Char = '\u{2800}'

fn is_visible(char: Char) -> Bool {
  unicode.is_printable(char)
    and not (char.is_space() or unicode.is_default_ignorable(char) or char == blank_braille)
}
