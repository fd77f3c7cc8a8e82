// How wide text is on the stage, and how it's cut short.
//
// The page can't measure text as it lays out the stage, so it estimates, in one of three ways. They
// give different answers, so a change from one to another moves things.
// - `text_width` goes letter by letter. Use it unless one of the others is just what you need.
// - `rough_width` only counts characters. It sizes tags, and limits trays' notes and plain names.
// - `size_to_fit` is for text that's mostly digits, and shrinks to fit instead of being cut.
import unicode

// This goes by the widths of Arial Bold.
pub fn text_width(text: Str, size: F64) -> F64 {
  var ems = 0.0
  for char in text.chars { ems += ems_of(char) }
  ems * size
}

// Outside ASCII, these are rough.
fn ems_of(char: Char) -> F64 {
  match char {
    ' ' | ',' | '.' | '/' | '\'' | '|' | 'I' | 'i' | 'j' | 'l' => 0.28
    '!' | '(' | ')' | '-' | ':' | ';' | '[' | ']' | '·' | 'f' | 't' => 0.334
    '*' | 'r' => 0.39
    '0'..='9' | '$' | '_' | 'J' | 'a' | 'c' | 'e' | 'k' | 's' | 'v' | 'x' | 'y' | 'z' => 0.557
    'E' | 'P' | 'S' | 'V' | 'X' | 'Y' => 0.667
    '&' | 'A'..='D' | 'H' | 'K' | 'N' | 'R' | 'U' => 0.723
    'G' | 'O' | 'Q' | 'w' => 0.778
    '%' | 'M' | 'm' | 'æ' | 'ж' | 'м' | 'ф' | 'ш' | 'щ' | 'ы' | 'ю' | 'ω' | 'ψ' => 0.89
    '@' | 'W' | 'œ' | '—' | '…' | 'Æ' | 'Œ' | 'Ж' | 'М' | 'Ф' | 'Ш' | 'Щ' | 'Ы' | 'Ю' => 1.03
    ' '..='~' => 0.611
    else => match unicode.char_width(char) {
      0 => 0.0
      1 => if unicode.is_lower(char) { 0.62 } else { 0.8 }
      else => if unicode.is_letter(char) { 1.0 } else { 1.3 }
    }
  }
}

// The pixels that an average character takes, in the stage's usual type of 12 or 13 pixels.
const character_width = 6.8

pub fn rough_width(text: Str) -> F64 { F64(text.char_count()) * character_width }

// There's always room for a character and an ellipsis.
fn characters_in(width: F64) -> Int { (width / character_width).floor().to_int_clamped(2) }

pub fn fits_roughly(text: Str, width: F64) -> Bool { text.char_count() <= characters_in(width) }

pub fn shortened_to_fit(text: Str, width: F64) -> Text {
  shortened(text, characters_in(width), :code_point)
}

// Digits are all as wide as each other, which is this much of the type's size.
const digit_ems = 0.56
const smallest_readable_type = 8.5

// The largest type, up to `most`, in which the text fits. It's none if that would be too small.
pub fn size_to_fit(text: Str, width: F64, most: F64) -> F64? {
  size = min(width / (F64(text.char_count()) * digit_ems), most)
  if size >= smallest_readable_type { size } else { none }
}

// A rough width counts code points. A limit that's promised to a reader counts graphemes, in which
// a letter and its accent are one.
pub type Unit = code_point | grapheme

// SVG doesn't cut text short by itself. The ellipsis counts as one of the `most`.
pub fn shortened(text: Str, most: Int, unit: Unit) -> Text {
  if start_of(text, most, unit) == text { text } else { "{start_of(text, most - 1, unit)}…" }
}

fn start_of(text: Str, count: Int, unit: Unit) -> Str {
  match unit {
    :code_point => text.first_chars(count)
    :grapheme => unicode.first_graphemes(text, count)
  }
}

expect shortened_to_fit("Crème brûlée", 42.0) == "Crème…"
  and shortened_to_fit("Crème", 42.0) == "Crème"

expect shortened("cafe\u{301}", 4, :grapheme) == "cafe\u{301}"
expect shortened("cafe\u{301}", 4, :code_point) == "caf…"

test "text fits roughly just if it wouldn't be shortened" (text: Text, width: u8) {
  expect fits_roughly(text, F64(width)) == (shortened_to_fit(text, F64(width)) == text)
}
