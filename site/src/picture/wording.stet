// Small helpers for the words on the stage.
import unicode

pub fn counted(count: Int, noun: Str) -> Text {
  "{count.with_commas()} {noun}{if count == 1 { "" } else { "s" }}"
}

// The largest type, up to `most`, in which the text fits. It's none if that would be too small to
// read.
pub fn size_to_fit(text: Str, width: F64, most: F64) -> F64? {
  size = min(width / (F64(text.char_count()) * 0.56), most)
  if size >= 8.5 { size } else { none }
}

// SVG doesn't cut text short by itself.
pub fn shortened(text: Str, width: F64) -> Text {
  room = (width / 6.8).floor().to_int_clamped(2)
  if text.char_count() <= room { return text }
  var start = ""
  for char in text.chars {
    if start.char_count() == room - 1 { break }
    start.push_char(char)
  }

  "{start}…"
}

// The page can't measure text as it lays out the stage, so this goes by the widths of Arial Bold.
pub fn text_width(text: Str, size: F64) -> F64 {
  var ems = 0.0
  for char in text.chars { ems += ems_of(char) }
  ems * size
}

// Outside ASCII, these are rough.
fn ems_of(char: Char) -> F64 {
  match char {
    ' ' | ',' | '.' | '/' | '\'' | '|' | 'I' | 'i' | 'j' | 'l' => 0.28
    '!' | '(' | ')' | '-' | ':' | ';' | '[' | ']' | '·' | 'f' | 't' => 0.334
    '*' | 'r' => 0.39
    '0'..='9' | '$' | '_' | 'J' | 'a' | 'c' | 'e' | 'k' | 's' | 'v' | 'x' | 'y' | 'z' => 0.557
    'E' | 'P' | 'S' | 'V' | 'X' | 'Y' => 0.667
    '&' | 'A'..='D' | 'H' | 'K' | 'N' | 'R' | 'U' => 0.723
    'G' | 'O' | 'Q' | 'w' => 0.778
    '%' | 'M' | 'm' | 'æ' | 'ж' | 'м' | 'ф' | 'ш' | 'щ' | 'ы' | 'ю' | 'ω' | 'ψ' => 0.89
    '@' | 'W' | 'œ' | '—' | '…' | 'Æ' | 'Œ' | 'Ж' | 'М' | 'Ф' | 'Ш' | 'Щ' | 'Ы' | 'Ю' => 1.03
    ' '..='~' => 0.611
    else => match unicode.char_width(char) {
      0 => 0.0
      1 => if unicode.is_lower(char) { 0.62 } else { 0.8 }
      else => if unicode.is_letter(char) { 1.0 } else { 1.3 }
    }
  }
}

expect counted(1, "dot") == "1 dot" and counted(1200, "dot") == "1,200 dots"
expect shortened("Crème brûlée", 42.0) == "Crème…" and shortened("Crème", 42.0) == "Crème"
