// Small helpers for the words on the stage.

pub fn counted(count: Int, noun: Str) -> Text {
  "{count.with_commas()} {noun}{if count == 1 { "" } else { "s" }}"
}

// The largest type, up to `most`, in which the text fits. It's none if that would be too small to
// read.
pub fn size_to_fit(text: Str, width: F64, most: F64) -> F64? {
  size = min(width / (F64(text.char_count()) * 0.56), most)
  if size >= 8.5 { size } else { none }
}

// SVG doesn't cut text short by itself.
pub fn shortened(text: Str, width: F64) -> Text {
  room = (width / 6.8).floor().to_int_clamped(2)
  if text.char_count() <= room { return text }
  var start = ""
  for char in text.chars {
    if start.char_count() == room - 1 { break }
    start.push_char(char)
  }

  "{start}…"
}

expect counted(1, "dot") == "1 dot" and counted(1200, "dot") == "1,200 dots"
expect shortened("Crème brûlée", 42.0) == "Crème…" and shortened("Crème", 42.0) == "Crème"
