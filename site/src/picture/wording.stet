// How a count is put into words.

pub fn counted(count: Int, noun: Str) -> Text {
  "{count.with_commas()} {noun}{if count == 1 { "" } else { "s" }}"
}

expect counted(1, "dot") == "1 dot" and counted(1200, "dot") == "1,200 dots"
