// What a table holds in one row of one column.

// Beyond this, adding up a column could overflow.
const largest_number = 1e100

pub type Cell =
  | blank
  // An average has this where the rows that went into it disagree.
  | mixed
  | filled(text: Text, number: F64?)

pub fn Cell.number(self) -> F64? {
  if self is :filled(_, number) { number } else { none }
}

pub fn Cell.spelling(self) -> Text {
  if self is :filled(text, _) { text } else { "" }
}

pub fn Cell.label(self) -> Text {
  match self {
    :blank => "(blank)"
    :mixed => "(mixed)"
    // A pivot table writes "(blank)" out, and that's a word like any other.
    :filled(text, _) if text == "(blank)" or text == "(mixed)" => "“{text}”"
    :filled(text, _) => text
  }
}

// Cells match only if they're spelled alike, so the ids 007 and 7 are never taken for each other.
pub fn Cell.key(self) -> Text {
  match self {
    :blank => ""
    :mixed => "?"
    :filled(text, _) => "={text}"
  }
}

pub spec fn are_keys_of(keys: [Text], cells: [Cell]) -> Bool {
  opaque

  keys.size == cells.size and every at, cell in cells {
    match cell {
      :blank => keys[at] == ""
      :mixed => keys[at] == "?"
      :filled(text, _) => keys[at] == "={text}"
    }
  }
}

pub proof fn keys_are_unique(one: [Text], other: [Text], cells: [Cell]) {
  about are_keys_of(one, cells), are_keys_of(other, cells)
  claim if are_keys_of(one, cells) and are_keys_of(other, cells) { one == other }
}

pub fn keys_of(cells: [Cell]) -> List<Text> {
  claim are_keys_of(result, cells)

  cells.map(cell => cell.key())
}

pub table Notation | decimal_mark: u8 | thousands_mark: u8 {
  point            | '.'              | ','
  comma            | ','              | '.'
}

// A parcel's file gives a notation as whether it has decimal commas.
pub Notation is StandIn {
  is_lossless = true

  fn stand_in(self) -> Bool { self == :comma }

  fn from_stand_in(take has_commas: Bool) -> Notation? {
    if has_commas { Notation.comma } else { Notation.point }
  }
}

// Reads a number as a spreadsheet shows it, such as 12, -0.5, 1e6, $1,200.50 or 35%.
pub fn read_number(text: Str, notation: Notation = :point) -> F64? {
  claim if result is some(number) { number.abs() <= largest_number }

  unsigned = text.strip_prefix("-") else text
  digits = without_unit(unsigned)
  if unsigned.size < text.size and (digits.starts_with("-") or digits.starts_with("+")) {
    return none
  }

  (whole, fraction) = digits.cut(notation.decimal_mark)
  plain_whole = try without_thousands(whole, notation)
  number =
    try (if fraction is some(rest) { "{plain_whole}.{rest}" } else { plain_whole }).to_float()
  if not (number.abs() <= largest_number) { return none }
  if unsigned.size < text.size { 0.0 - number } else { number }
}

fn without_unit(text: Str) -> Str {
  text.strip_prefix("$")
    else text.strip_prefix("€")
    else text.strip_prefix("£")
    else text.strip_suffix("%")
    else text
}

// Returns none unless the marks come every three digits, since 1,5 isn't fifteen.
fn without_thousands(whole: Str, notation: Notation) -> Text? {
  parts = whole.split(notation.thousands_mark).list()
  if parts.size <= 1 { return whole }
  first = parts[0].strip_prefix("+") else parts[0].strip_prefix("-") else parts[0]
  if not 1 <= first.size <= 3 or first.starts_with("0") { return none }
  if not are_digits(first) or parts[1..].any(part => part.size != 3 or not are_digits(part)) {
    return none
  }

  parts.join("")
}

fn are_digits(text: Str) -> Bool { text.bytes.all(byte => byte.is_digit()) }

expect read_number("12") == 12.0
expect read_number("-$1,200.50") == -1200.5
expect read_number("35%") == 35.0
expect read_number("2.5e3") == 2500.0
expect read_number("1.200,5", notation: :comma) == 1200.5

test "what isn't plainly a number isn't read as one" {
  text = each(
    "",
    "-",
    "1,5",
    "0,123",
    "+0,123",
    "+,123",
    "--4",
    "inf",
    "NaN",
    "1e200",
    "12 kg",
    "2026-01-09",
  )
  expect read_number(text) is none
}

test "a sign doesn't count as one of the digits before a thousands mark" {
  expect ["+100,000", "$-100,000"].map(text => read_number(text)) == [100_000.0, -100_000.0]
}

// Every kind of character that a number can have is here.
const pieces: List<Text> = ["", "1", "50", "005", ".", ",", "e", "-", "+", "$", "%"]

test "in any number, a thousands mark comes after digits and before just three more" {
  notation = each(Notation.point, Notation.comma)
  mark = "{Char(notation.thousands_mark)}"
  pairs = pieces.flat_map(one => pieces.map(other => "{one}{other}"))
  before = pairs[each(0..pairs.size)]
  for after in pairs + pairs.map(pair => "{pair}3") {
    number = read_number("{before}{mark}{after}", notation) else continue
    expect before.bytes.last()?.is_digit() == true
    expect (after.bytes.find_where(byte => not byte.is_digit()) else after.size) == 3
    expect number == read_number("{before}{after}".replace(mark, ""), notation)
  }
}
