// Which of a set of copies a merge keeps.
import json { Json }
import ./cell { Cell }
import ./order { Rank, rank }
import ./values { means_missing }

pub table Extreme | label: Str {
  highest         | "Highest"
  lowest          | "Lowest"
}

pub Extreme is Json

pub type Keep = first | best(extreme: Extreme, column: Text)

// The column that decides which copy is kept.
pub fn Keep.column(self) -> Text? {
  if self is :best(_, column) { column } else { none }
}

// A number's value, as bits that sort as it does, and then the digits that are too many for those.
// Unlike a rank, it has no spelling, so 5 ties with 5.0.
pub data Amount { value: u64, long_digits: i128 = 0 }
Amount is Ordered

// What a cell competes with. Each case holds something that sorts from the lowest to the highest.
pub type Standing = no_value | word(Rank) | number(Amount)

pub fn standing_of(cell: Cell) -> Standing {
  match cell {
    :filled(text, some(number)) => {
      // The bits of -0 would put it below 0.
      value = if number == 0.0 { 0.0 } else { number }
      :number(Amount { value: value.ordered_bits(), long_digits: long_digits(text, number) })
    }
    :filled(text, none) => if means_missing(text) { :no_value } else { :word(rank(cell)) }
    :blank | :mixed => :no_value
  }
}

// A long id has more digits than a number keeps. These are its first 37, to settle what would be a
// tie.
fn long_digits(text: Str, number: F64) -> i128 {
  if number.abs() < 1e15 { return 0 }
  var digits = ""
  for byte in text.lower_ascii().cut('e').0.bytes {
    if byte is '1'..='9' or (byte == '0' and not digits.is_empty()) { digits.push_char(Char(byte)) }
  }

  size = i128.parse(digits.first_bytes(37).pad_end(37, fill: '0')) catch _ {
    panic("37 digits fit")
  }

  // 99999999999999999 is read as 1e17, though it's a digit shorter.
  is_shorter = digits.starts_with("9") and number.abs().without_exponent().starts_with("1")
  scaled = if is_shorter { size } else { size * 10 }
  if number < 0.0 { -scaled } else { scaled }
}

pub fn Extreme.prefers(self, one: Standing, other: Standing) -> Bool {
  match (one, other) {
    (:number(mine), :number(theirs)) => if self == :highest { mine > theirs } else { mine < theirs }
    (:word(mine), :word(theirs)) => if self == :highest { mine > theirs } else { mine < theirs }
    (:number(_), _) | (:word(_), :no_value) => true
    else => false
  }
}

// What it takes to win, in terms of the cells.
pub proof fn cells_compete(extreme: Extreme, one: Cell, other: Cell) {
  claim if standing_of(one) returns first and standing_of(other) returns second {
    wins = extreme.prefers(first, second)
    match (one, other) {
      (:blank | :mixed, _) => not wins
      (:filled(text, none), _) if means_missing(text) => not wins
      (_, :blank | :mixed) => wins
      (_, :filled(text, none)) if means_missing(text) => wins
      (:filled(_, some(_)), :filled(_, none)) => wins
      (:filled(_, none), :filled(_, some(_))) => not wins
      (:filled(_, none), :filled(_, none)) => wins
        == if extreme == :highest { rank(one) > rank(other) } else { rank(one) < rank(other) }
      (:filled(_, some(mine)), :filled(_, some(theirs))) => if mine > theirs {
        wins == (extreme == :highest)
      } else if mine < theirs {
        wins == (extreme == :lowest)
      } else if mine == theirs and mine.abs() < 1e15 {
        not wins
      }
    }
  }
}
