// Which of a column's cells have values, and whether those make it a column of numbers.
import ./cell { Cell, Notation, read_number }

// These mean "no value" among numbers, and when copies compete. Anywhere else, NA may well be North
// America.
const missing_spellings: List<Text> = [
  "na", "<na>", "n/a", "#n/a", "nan", "nat", "null", "none", "-",
]

pub fn means_missing(text: Str) -> Bool { missing_spellings.has(text.lower_ascii()) }

// A column of numbers is one in which more than half of the values are numbers.
pub fn is_most(numbers: Int, values: Int) -> Bool { numbers * 2 > values }

pub fn are_mostly_numbers(texts: [Text], notation: Notation) -> Bool {
  values = texts.count(text => not text.is_empty() and not means_missing(text))
  is_most(count_numbers(texts, notation), values)
}

pub fn count_numbers(texts: [Text], notation: Notation) -> Int {
  texts.count(text => read_number(text, notation) is not none)
}

pub fn read_cells(texts: [Text], notation: Notation) -> List<Cell> {
  is_numeric = are_mostly_numbers(texts, notation)
  texts.map(text => {
    if text.is_empty() or (is_numeric and means_missing(text)) { return :blank }
    :filled(text, read_number(text, notation))
  })
}
