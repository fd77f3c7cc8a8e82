import ./cell { read_number }
import ./sheet { Sheet }
import ./step { Step }
import ./story { Story }

pub fn cell(text: Str) -> Cell { :filled(text, read_number(text)) }

fn winners(one: Cell, other: Cell) -> List<Extreme> {
  Extreme.all.filter(it => it.prefers(standing_of(one), standing_of(other)))
}

pub fn expect_ascending(texts: [Text]) {
  for at, high in texts {
    for low in texts[..at] {
      expect winners(cell(high), cell(low)) == [:highest]
      expect winners(cell(low), cell(high)) == [:lowest]
    }
  }
}

test "numbers go by value" {
  expect_ascending(["-1e20", "-10", "-9", "0", "0.5", "9", "10", "$1,200", "1e20"])
}

test "one value ties with itself, however it's spelled" {
  (one, other) = each<(Text, Text)>(
    ("5", "5.0"),
    ("007", "7"),
    ("0", "$-0"),
    ("1.5E17", "0150000000000000000.0"),
    ("late", "late"),
  )

  expect winners(cell(one), cell(other)).is_empty() and winners(cell(other), cell(one)).is_empty()
}

test "long ids go by their last digit too" {
  expect_ascending([
    "-100000000000000000", "-99999999999999999", "-9007199254740993", "-9007199254740992",
    "9007199254740992", "9007199254740993", "99999999999999999", "1e17", "100000000000000001",
    "199999999999999999", "200000000000000000", "{"9".repeat(36)}8", "9".repeat(37), "1e100",
  ])
}

test "any two whole numbers compete by value" (one: Int, step: u8) {
  expect_ascending(["{one}", "{i128(one) + 1 + i128(step)}"])
}

test "at either extreme, a number beats a word, and both beat a cell that has no value" {
  nothing = each(Cell.blank, Cell.mixed)
  for (winner, loser) in [(cell("9"), cell("oops")), (cell("-9"), nothing), (cell("a"), nothing)] {
    expect winners(winner, loser) == [:highest, :lowest] and winners(loser, winner).is_empty()
  }

  expect winners(nothing, :blank).is_empty() and winners(nothing, :mixed).is_empty()
}

const missing: List<Text> = ["NA", "n/a", "#N/A", "NaN", "NULL", "None", "-", "NaT", "<NA>", "nat"]
const present: List<Text> = ["2026-03-09", "2025-12-31", "7", "-7", "Nate", "<N>", "--", "!", "zoo"]

test "however a missing value is spelled, a merge keeps the copy that it would with a blank" (
  first: (Bool, u8),
  rest: List<(Bool, u8)>,
  extreme: Extreme,
) {
  picks = [first] + rest.first_items(5)
  fates = [true, false].map(is_spelled => {
    lines = picks.map(((has_value, pick)) => {
      if has_value { return "a,{present[Int(pick) % present.size]}" }
      if is_spelled { "a,{missing[Int(pick) % missing.size]}" } else { "a," }
    })

    merge = Step.merge_duplicates(["id"], :best(extreme, "v"))
    Story(Sheet.read("id,v\n{lines.join("\n")}"), [merge]).ending().ledger.fates
  })

  expect fates[0] == fates[1]
}

test "just the spellings that are blanks among numbers have no value among words" {
  for text in missing + present {
    is_blank = Sheet.read("id,v\na,{text}\na,1\na,2").rows[0][1] == :blank
    among_words = Sheet.read("id,v\na,{text}\na,x\na,y").rows[0][1]
    expect is_blank == missing.has(text) and among_words.spelling() == text
    expect winners(among_words, :blank).is_empty() == is_blank
  }
}
