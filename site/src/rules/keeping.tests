import test_tabs
import ../testing/driving { final_bars, keep_highest, open_at_highest, open_table, paste_table }
import ../testing/reading { figures, listed_rows, outcomes }
import ../testing/stories { corrected_steps, corrected_table, undated_table }
import ./cell { read_number }
import ./sheet { Sheet }
import ./step { Step }
import ./story { Story }

pub fn cell(text: Str) -> Cell { :filled(text, read_number(text)) }

fn winners(one: Cell, other: Cell) -> List<Extreme> {
  Extreme.all.filter(it => it.prefers(standing_of(one), standing_of(other)))
}

pub fn expect_ascending(texts: [Text]) {
  for at, high in texts {
    for low in texts[..at] {
      expect winners(cell(high), cell(low)) == [:highest]
      expect winners(cell(low), cell(high)) == [:lowest]
    }
  }
}

test "numbers go by value" {
  expect_ascending(["-1e20", "-10", "-9", "0", "0.5", "9", "10", "$1,200", "1e20"])
}

test "one value ties with itself, however it's spelled" {
  (one, other) = each<(Text, Text)>(
    ("5", "5.0"),
    ("007", "7"),
    ("0", "$-0"),
    ("1.5E17", "0150000000000000000.0"),
    ("late", "late"),
  )

  expect winners(cell(one), cell(other)).is_empty() and winners(cell(other), cell(one)).is_empty()
}

test "long ids go by their last digit too" {
  expect_ascending([
    "-100000000000000000", "-99999999999999999", "-9007199254740993", "-9007199254740992",
    "9007199254740992", "9007199254740993", "99999999999999999", "1e17", "100000000000000001",
    "199999999999999999", "200000000000000000", "{"9".repeat(36)}8", "9".repeat(37), "1e100",
  ])
}

test "any two whole numbers compete by value" (one: Int, step: u8) {
  expect_ascending(["{one}", "{i128(one) + 1 + i128(step)}"])
}

test "at either extreme, a number beats a word, and both beat a cell that has no value" {
  nothing = each(Cell.blank, Cell.mixed)
  for (winner, loser) in [(cell("9"), cell("oops")), (cell("-9"), nothing), (cell("a"), nothing)] {
    expect winners(winner, loser) == [:highest, :lowest] and winners(loser, winner).is_empty()
  }

  expect winners(nothing, :blank).is_empty() and winners(nothing, :mixed).is_empty()
}

const missing: List<Text> = ["NA", "n/a", "#N/A", "NaN", "NULL", "None", "-", "NaT", "<NA>", "nat"]
const present: List<Text> = ["2026-03-09", "2025-12-31", "7", "-7", "Nate", "<N>", "--", "!", "zoo"]

test "however a missing value is spelled, a merge keeps the copy that it would with a blank" (
  first: (Bool, u8),
  rest: List<(Bool, u8)>,
  extreme: Extreme,
) {
  picks = [first] + rest.first_items(5)
  fates = [true, false].map(is_spelled => {
    lines = picks.map(((has_value, pick)) => {
      if has_value { return "a,{present[Int(pick) % present.size]}" }
      if is_spelled { "a,{missing[Int(pick) % missing.size]}" } else { "a," }
    })

    merge = Step.merge_duplicates(["id"], :best(extreme, "v"))
    Story(Sheet.read("id,v\n{lines.join("\n")}"), [merge]).ending().ledger.fates
  })

  expect fates[0] == fates[1]
}

test "just the spellings that are blanks among numbers have no value among words" {
  for text in missing + present {
    is_blank = Sheet.read("id,v\na,{text}\na,1\na,2").rows[0][1] == :blank
    among_words = Sheet.read("id,v\na,{text}\na,x\na,y").rows[0][1]
    expect is_blank == missing.has(text) and among_words.spelling() == text
    expect winners(among_words, :blank).is_empty() == is_blank
  }
}

test "after grouping, the latest copy in each group is kept" with test_tabs {
  tab = open_at_highest(corrected_table, corrected_steps, "updated")
  tab.click("Swap Merge duplicates by id, keeping the highest updated with Group by dept")
  expect figures(tab) == ["Legal", "65", "65", "same", "Sales", "70", "65", "−5"]
  expect listed_rows(tab) == ["1", "4"]
  expect outcomes(tab)[0] == "Merged into Row 4, in Average pay for Sales"
}

test "the first of a tie is kept, as is the first if none has a value, and blank ids don't match"
    with test_tabs {
  table = "id,rank,v\na,1,10\na,5,20\na,5.0,30\nb,,40\nb,,50\n,7,60\n,8,70"
  tab = open_at_highest(table, [:merge_duplicates(["id"], :first), :average("v")], "rank")
  expect outcomes(tab).map(end => end.replace(" in Average v for all rows", "")) == [
    "Merged into Row 2,", "Counted", "Merged into Row 2,", "Counted", "Merged into Row 4,",
    "Counted", "Counted",
  ]
  expect final_bars(tab) == ["47.5"]
}

test "a date that's written as missing competes as a blank does" with test_tabs {
  (spelling, extreme) = each<(Text, Text)>(
    ("NA", "Highest"),
    ("NULL", "Highest"),
    ("NaT", "Highest"),
    ("<NA>", "Highest"),
    ("-", "Lowest"),
  )

  steps: List<Step> = [:merge_duplicates(["id"], :first), :average("pay")]
  tab = open_at_highest(undated_table(spelling, "2026-03-09"), steps, "updated")
  tab.type("Copy to keep", extreme)
  expect outcomes(tab)[0] == "Merged into Row 2, in Average pay for all rows"
  expect final_bars(tab) == ["80"]

  // Neither copy has a value now.
  paste_table(tab, undated_table(spelling, ""))
  expect outcomes(tab)[1] == "Merged into Row 1, in Average pay for all rows"
  expect final_bars(tab) == ["60"]
}

test "a kept copy that's removed takes the earlier ones with it" with test_tabs {
  table = "id,updated,pay\nA,2026-01-05,50\nA,2026-06-01,\nB,2026-02-01,70"
  steps: List<Step> = [:remove_blanks(["pay"]), :merge_duplicates(["id"], :first), :average("pay")]
  tab = open_at_highest(table, steps, "updated")
  expect final_bars(tab) == ["60"]
  tab.click("Swap Remove blanks in pay with Merge duplicates by id, keeping the highest updated")
  expect final_bars(tab) == ["70"] and listed_rows(tab) == ["1"]
  tab.click("Stop comparing")
  expect outcomes(tab)[..2] == List.filled(2, "Removed by “Remove blanks in pay”")
}

test "averages compete as rows do" with test_tabs {
  tab = open_table("p,team,v\na,T,10\na,T,20\nz,T,40", [
    :group(["p"]),
    :average("v"),
    :group(["team"]),
    :merge_duplicates(["team"], :first),
  ])
  expect figures(tab) == ["a", "2", "15"]
  keep_highest(tab, "v")
  expect figures(tab) == ["z", "1", "40"]
}
