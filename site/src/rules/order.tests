import test_tabs
import ../testing/driving { final_bars, go_to_end, open_at_highest, open_merge, open_table }
import ../testing/reading { labels, outcomes }
import ./grouping { groups_by }
import ./keeping { Extreme, cell, expect_ascending }
import ./packing { codes, sent_columns }
import ./sheet { Sheet }
import ./spelled { Spelled }
import ./step { Step }
import ./story { Story }

test "groups come in a natural order, and keep their dots in the table's" {
  cells: List<Cell> = [
    :blank, :filled("b", none), :filled("10", 10.0), :filled("C", none), :filled("9", 9.0),
    :filled("b", none),
  ]
  rows = cells.map(it => [it].list())
  groups = groups_by(["size"], [0, 1, 2, 3, 4, 5], rows, rows)
  expect groups.map(group => group.label) == ["9", "10", "b", "C", "(blank)"]
  expect groups[2].dots == [1, 5]
}

test "copies compete in Group's order, which finds the latest of dates that start with the year" {
  words: List<Text> = ["(mixed)", "2025-12-31", "2026-03-09", "2026-11-20", "a", "B", "b", "C"]
  rows = words.reversed().map(word => [cell(word)].list())
  groups = groups_by(["w"], [0, 1, 2, 3, 4, 5, 6, 7], rows, rows)
  expect groups.map(group => group.label) == words.map(word => cell(word).label())
  expect_ascending(words)
}

test "codes go in Group's order: numbers by size, and then words" {
  expect codes("b 10 C 9 b  007 7 B") == ["#6", "#4", "#7", "#3", "#6", "", "#1", "#2", "#5"]
  expect codes("1 NA 2,5 1.000") == ["#1", "", "#2", "#3"]
}

test "a word's group and its code come before those of a longer one that starts with it" {
  sheet = Sheet.read("g\nLevel B\nLevel 3\nlevel\nLevel\nLevel 2")
  expect Story(sheet, [:group(["g"])]).ending().groups.map(group => group.label)
    == ["Level", "level", "Level 2", "Level 3", "Level B"]
  expect sent_columns(sheet, [:disguise])[0].cells == ["#5", "#4", "#2", "#1", "#3"]
}

// Each character, small and as a capital. Some sort before the letters, and some between the two.
const characters: List<(Text, Text)> = [
  ("a", "A"), ("z", "Z"), ("é", "É"), ("è", "È"), ("я", "Я"), (" ", " "), ("2", "2"), ("(", "("),
  ("_", "_"), ("\t", "\t"),
]

// A word in small letters, and as it's spelled.
fn word_of(picks: [u8], capitals: u8) -> (Text, Text) {
  var small = "w", spelled = "w"
  for at, pick in picks {
    (lower, upper) = characters[Int(pick) % characters.size]
    small.add(lower)
    spelled.add(if ((capitals >> at) & 1) == 1 { upper } else { lower })
  }

  (small, spelled)
}

test "groups, codes and copies all put words in the order of their small letters" (
  stem: List<u8>,
  endings: List<(List<u8>, u8)>,
) {
  words = [word_of(stem.first_items(2), 0)] + endings.first_items(8).map(
    ((ending, capitals)) => word_of(stem.first_items(2).list() + ending.first_items(2), capitals)
  )
  sheet = Sheet.of([
    Spelled { name: "id", notation: :point, cells: words.map(_ => Text("A")) },
    Spelled { name: "word", notation: :point, cells: words.map(it => it.1) },
  ])

  rows = Story(sheet, [:group(["word"])]).ending().groups.flat_map(group => group.dots)
  expect rows.map(row => words[row].0).is_sorted()

  sent = sent_columns(sheet, [:leave_out, :disguise])[0].cells
  expect rows.map(row => sent[row]).is_sorted()

  for (extreme, row) in [(Extreme.lowest, rows[0]), (Extreme.highest, rows[rows.size - 1])] {
    merged = Story(sheet, [:merge_duplicates(["id"], :best(extreme, "word"))])
    expect merged.ending().ledger.visible_dots().map(kept => words[kept]) == [words[row]]
  }
}

test "words that differ only in capitals stand side by side, and accents come after z" {
  expect codes("école Zoo Ère École écoles cafÉ Café CAFÉ")
    == ["#7", "#4", "#5", "#6", "#8", "#2", "#3", "#1"]
}

test "groups are shown by size, then by their letters, then by their capitals, and blanks last"
    with test_tabs {
  table = "g,v\n7.0,1\nécole,1\n7,1\nÉCOLE,1\n007,1\néCOLE,1\nÉcole,1\n,1"
  tab = open_table(table, [:group(["g"])])
  go_to_end(tab)
  expect labels(tab) == ["007", "7", "7.0", "ÉCOLE", "École", "éCOLE", "école", "(blank)"]
}

test "a word is lower than a longer one that starts with it" with test_tabs {
  (short, long) = each<(Text, Text)>(("final", "final 2"), ("2026-03-09", "2026-03-09 14:30"))
  steps: List<Step> = [:merge_duplicates(["id"], :first), :average("pay")]
  tab = open_at_highest("id,version,pay\nA,{short},50\nA,{long},90", steps, "version")
  expect outcomes(tab)[0].starts_with("Merged into Row 2") and final_bars(tab) == ["90"]
  open_merge(tab)
  tab.type("Copy to keep", "Lowest")
  expect final_bars(tab) == ["50"]
}
