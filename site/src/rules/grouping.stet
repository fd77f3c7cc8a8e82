// How the dots on show are divided into groups.
import ./cell { Cell }
import ./names { distinct_names }

// This tells a group from any other, however its label reads, and is the same in any order of
// steps. `cells` has the key of the group's cell in each of the columns.
pub data GroupKey { columns: List<Text> = [], cells: List<Text> = [] }

pub data Group { key: GroupKey, label: Text, dots: List<Size> }

// A group's dots are in ascending order.
pub fn Group.has(self, dot: Size) -> Bool {
  @dots.get(@dots.partition_point(other => other < dot)) == dot
}

pub fn one_group(take dots: List<Size>) -> List<Group> {
  [Group { key: GroupKey {}, label: "all rows", dots }]
}

// Numbers come first, by size, then words, and then the dots that have no value.
pub fn groups_by(columns: [Text], dots: [Size], cells_of: fn(Size) -> List<Cell>) -> List<Group> {
  if columns.is_empty() { return one_group(dots.list()) }
  var heaps = dots.group_by(dot => cells_of(dot).map(cell => cell.key())).values()
  heaps.sort_by(heap => cells_of(heap[0]).map(rank))
  labels =
    distinct_names(heaps.map(heap => cells_of(heap[0]).map(cell => cell.label()).join(" · ")))
  List.filled_by(heaps.size, index => {
    cells = cells_of(heaps[index][0]).map(cell => cell.key())
    Group {
      key: GroupKey { columns: columns.list(), cells },
      label: labels[index],
      dots: heaps[index],
    }
  })
}

fn rank(cell: Cell) -> (Int, u64, Text) {
  match cell {
    :filled(text, some(number)) => (0, number.ordered_bits(), text)
    :filled(text, none) => (1, 0, "{text.lower_ascii()} {text}")
    :mixed => (2, 0, "")
    :blank => (3, 0, "")
  }
}

test "groups come in a natural order, and keep their dots in the table's" {
  cells: List<Cell> = [
    :blank, :filled("b", none), :filled("10", 10.0), :filled("C", none), :filled("9", 9.0),
    :filled("b", none),
  ]
  groups = groups_by(["size"], [0, 1, 2, 3, 4, 5], dot => [cells[dot]])
  expect groups.map(group => group.label) == ["9", "10", "b", "C", "(blank)"]
  expect groups[2].dots == [1, 5]
}
