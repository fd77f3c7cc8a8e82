// How the dots on show are divided into groups.
import ./cell { Cell, are_keys_of, keys_of }
import ./names { are_distinct, distinct_names }
import ./order { rank }

// This tells a group from any other, however its label reads, and is the same in any order of
// steps. The columns are sorted by name, and `cells` has the key of the group's cell in each.
pub data GroupKey { columns: List<Text> = [], cells: List<Text> = [] }

pub data Group { key: GroupKey, label: Text, dots: List<Size> }

pub spec fn are_ascending(dots: [Size]) -> Bool {
  every later in 0..dots.size {
    every earlier in 0..later { dots[earlier] < dots[later] }
  }
}

// No two groups share a key or a dot, and none has a dot twice.
pub spec fn are_apart(groups: [Group]) -> Bool {
  every index, group in groups {
    are_ascending(group.dots) and every other in 0..index {
      groups[other].key != group.key and every dot in group.dots { not groups[other].dots.has(dot) }
    }
  }
}

pub fn Group.has(self, dot: Size) -> Bool {
  claim if are_ascending(@dots) { result == @dots.has(dot) }

  @dots.get(@dots.partition_point(other => other < dot)) == dot
}

pub fn one_group(take dots: List<Size>) -> List<Group> {
  [Group { key: GroupKey {}, label: "all rows", dots }]
}

// Each of the dots is in the group for its own cells, and there's no other dot or group.
pub spec fn are_sorted_into(
  groups: [Group],
  columns: [Text],
  dots: [Size],
  cells: [List<Cell>],
) -> Bool {
  groups.all_distinct(group => group.key.cells)
    and (every dot in dots {
      any group in groups { group.dots.has(dot) }
    })
    and every group in groups {
      group.key.columns == columns
        and not group.dots.is_empty()
        and are_ascending(group.dots)
        and every dot in group.dots {
          dots.has(dot) and dot < cells.size and are_keys_of(group.key.cells, cells[dot])
        }
    }
}

// The groups come in the order of their cells' ranks. `as_chosen` has the same cells in the order
// in which their columns were chosen, to label and sort the groups by.
pub fn groups_by(
  columns: [Text],
  dots: [Size],
  cells: [List<Cell>],
  as_chosen: [List<Cell>],
) -> List<Group> {
  require dots.all(dot => dot < cells.size)
  claim if are_ascending(dots) {
    are_sorted_into(result, columns, dots, cells) and are_apart(result)
  }

  claim are_distinct(result.map(group => group.label))

  var groups = heaps_of(columns, dots, cells, as_chosen)
  groups.sort_by(group => as_chosen[group.dots[0]].map(rank))
  prove if are_ascending(dots) { are_sorted_into(groups, columns, dots, cells) }
  labeled_apart(groups)
}

fn heaps_of(
  columns: [Text],
  dots: [Size],
  cells: [List<Cell>],
  as_chosen: [List<Cell>],
) -> List<Group> {
  proved require dots.all(dot => dot < cells.size)
  claim if are_ascending(dots) { are_sorted_into(result, columns, dots, cells) }

  keys = cells.map(keys_of)
  heaps = dots.group_by(dot => keys[dot]).map((shared, members) => Group {
    key: GroupKey { columns: columns.list(), cells: shared },
    label: as_chosen[members[0]].map(cell => cell.label()).join(" · "),
    dots: members,
  })

  prove every heap in heaps {
    every dot in heap.dots { dots.has(dot) and heap.key.cells == keys[dot] }
  }

  prove every heap in heaps {
    if are_ascending(dots) { are_ascending(heap.dots) }
  } by {
    prove heap.dots == dots.filter(dot => keys.get(dot) == heap.key.cells)
  }

  heaps
}

fn labeled_apart(take groups: List<Group>) -> List<Group> {
  claim result.size == old groups.size and are_distinct(result.map(group => group.label))
  claim every index, group in old groups {
    result[index].key == group.key and result[index].dots == group.dots
  }

  labels = distinct_names(groups.map(group => group.label))
  for index, label in take labels { groups[index].label = label }
  groups
}
