// What each kind of clip is meant to do. A story claims that every one of its steps does just this.
import ./cell { Cell, Notation, are_keys_of }
import ./column { Column }
import ./dot { Dot, mean }
import ./grouping { Group }
import ./keeping { Extreme, Keep, standing_of }
import ./ledger { Move }
import ./stage { Stage }
import ./step { Step }

// `dots` are those that there were before the step, and `made` are the ones that it adds.
pub spec fn is_carried_out(
  step: Step,
  columns: [Column],
  dots: [Dot],
  made: [Dot],
  before: Stage,
  moves: [Move],
  after: Stage,
) -> Bool {
  opaque

  dots.size == before.ledger.fates.size and moves.size == dots.size + made.size and match step {
    :remove_blanks(names) => made.is_empty()
      and after.keeps(before.groups)
      and removes_just(
        before,
        moves,
        dot => cells_under(names, columns, dots[dot]).any(cell => cell is :blank),
      )
    :remove_matching(condition) => made.is_empty()
      and after.keeps(before.groups)
      and removes_just(
        before,
        moves,
        dot => condition.matches(
          cell_under(condition.column, columns, dots[dot]),
          notation_under(condition.column, columns),
        ),
      )
    :merge_duplicates(names, keep) => made.is_empty()
      and after.keeps(before.groups)
      and is_merged(names, keep, columns, dots, before, moves)
    :group(names) => made.is_empty()
      and moves.all(move => move == :stay)
      // The order in which the columns were chosen only affects the groups' labels and places.
      and is_grouped_by(names.sorted(), columns, dots, after)
    :average(column) => is_averaged(column, columns, dots, made, before, moves, after)
  }
}

// No two averages are of the same group and as deep, so no two have the same identity. That lasts,
// since the dots on show are the deepest, and any new average is made from those.
pub spec fn are_told_apart(dots: [Dot], stage: Stage) -> Bool {
  every index, dot in dots {
    every at, other in dots {
      (not stage.ledger.shows(index) or other.depth() <= dot.depth())
        and if at != index and dot.figure is some(one) and other.figure is some(two) {
          one.depth != two.depth or one.group_key != two.group_key
        } else {
          true
        }
    }
  }
}

pub spec fn cell_under(name: Text, columns: [Column], dot: Dot) -> Cell {
  position = columns.find_where(column => column.name == name) else return :blank
  dot.cells.get(position) else :blank
}

spec fn notation_under(name: Text, columns: [Column]) -> Notation {
  position = columns.find_where(column => column.name == name) else return :point
  columns[position].notation
}

// A step that names no columns looks at them all.
pub spec fn cells_under(names: [Text], columns: [Column], dot: Dot) -> [Cell] {
  if names.is_empty() { dot.cells } else { names.map(name => cell_under(name, columns, dot)) }
}

pub spec fn removes_just(before: Stage, moves: [Move], is_unwanted: fn(Size) -> Bool) -> Bool {
  every dot, move in moves {
    move == if before.ledger.shows(dot) and is_unwanted(dot) { Move.leave } else { Move.stay }
  }
}

// Each set of duplicates is merged into the copy that the clip says to keep.
pub spec fn is_merged(
  names: [Text],
  keep: Keep,
  columns: [Column],
  dots: [Dot],
  before: Stage,
  moves: [Move],
) -> Bool {
  match keep {
    :first =>
      merges_just(moves, (one, other) => are_duplicates(names, columns, dots, before, one, other))
    :best(extreme, column) => merges_into_best(
      moves,
      (one, other) => are_duplicates(names, columns, dots, before, one, other),
      (one, other) => beats(extreme, column, columns, dots, one, other),
    )
  }
}

// Nothing is thrown away, only duplicates are merged, and none is left.
pub spec fn merges_just(moves: [Move], are_same: fn(Size, Size) -> Bool) -> Bool {
  every dot, move in moves {
    match move {
      :stay => every earlier in 0..dot { not are_same(earlier, dot) }
      :leave => false
      :join(first) => first < dot and are_same(first, dot)
    }
  }
}

// Nothing is thrown away, only duplicates are merged, and none is left. No copy is better than the
// one that's kept, and none before it is as good.
pub spec fn merges_into_best(
  moves: [Move],
  are_same: fn(Size, Size) -> Bool,
  is_better: fn(Size, Size) -> Bool,
) -> Bool {
  every dot, move in moves {
    match move {
      :stay => every other in 0..moves.size {
        if other != dot and are_same(other, dot) {
          moves[other] == :join(dot)
            and not is_better(other, dot)
            and (other > dot or is_better(dot, other))
        }
      }
      :leave => false
      :join(kept) => kept < moves.size and moves[kept] == :stay and are_same(dot, kept)
    }
  }
}

spec fn beats(
  extreme: Extreme,
  column: Text,
  columns: [Column],
  dots: [Dot],
  one: Size,
  other: Size,
) -> Bool {
  one < dots.size
    and other < dots.size
    and extreme.prefers(
      standing_of(cell_under(column, columns, dots[one])),
      standing_of(cell_under(column, columns, dots[other])),
    )
}

pub spec fn are_duplicates(
  names: [Text],
  columns: [Column],
  dots: [Dot],
  stage: Stage,
  one: Size,
  other: Size,
) -> Bool {
  one < dots.size
    and other < dots.size
    and are_together(stage, one, other)
    and are_spelled_alike(
      cells_under(names, columns, dots[one]),
      cells_under(names, columns, dots[other]),
    )
    and can_match(cells_under(names, columns, dots[one]), names.is_empty())
}

// Blanks only match when whole rows are compared, and an average's mixed cells never do.
pub spec fn can_match(cells: [Cell], are_whole_rows: Bool) -> Bool {
  cells.all(cell => cell is :filled(_, _) or (cell is :blank and are_whole_rows))
}

pub spec fn are_together(stage: Stage, one: Size, other: Size) -> Bool {
  any group in stage.groups { group.dots.has(one) and group.dots.has(other) }
}

pub spec fn are_spelled_alike(ones: [Cell], others: [Cell]) -> Bool {
  opaque

  ones.size == others.size and every at, one in ones {
    match (one, others[at]) {
      (:filled(text, _), :filled(other, _)) => text == other
      (:blank, :blank) | (:mixed, :mixed) => true
      else => false
    }
  }
}

// Two dots on show are in one group if their cells are spelled alike, and only then.
pub spec fn is_grouped_by(names: [Text], columns: [Column], dots: [Dot], stage: Stage) -> Bool {
  has_true_keys(names, columns, dots, stage) and every one in 0..dots.size {
    every other in 0..dots.size {
      if stage.ledger.shows(one) and stage.ledger.shows(other) {
        are_together(stage, one, other)
          == (names.is_empty()
            or are_spelled_alike(
              cells_under(names, columns, dots[one]),
              cells_under(names, columns, dots[other]),
            ))
      }
    }
  }
}

// A group's key, by which a swap knows it again, says what its dots have in common.
pub spec fn has_true_keys(names: [Text], columns: [Column], dots: [Dot], stage: Stage) -> Bool {
  every group in stage.groups {
    group.key.columns == names
      and if names.is_empty() {
        group.key.cells.is_empty()
      } else {
        every dot in group.dots {
          dot < dots.size and are_keys_of(group.key.cells, cells_under(names, columns, dots[dot]))
        }
      }
  }
}

// A dot that has a number joins its own group's average, and one that has none is removed.
pub spec fn is_averaged(
  column: Text,
  columns: [Column],
  dots: [Dot],
  made: [Dot],
  before: Stage,
  moves: [Move],
  after: Stage,
) -> Bool {
  after.groups.size == before.groups.size and every index, group in before.groups {
    pool = after.groups[index]
    is_pool_of(pool, group, column, columns, dots, made) and every dot in group.dots {
      dot < dots.size
        and dot < moves.size
        and if number_under(column, columns, dots[dot]) is none {
          moves[dot] == :leave
        } else {
          moves[dot] is :join(average) and pool.dots.has(average)
        }
    }
  }
}

// A group is left with one new dot, whose figure counts each of its dots' numbers once, or with
// none if it had no numbers. The arithmetic of `mean` is only tested.
pub spec fn is_pool_of(
  pool: Group,
  group: Group,
  column: Text,
  columns: [Column],
  dots: [Dot],
  made: [Dot],
) -> Bool {
  numbers = numbers_in(group, column, columns, dots)
  pool.key == group.key and pool.label == group.label and match pool.dots {
    [] => numbers.is_empty()
    [average] => not numbers.is_empty()
      and 0 <= average - dots.size < made.size
      and made[average - dots.size].figure is some(figure)
      and figure.column == column
      and figure.group_key == group.key
      and figure.label == group.label
      and figure.count == numbers.size
      and identical(figure.value, mean(numbers))
      // Later clips go by the figure that the bar shows.
      and identical(number_under(column, columns, made[average - dots.size]), some(figure.value))
    else => false
  }
}

pub spec fn numbers_in(group: Group, column: Text, columns: [Column], dots: [Dot]) -> [F64] {
  group.dots
    .filter(dot => dot < dots.size and number_under(column, columns, dots[dot]) is not none)
    .map(dot => if dot < dots.size {
      number_under(column, columns, dots[dot]) else 0.0
    } else {
      0.0
    })
}

pub spec fn number_under(column: Text, columns: [Column], dot: Dot) -> F64? {
  if cell_under(column, columns, dot) is :filled(_, number) { number } else { none }
}
