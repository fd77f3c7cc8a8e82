// What each kind of clip is meant to do. A story claims that every one of its steps does just this.
import ./cell { Cell }
import ./dot { Dot }
import ./ledger { Move }
import ./stage { Stage }
import ./step { Step }

// `dots` are those that there were before the step, and `made` are the ones that it adds.
pub spec fn is_carried_out(
  step: Step,
  columns: [Text],
  dots: [Dot],
  made: [Dot],
  before: Stage,
  moves: [Move],
  after: Stage,
) -> Bool {
  opaque

  dots.size == before.ledger.fates.size and moves.size == dots.size + made.size and match step {
    :remove_blanks(names) => made.is_empty()
      and after.keeps(before.groups)
      and removes_just(
        before,
        moves,
        dot => cells_under(names, columns, dots[dot]).any(cell => cell is :blank),
      )
    :remove_matching(condition) => made.is_empty()
      and after.keeps(before.groups)
      and removes_just(
        before,
        moves,
        dot => condition.matches(cell_under(condition.column, columns, dots[dot])),
      )
    :merge_duplicates(names) => made.is_empty()
      and after.keeps(before.groups)
      and merges_just(
        moves,
        (one, other) => are_duplicates(names, columns, dots, before, one, other),
      )
    :group(_) | :average(_) => true
  }
}

pub spec fn cell_under(name: Text, columns: [Text], dot: Dot) -> Cell {
  position = columns.find(name) else return :blank
  dot.cells.get(position) else :blank
}

// A step that names no columns looks at them all.
pub spec fn cells_under(names: [Text], columns: [Text], dot: Dot) -> [Cell] {
  if names.is_empty() { dot.cells } else { names.map(name => cell_under(name, columns, dot)) }
}

pub spec fn removes_just(before: Stage, moves: [Move], is_unwanted: fn(Size) -> Bool) -> Bool {
  every dot, move in moves {
    move == if before.ledger.shows(dot) and is_unwanted(dot) { Move.leave } else { Move.stay }
  }
}

// Nothing is thrown away, only duplicates are merged, and none is left.
pub spec fn merges_just(moves: [Move], are_same: fn(Size, Size) -> Bool) -> Bool {
  every dot, move in moves {
    match move {
      :stay => every earlier in 0..dot { not are_same(earlier, dot) }
      :leave => false
      :join(first) => first < dot and are_same(first, dot)
    }
  }
}

pub spec fn are_duplicates(
  names: [Text],
  columns: [Text],
  dots: [Dot],
  stage: Stage,
  one: Size,
  other: Size,
) -> Bool {
  one < dots.size
    and other < dots.size
    and are_together(stage, one, other)
    and are_spelled_alike(
      cells_under(names, columns, dots[one]),
      cells_under(names, columns, dots[other]),
    )
    and can_match(cells_under(names, columns, dots[one]), names.is_empty())
}

// Blanks only match when whole rows are compared, and an average's mixed cells never do.
pub spec fn can_match(cells: [Cell], are_whole_rows: Bool) -> Bool {
  cells.all(cell => cell is :filled(_, _) or (cell is :blank and are_whole_rows))
}

pub spec fn are_together(stage: Stage, one: Size, other: Size) -> Bool {
  any group in stage.groups { group.dots.has(one) and group.dots.has(other) }
}

pub spec fn are_spelled_alike(ones: [Cell], others: [Cell]) -> Bool {
  opaque

  ones.size == others.size and every at, one in ones {
    match (one, others[at]) {
      (:filled(text, _), :filled(other, _)) => text == other
      (:blank, :blank) | (:mixed, :mixed) => true
      else => false
    }
  }
}
