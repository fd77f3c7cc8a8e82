// Carries out one step.
import ./cell { Cell, are_keys_of, keys_of }
import ./column { Column, position_among }
import ./dot { Dot, average_of }
import ./grouping { Group, are_apart, groups_by, one_group }
import ./keeping { Keep, standing_of }
import ./ledger { Change, Move, are_sound }
import ./meaning {
  are_duplicates, are_spelled_alike, can_match, cells_under, is_carried_out, merges_just,
  is_grouped_by, has_true_keys, are_together, is_averaged, number_under, is_pool_of, are_told_apart,
  is_merged,
}
import ./moves { are_in_one_set, mergers, poolings, removals, rerouted }
import ./names { are_distinct, distinct_names }
import ./stage { Stage }
import ./step { Step }

pub data Effect { change: Change, after: Stage, averages: List<Dot> = [] }

// It takes over from the stage, and its new dots are the averages.
pub spec fn Effect.follows(self, stage: Stage) -> Bool {
  @change.starts_from(stage.ledger)
    and @change.ends_in(@after.ledger)
    and @change.moves.size == stage.ledger.fates.size + @averages.size
}

pub fn effect_of(step: Step, columns: [Column], dots: [Dot], stage: Stage) -> Effect {
  proved require dots.size == stage.ledger.fates.size
  claim result.follows(stage)
  claim is_carried_out(
    step, columns, dots, result.averages, stage, result.change.moves, result.after,
  )
  claim if are_told_apart(dots, stage) { are_told_apart(dots + result.averages, result.after) }
  claim if are_distinct(dots.map(dot => dot.name)) {
    are_distinct((dots + result.averages).map(dot => dot.name))
  }

  // The copy to keep never changes how many dots a merge leaves.
  claim if step is :merge_duplicates(names, _) {
    result.change.moves.count(move => move == :stay)
      == moves_to_first(names, columns, dots, stage).count(move => move == :stay)
  }

  match step {
    :remove_blanks(names) => {
      has_blank = pick(names, columns, dots).map(cells => cells.any(cell => cell is :blank))
      moving(stage, removals(stage.ledger, has_blank))
    }
    :remove_matching(condition) => {
      position = position_among(columns, condition.column)
      notation = columns[position].notation
      is_met = dots.map(dot => condition.matches(dot.cells[position], notation))
      moving(stage, removals(stage.ledger, is_met))
    }
    :merge_duplicates(names, keep) => moving(stage, merge_moves(names, keep, columns, dots, stage))
    :group(names) => grouping(names, columns, dots, stage)
    :average(column) => averaging(column, columns, dots, stage)
  }
}

// Each dot's cells in the named columns.
fn pick(names: [Text], columns: [Column], dots: [Dot]) -> List<List<Cell>> {
  claim result.size == dots.size
  claim every dot, cells in result { identical(cells[..], cells_under(names, columns, dots[dot])) }

  if names.is_empty() { return dots.map(dot => dot.cells) }
  positions = names.map(name => position_among(columns, name))
  dots.map(dot => positions.map(position => dot.cells[position]))
}

// Makes moves that leave the groups as they are.
fn moving(stage: Stage, take moves: List<Move>) -> Effect {
  proved require are_sound(moves, stage.ledger) and moves.size == stage.ledger.fates.size
  claim result.follows(stage) and result.change.moves == moves and result.after.keeps(stage.groups)

  change = Change(stage.ledger, moves)
  Effect { after: Stage(change.after(), stage.groups), change }
}

fn merge_moves(
  names: [Text],
  keep: Keep,
  columns: [Column],
  dots: [Dot],
  stage: Stage,
) -> List<Move> {
  proved require dots.size == stage.ledger.fates.size
  claim are_sound(result, stage.ledger) and result.size == dots.size
  claim is_merged(names, keep, columns, dots, stage, result)
  claim result.count(move => move == :stay)
    == moves_to_first(names, columns, dots, stage).count(move => move == :stay)

  firsts = moves_to_first(names, columns, dots, stage)
  :best(extreme, column) = keep else return firsts
  position = position_among(columns, column)
  rerouted(firsts, dots.map(dot => standing_of(dot.cells[position])), extreme)
}

// Each duplicate joins the first of its set.
fn moves_to_first(names: [Text], columns: [Column], dots: [Dot], stage: Stage) -> List<Move> {
  proved require dots.size == stage.ledger.fates.size
  claim are_sound(result, stage.ledger) and result.size == dots.size
  claim merges_just(result, (one, other) => are_duplicates(names, columns, dots, stage, one, other))
  claim every one in 0..dots.size {
    every other in 0..dots.size {
      if one != other {
        are_in_one_set(result, one, other)
          == are_duplicates(names, columns, dots, stage, one, other)
      }
    }
  }

  cells = pick(names, columns, dots)
  places = stage.group_numbers()
  keys = List.filled_by(dots.size, dot => duplicate_key(places[dot], cells[dot], names.is_empty()))
  prove every other in 0..dots.size {
    every one in 0..dots.size {
      are_duplicates(names, columns, dots, stage, one, other)
        == (keys[other] is not none and keys[one] == keys[other])
    }
  } by {
    if keys[one] is some((_, first)) and keys[other] is some((_, second)) {
      keys_tell_spelling(first, cells[one], second, cells[other])
    }
  }

  mergers(stage.ledger, keys)
}

// Duplicates are only looked for within a group. Two rows aren't the same person just because
// neither has an id, so a blank only matches a blank when whole rows are compared.
fn duplicate_key(group: Size?, cells: [Cell], is_whole_row: Bool) -> (Size, List<Text>)? {
  claim (result is not none) == (group is not none and can_match(cells, is_whole_row))
  claim if result is some((number, keys)) { group == number and are_keys_of(keys, cells) }

  if cells.any(cell => cell is :mixed or (cell is :blank and not is_whole_row)) { return none }
  (try group, keys_of(cells))
}

fn grouping(chosen: [Text], columns: [Column], dots: [Dot], stage: Stage) -> Effect {
  proved require dots.size == stage.ledger.fates.size
  claim result.follows(stage) and result.averages.is_empty()
  claim result.change.moves.all(move => move == :stay)
  claim is_grouped_by(chosen.sorted(), columns, dots, result.after)

  names = chosen.sorted()
  shown = stage.ledger.visible_dots()
  groups = if names.is_empty() {
    one_group(shown)
  } else {
    groups_by(names, shown, pick(names, columns, dots), pick(chosen, columns, dots))
  }

  change = Change(stage.ledger, List.filled(dots.size, Move.stay))
  after = Stage(change.after(), groups)
  prove has_true_keys(names, columns, dots, after)
  proof true_keys_sort_by_spelling(names, columns, dots, after)
  Effect { after, change }
}

// A dot that has no number can't be part of an average, so this step is the one that removes it.
fn averaging(column: Text, columns: [Column], dots: [Dot], stage: Stage) -> Effect {
  proved require dots.size == stage.ledger.fates.size
  claim result.follows(stage)
  claim is_averaged(
    column, columns, dots, result.averages, stage, result.change.moves, result.after,
  )
  claim if are_told_apart(dots, stage) { are_told_apart(dots + result.averages, result.after) }
  claim if are_distinct(dots.map(dot => dot.name)) {
    are_distinct((dots + result.averages).map(dot => dot.name))
  }

  position = position_among(columns, column)
  numbers = dots.map(dot => dot.cells[position].number())
  prove every dot, number in numbers { identical(number, number_under(column, columns, dots[dot])) }
  var averages = List<Dot>(), groups = List<Group>()
  for index, group in stage.groups {
    invariant groups.size == index and are_apart(groups)
    invariant every done, pooled in groups {
      is_pool_of(pooled, stage.groups[done], column, columns, dots, averages)
    }

    invariant every dot in dots.size..dots.size + averages.size {
      any pooled in groups { pooled.dots.has(dot) }
    }

    invariant every at, average in averages {
      average.figure is some(figure)
        and (any dot in 0..dots.size {
          stage.ledger.shows(dot) and figure.depth == dots[dot].depth() + 1
        })
        and (any done in 0..index { figure.group_key == stage.groups[done].key })
        and every earlier in 0..at { averages[earlier].figure?.group_key != figure.group_key }
    }

    members = group.dots.filter(dot => numbers[dot] is not none)
    if members.is_empty() {
      groups.push(Group { ..group, dots: [] })
      continue
    }

    groups.push(Group { ..group, dots: [dots.size + averages.size] })
    averages.push(average_of(members.map(dot => dots[dot]), group, column, position))
  }

  places = stage.group_numbers()
  assigned: List<Size?> = List.filled_by(dots.size, dot => {
    if numbers[dot] is none { return none }
    groups[try places[dot]].dots[0] - dots.size
  })

  change = Change(stage.ledger, poolings(stage.ledger, assigned, averages.size))
  after = Stage(change.after(), groups)
  prove every index, group in after.groups { group.dots == groups[index].dots }
  Effect { after, change, averages: named_apart(averages, dots) }
}

fn named_apart(take averages: List<Dot>, others: [Dot]) -> List<Dot> {
  names = distinct_names(averages.map(dot => dot.name), taken: others.map(dot => dot.name))
  for index, name in take names { averages[index].name = name }
  averages
}

proof fn keys_tell_spelling(one: [Text], ones: [Cell], other: [Text], others: [Cell]) {
  require are_keys_of(one, ones) and are_keys_of(other, others)

  claim (one == other) == are_spelled_alike(ones, others)
}

proof fn true_keys_sort_by_spelling(names: [Text], columns: [Column], dots: [Dot], stage: Stage) {
  require dots.size == stage.ledger.fates.size and has_true_keys(names, columns, dots, stage)

  claim is_grouped_by(names, columns, dots, stage)

  prove every one in 0..dots.size {
    every other in 0..dots.size {
      if stage.ledger.shows(one) and stage.ledger.shows(other) and not names.is_empty() {
        are_together(stage, one, other) == are_spelled_alike(
          cells_under(names, columns, dots[one]),
          cells_under(names, columns, dots[other]),
        )
      }
    }
  } by {
    if stage.groups.first_where(group => group.dots.has(one)) is some(first)
        and stage.groups.first_where(group => group.dots.has(other)) is some(second) {
      keys_tell_spelling(
        first.key.cells,
        cells_under(names, columns, dots[one]),
        second.key.cells,
        cells_under(names, columns, dots[other]),
      )
    }
  }
}
