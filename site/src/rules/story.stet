// What a list of steps does to a table. Nothing here knows how long a clip lasts.
import ./cell { Cell, keys_of }
import ./dot { Dot, Figure, Identity, average_of, row_name, rows_are_named_apart }
import ./grouping { Group, are_apart, groups_by, one_group }
import ./ledger { Change, Ledger, Move, are_sound }
import ./moves { mergers, poolings, removals }
import ./names { are_distinct, distinct_names }
import ./sheet { Sheet }
import ./stage { Stage }
import ./step { Step }

// Step `i` makes change `i`, which leads from stage `i` to the next.
pub type Story {
  pub readonly row_count: Size,
  pub readonly dots: List<Dot>,
  pub readonly steps: List<Step>,
  pub readonly changes: List<Change>,
  pub readonly stages: List<Stage>,
}
  claim @changes.size == @steps.size and @stages.size == @steps.size + 1
  // Every ledger has all the rows, and only speaks of dots and steps that have names here.
  claim every index, stage in @stages {
    stage.ledger.row_count == @row_count
      and stage.ledger.steps_begun == index
      and stage.ledger.fates.size <= @dots.size
  }
  claim every index, change in @changes {
    change.before.row_count == @row_count
      and change.before.steps_begun == index + 1
      and change.before.fates.size <= @dots.size
  }
  claim @stages[@steps.size].ledger.fates.size == @dots.size
  // The story starts with a dot on show for each row, and each step takes over from the last.
  claim @stages[0].ledger.fates.size == @row_count
  claim every fate in @stages[0].ledger.fates { fate == :visible }
  claim every index, change in @changes {
    change.starts_from(@stages[index].ledger) and change.ends_in(@stages[index + 1].ledger)
  }
  // Every dot has a name of its own.
  claim are_distinct(@dots.map(dot => dot.name))

pub fn Story.new(sheet: Sheet, steps: [Step]) -> Story {
  claim result.row_count == sheet.rows.size and result.steps == steps

  dots = List.filled_by(sheet.rows.size, row => Dot { name: row_name(row), cells: sheet.rows[row] })
  prove every later in 0..dots.size {
    every earlier in 0..later { dots[earlier].name != dots[later].name }
  } by {
    rows_are_named_apart(earlier, later)
  }

  ledger = Ledger(dots.size)
  first = Stage(ledger, one_group(ledger.visible_dots()))
  var story = Story { row_count: dots.size, dots, steps: [], changes: [], stages: [first] }
  for step in steps {
    story.perform(step, step.columns().map(name => sheet.position_of(name)))
  }

  story
}

pub fn Story.ending(self) -> read Stage { @stages[@steps.size] }

pub fn Story.identity_of(self, dot: Size) -> Identity {
  @dots[dot].figure?.identity() else :row(dot)
}

pub fn Story.dot_with(self, identity: Identity) -> Size? {
  claim if result is some(dot) { dot < @dots.size and @identity_of(dot) == identity }
  claim if result is none {
    every dot in 0..@dots.size { @identity_of(dot) != identity }
  }

  for dot in reverse 0..@dots.size {
    if @identity_of(dot) == identity { return dot }
  }

  none
}

// The averages that are on show at a stage, in the order of their groups.
pub fn Story.figures_at(self, stage: Stage) -> List<(Size, Figure)> {
  stage.groups.flat_map(group => group.dots.filter_map(dot => some((dot, try @dots[dot].figure))))
}

// The numbers that these dots bring to the average that a step takes.
pub fn Story.values_at(self, step: Size, members: [Size]) -> List<F64> {
  members.map(dot => {
    :join(average) = @changes[step].moves[dot] else panic("a member joins its average")
    figure = @dots[average].figure else panic("this step makes averages")
    @dots[dot].cells[figure.position].number() else panic("a member has a number")
  })
}

// `positions` are the places of the step's columns in the table.
fn Story.perform(edit self, step: Step, positions: [Size]) {
  claim @row_count == old @row_count and @steps == old @steps + [step]

  stage = copy @ending()
  Plan { moves, groups, averages } = plan(step, positions, @dots, stage)
  change = Change(stage.ledger, moves)
  next = Stage(change.after(), groups)

  @dots.extend(named_apart(averages, @dots))
  @steps.push(step)
  @changes.push(change)
  @stages.push(next)
}

fn named_apart(averages: [Dot], others: [Dot]) -> List<Dot> {
  if averages.is_empty() { return [] }
  names = distinct_names(averages.map(dot => dot.name), taken: others.map(dot => dot.name))
  List.filled_by(averages.size, index => Dot { ..averages[index], name: names[index] })
}

data Plan { moves: List<Move>, groups: List<Group>, averages: List<Dot> = [] }

// Its moves can be made, and each dot that they leave on show has a group.
spec fn Plan.fits(self, stage: Stage) -> Bool {
  are_sound(@moves, stage.ledger)
    and @moves.size == stage.ledger.fates.size + @averages.size
    and are_apart(@groups)
    and every dot, move in @moves {
      if move == :stay and (dot >= stage.ledger.fates.size or stage.ledger.shows(dot)) {
        any group in @groups { group.dots.has(dot) }
      }
    }
}

fn plan(step: Step, positions: [Size], dots: [Dot], stage: Stage) -> Plan {
  proved require dots.size == stage.ledger.fates.size
  claim result.fits(stage)

  moves = match step {
    :remove_blanks(_) => removals(stage.ledger, dots.map(dot => pick(dot, positions).has(:blank)))
    :remove_matching(condition) =>
      removals(stage.ledger, dots.map(dot => condition.matches(dot.cells[positions[0]])))
    :merge_duplicates(_) => mergers(stage.ledger, duplicate_keys(dots, stage.groups, positions))
    :group([]) => return Plan {
      moves: List.filled(dots.size, Move.stay),
      groups: one_group(stage.ledger.visible_dots()),
    }
    :group(columns) => {
      groups = groups_by(columns, stage.ledger.visible_dots(), dot => pick(dots[dot], positions))
      return Plan { moves: List.filled(dots.size, Move.stay), groups }
    }
    :average(column) => return plan_averages(column, positions[0], dots, stage)
  }

  Plan { moves, groups: stage.groups }
}

// A step that names no columns looks at them all.
fn pick(dot: Dot, positions: [Size]) -> List<Cell> {
  if positions.is_empty() { dot.cells } else { positions.map(position => dot.cells[position]) }
}

// Duplicates are only looked for within a group. Two rows aren't the same person just because
// neither has an id, so a blank only matches a blank when whole rows are compared.
fn duplicate_keys(dots: [Dot], groups: [Group], positions: [Size]) -> List<(Size, List<Text>)?> {
  var keys: List<(Size, List<Text>)?> = List.filled(dots.size, none)
  for index, group in groups {
    for dot in group.dots {
      cells = pick(dots[dot], positions)
      if cells.has(:mixed) or (cells.has(:blank) and not positions.is_empty()) { continue }
      keys[dot] = (index, keys_of(cells))
    }
  }

  keys
}

// A dot that has no number can't be part of an average, so this step is the one that removes it.
fn plan_averages(column: Str, position: Size, dots: [Dot], stage: Stage) -> Plan {
  proved require dots.size == stage.ledger.fates.size
  claim result.fits(stage)

  var assigned: List<Size?> = List.filled(dots.size, none)
  var averages = List<Dot>(), groups = List<Group>()
  for index, group in stage.groups {
    invariant groups.size == index and are_apart(groups)
    invariant every done, made in groups {
      made.key == stage.groups[done].key
        and every dot in made.dots { dot < dots.size + averages.size }
    }

    invariant every dot in dots.size..dots.size + averages.size {
      any made in groups { made.dots.has(dot) }
    }

    members = group.dots.filter(dot => dots[dot].cells[position].number() is not none)
    if members.is_empty() {
      groups.push(Group { ..group, dots: [] })
      continue
    }

    for dot in members { assigned[dot] = averages.size }
    groups.push(Group { ..group, dots: [dots.size + averages.size] })
    averages.push(average_of(members.map(dot => dots[dot]), group, column, position))
  }

  Plan { moves: poolings(stage.ledger, assigned, averages.size), groups, averages }
}
