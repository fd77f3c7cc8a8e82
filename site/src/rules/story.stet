// What a list of steps does to a table. Nothing here knows how long a clip lasts.
import ./column { Column }
import ./dot { Dot, Figure, Identity, row_name, rows_are_named_apart }
import ./effect { Effect, effect_of }
import ./grouping { one_group }
import ./ledger { Change, Ledger }
import ./meaning { are_told_apart, is_carried_out }
import ./names { are_distinct }
import ./sheet { Sheet }
import ./stage { Stage }
import ./step { Step }

// Step `i` makes change `i`, which leads from stage `i` to the next.
pub type Story {
  pub readonly columns: List<Column>,
  pub readonly row_count: Size,
  pub readonly dots: List<Dot>,
  pub readonly steps: List<Step>,
  pub readonly changes: List<Change>,
  pub readonly stages: List<Stage>,
}
  claim @changes.size == @steps.size and @stages.size == @steps.size + 1
  // Every ledger has all the rows, and only speaks of dots and steps that have names here.
  claim every index, stage in @stages {
    stage.ledger.row_count == @row_count
      and stage.ledger.steps_begun == index
      and stage.ledger.fates.size <= @dots.size
  }
  claim every index, change in @changes {
    change.before.row_count == @row_count
      and change.before.steps_begun == index + 1
      and change.before.fates.size <= @dots.size
  }
  claim @stages[@steps.size].ledger.fates.size == @dots.size
  claim every later, stage in @stages {
    every earlier in 0..later {
      @stages[earlier].ledger.fates.size <= stage.ledger.fates.size
    }
  }
  // The story starts with a dot on show for each row, and each step takes over from the last.
  claim @stages[0].ledger.fates.size == @row_count
  claim every fate in @stages[0].ledger.fates { fate == :visible }
  // Until they're grouped, the rows are all together, so any two may be merged or averaged.
  claim @stages[0].groups.size == 1
  claim every index, change in @changes {
    change.starts_from(@stages[index].ledger) and change.ends_in(@stages[index + 1].ledger)
  }
  // Each step does to the dots what its kind of clip is meant to.
  claim every index, step in @steps {
    (before, after) = (@stages[index], @stages[index + 1])
    (earlier, made) =
      (@dots[..before.ledger.fates.size], @dots[before.ledger.fates.size..after.ledger.fates.size])
    is_carried_out(step, @columns, earlier, made, before, @changes[index].moves, after)
  }
  // Every dot has a name and an identity of its own.
  claim are_told_apart(@dots, @stages[@steps.size])
  claim are_distinct(@dots.map(dot => dot.name))

pub fn Story.new(sheet: Sheet, steps: [Step]) -> Story {
  claim result.row_count == sheet.rows.size
    and result.steps == steps
    and result.columns == sheet.columns
  claim every row, cells in sheet.rows { identical(result.dots[row].cells, cells) }

  dots = List.filled_by(sheet.rows.size, row => Dot { name: row_name(row), cells: sheet.rows[row] })
  prove every later in 0..dots.size {
    every earlier in 0..later { dots[earlier].name != dots[later].name }
  } by {
    rows_are_named_apart(earlier, later)
  }

  ledger = Ledger(dots.size)
  first = Stage(ledger, one_group(ledger.visible_dots()))
  var story = Story {
    columns: sheet.columns,
    row_count: dots.size,
    dots,
    steps: [],
    changes: [],
    stages: [first],
  }

  for step in steps { story.perform(step) }

  story
}

pub fn Story.ending(self) -> read Stage { @stages[@steps.size] }

pub fn Story.identity_of(self, dot: Size) -> Identity {
  @dots[dot].figure?.identity() else :row(dot)
}

pub fn Story.dot_with(self, identity: Identity) -> Size? {
  claim if result is some(dot) { dot < @dots.size }
  claim every dot in 0..@dots.size { (@identity_of(dot) == identity) == (result == dot) }

  for dot in reverse 0..@dots.size {
    if @identity_of(dot) == identity { return dot }
  }

  none
}

// The averages that are on show at a stage, in the order of their groups.
pub fn Story.figures_at(self, stage: Stage) -> List<(Size, Figure)> {
  claim every it in result {
    stage.ledger.shows(it.0) and it.0 < @dots.size and identical(@dots[it.0].figure, some(it.1))
  }

  claim every index, dot in @dots {
    if stage.ledger.shows(index) and dot.figure is not none {
      any it in result { it.0 == index }
    }
  }

  stage.groups.flat_map(group => group.dots.filter_map(dot => some((dot, try @dots[dot].figure))))
}

// The numbers that these dots bring to the average that a step takes.
pub fn Story.values_at(self, step: Size, members: [Size]) -> List<F64> {
  members.map(dot => {
    :join(average) = @changes[step].moves[dot] else panic("a member joins its average")
    figure = @dots[average].figure else panic("this step makes averages")
    @dots[dot].cells[figure.position].number() else panic("a member has a number")
  })
}

fn Story.perform(edit self, step: Step) {
  claim @row_count == old @row_count and @columns == old @columns and @steps == old @steps + [step]
  claim @dots.size >= old @dots.size and identical(@dots[..old @dots.size], old @dots[..])

  Effect { change, after, averages } = effect_of(step, @columns, @dots, @ending())
  @dots.extend(averages)
  @steps.push(step)
  @changes.push(change)
  @stages.push(after)
}
