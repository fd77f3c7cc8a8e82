// What differs between two orders of the same steps.
import ./dot { Figure, Identity }
import ./grouping { GroupKey }
import ./journey { Outcome, ends_in, kept_copy_of, outcomes }
import ./names { are_distinct, distinct_names }
import ./story { Story }

pub fn changed_rows(before: [Outcome], after: [Outcome]) -> List<Size> {
  require before.size == after.size
  claim every row in result { row < after.size and before[row].end != after[row].end }
  claim every row in 0..after.size {
    if before[row].end != after[row].end { result.has(row) }
  }

  var rows = List<Size>()
  for row, outcome in after {
    if before[row].end != outcome.end { rows.push(row) }
  }

  rows
}

// Rows whose outcomes changed in the same way.
pub data Shift { from: Text, to: Text, rows: List<Size> }

// The largest comes first.
pub fn shifts(before: [Outcome], after: [Outcome]) -> List<Shift> {
  changed_rows(before, after)
    .group_by(row => (before[row].heading(), after[row].heading()))
    .map((headings, rows) => Shift { from: headings.0, to: headings.1, rows })
    .sorted_by(shift => -shift.rows.size)
}

// A bar may be there in only one of the two orders.
pub data FigurePair { label: Text, before: Figure?, after: Figure? }

// The same figure may have been rounded differently in the two orders.
pub fn FigurePair.has_changed(self) -> Bool {
  (some(was), some(now)) = (@before, @after) else return true
  (now.value - was.value).abs() > was.margin + now.margin
}

pub fn pair_figures(before: Story, after: Story) -> List<FigurePair> {
  claim are_paired(result, final_figures(before), final_figures(after))

  (earlier, later) = (final_figures(before), final_figures(after))
  var pairs = Map<Identity, FigurePair>()
  for figure in later {
    invariant every identity, pair in pairs {
      pair.before is none
        and pair.after is some(bar)
        and bar.identity() == identity
        and is_among(bar, later)
    }

    pairs[figure.identity()] = FigurePair { label: figure.label, before: none, after: figure }
  }

  for done, figure in earlier {
    invariant every identity, pair in pairs {
      (pair.before is not none or pair.after is not none)
        and (pair.before is not some(bar)
          or (bar.identity() == identity and is_among(bar, earlier)))
        and (pair.after is not some(bar) or (bar.identity() == identity and is_among(bar, later)))
    }

    invariant every bar in later { pairs.get(bar.identity())?.after is not none }
    invariant every bar in earlier[..done] { pairs.get(bar.identity())?.before is not none }

    lone = FigurePair { label: figure.label, before: none, after: none }
    pairs.get_or_insert(figure.identity(), lone).before = figure
  }

  pairs.values()
}

fn final_figures(story: Story) -> List<Figure> {
  spec ledger = story.stages[story.steps.size].ledger
  claim every index, dot in story.dots {
    if ledger.shows(index) and dot.figure is some(bar) { is_among(bar, result) }
  }

  claim every bar in result {
    any index, dot in story.dots { ledger.shows(index) and identical(dot.figure, some(bar)) }
  }

  claim every one in result {
    every other in result { one.identity() != other.identity() or identical(one, other) }
  }

  story.figures_at(story.ending()).map(((_, figure)) => figure)
}

// Every bar is listed and nothing else is, and two are side by side just if they're the same bar.
spec fn are_paired(pairs: [FigurePair], earlier: [Figure], later: [Figure]) -> Bool {
  (every bar in earlier {
    any pair in pairs { identical(pair.before, some(bar)) }
  })
    and (every bar in later {
      any pair in pairs { identical(pair.after, some(bar)) }
    })
    and every pair in pairs {
      match (pair.before, pair.after) {
        (some(was), some(now)) =>
          is_among(was, earlier) and is_among(now, later) and was.identity() == now.identity()
        (some(was), none) =>
          is_among(was, earlier) and later.all(bar => bar.identity() != was.identity())
        (none, some(now)) =>
          is_among(now, later) and earlier.all(bar => bar.identity() != now.identity())
        (none, none) => false
      }
    }
}

spec fn is_among(bar: Figure, bars: [Figure]) -> Bool {
  any other in bars { identical(other, bar) }
}

// The columns that the final bars come from. `grouped` is in the order of a label's parts.
data Origin { grouped: List<Text> = [], averaged: Text = "" }

fn origin_of(story: Story) -> Origin {
  var grouped = List<Text>(), origin = Origin {}
  for step in story.steps {
    if step is :group(columns) { grouped = columns }
    if step is :average(averaged) { origin = Origin { grouped, averaged } }
  }

  origin
}

// A label, with the columns in which this origin differs from the other.
fn Origin.told_from(self, other: Origin, label: Text) -> Text {
  is_plain = @grouped == other.grouped or @grouped.is_empty()
  group = if is_plain { label } else { "{@grouped.join(" · ")}: {label}" }
  if @averaged == other.averaged { group } else { "Average {@averaged} for {group}" }
}

fn named_apart(pairs: [FigurePair], earlier: Origin, later: Origin) -> List<FigurePair> {
  claim result.size == pairs.size and are_distinct(result.map(pair => pair.label))
  claim every index, pair in pairs {
    identical(result[index].before, pair.before) and identical(result[index].after, pair.after)
  }

  namesakes = pairs.group_by(pair => pair.label)
  labels = distinct_names(pairs.map(pair => {
    if namesakes.get(pair.label)?.size == 1 { return pair.label }
    if pair.after is none {
      earlier.told_from(later, pair.label)
    } else {
      later.told_from(earlier, pair.label)
    }
  }))

  List.filled_by(pairs.size, index => FigurePair { ..pairs[index], label: labels[index] })
}

data Place { bar: Identity, group: GroupKey }

fn final_places(story: Story) -> List<Place> {
  claim every group in story.ending().groups {
    every dot in group.dots {
      if story.dots.get(dot)?.figure is some(bar) {
        any place in result { place.bar == bar.identity() and place.group == group.key }
      }
    }
  }

  claim every place in result {
    any group in story.ending().groups {
      group.key == place.group and any dot in group.dots {
        story.dots.get(dot)?.figure is some(bar) and bar.identity() == place.bar
      }
    }
  }

  var places = List<Place>()
  for group in story.ending().groups {
    for dot in group.dots {
      if story.dots[dot].figure is some(bar) {
        places.push(Place { bar: bar.identity(), group: group.key })
      }
    }
  }

  places
}

fn has_moved(earlier: [Place], later: [Place]) -> Bool {
  claim result == any was in earlier {
    any now in later { was.bar == now.bar and was.group != now.group }
  }

  by_bar = earlier.group_by(place => place.bar)
  later.any(
    now => by_bar.get(now.bar) is some(places) and places.any(was => was.group != now.group)
  )
}

pub data Difference {
  // What each row's outcome was in the earlier order.
  before: List<Outcome>,
  rows: List<Size>,
  shifts: List<Shift>,
  figures: List<FigurePair>,
  has_regrouped_bars: Bool,
}

pub fn Difference.between(before: Story, after: Story) -> Difference {
  require before.row_count == after.row_count
  claim every row in result.rows { row < after.row_count }
  claim every row in 0..after.row_count {
    result.rows.has(row) == not ends_alike(before, after, row)
  }

  claim are_paired(result.figures, final_figures(before), final_figures(after))
  claim are_distinct(result.figures.map(pair => pair.label))
  claim result.has_regrouped_bars == is_a_bar_regrouped(before, after)
  claim result.before.size == before.row_count
  claim every row, outcome in result.before { ends_in(before, row, outcome.end) }

  (earlier, later) = (outcomes(before), outcomes(after))
  Difference {
    rows: changed_rows(earlier, later),
    shifts: shifts(earlier, later),
    figures: named_apart(pair_figures(before, after), origin_of(before), origin_of(after)),
    has_regrouped_bars: has_moved(final_places(before), final_places(after)),
    before: List.filled_by(earlier.size, row => earlier[row].told_from(later[row])),
  }
}

// In both stories the row is on show in the same group, is removed by the same step, or is inside
// the same dot by way of the same kept copy. No name comes into it.
spec fn ends_alike(before: Story, after: Story, row: Size) -> Bool {
  require row < before.row_count and row < after.row_count

  match (before.ending().ledger.fates[row], after.ending().ledger.fates[row]) {
    (:visible, :visible) => any one in before.ending().groups {
      one.dots.has(row)
        and any other in after.ending().groups { other.dots.has(row) and other.key == one.key }
    }
    (:removed(one), :removed(other)) => before.steps[one] == after.steps[other]
    (:merged(one), :merged(other)) => before.identity_of(one) == after.identity_of(other)
      and match (kept_copy_of(before, row), kept_copy_of(after, row)) {
        (some(first), some(second)) => before.identity_of(first) == after.identity_of(second)
        (none, none) => true
        else => false
      }
    else => false
  }
}

// Some bar is there at the end of both stories, in groups that aren't the same.
spec fn is_a_bar_regrouped(before: Story, after: Story) -> Bool {
  any one in before.ending().groups {
    any other in after.ending().groups {
      one.key != other.key and any was in one.dots {
        any now in other.dots {
          before.dots.get(was)?.figure is some(first)
            and after.dots.get(now)?.figure is some(second)
            and first.identity() == second.identity()
        }
      }
    }
  }
}
