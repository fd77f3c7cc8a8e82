// What differs between two orders of the same steps.
import ./dot { Figure, Identity }
import ./journey { Outcome, outcomes }
import ./story { Story }

pub fn changed_rows(before: [Outcome], after: [Outcome]) -> List<Size> {
  require before.size == after.size
  claim every row in result { row < after.size and before[row].end != after[row].end }
  claim every row in 0..after.size {
    if before[row].end != after[row].end { result.has(row) }
  }

  var rows = List<Size>()
  for row, outcome in after {
    if before[row].end != outcome.end { rows.push(row) }
  }

  rows
}

// Rows whose outcomes changed in the same way.
pub data Shift { from: Text, to: Text, rows: List<Size> }

// The largest comes first.
pub fn shifts(before: [Outcome], after: [Outcome]) -> List<Shift> {
  changed_rows(before, after)
    .group_by(row => (before[row].heading(), after[row].heading()))
    .map((headings, rows) => Shift { from: headings.0, to: headings.1, rows })
    .sorted_by(shift => -shift.rows.size)
}

// A bar may be there in only one of the two orders.
pub data FigurePair { label: Text, before: Figure?, after: Figure? }

pub fn FigurePair.has_changed(self) -> Bool { @before?.value != @after?.value }

pub fn pair_figures(before: Story, after: Story) -> List<FigurePair> {
  var pairs = Map<Identity, FigurePair>()
  for (_, figure) in after.figures_at(after.ending()) {
    pairs[figure.identity()] = FigurePair { label: figure.label, before: none, after: figure }
  }

  for (_, figure) in before.figures_at(before.ending()) {
    lone = FigurePair { label: figure.label, before: none, after: none }
    pairs.get_or_insert(figure.identity(), lone).before = figure
  }

  pairs.values()
}

pub data Difference {
  // What each row's outcome was in the earlier order.
  before: List<Outcome>,
  rows: List<Size>,
  shifts: List<Shift>,
  figures: List<FigurePair>,
}

pub fn Difference.between(before: Story, after: Story) -> Difference {
  (earlier, later) = (outcomes(before), outcomes(after))
  Difference {
    rows: changed_rows(earlier, later),
    shifts: shifts(earlier, later),
    figures: pair_figures(before, after),
    before: List.filled_by(earlier.size, row => earlier[row].told_from(later[row])),
  }
}
