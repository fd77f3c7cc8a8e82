// A dot is one of the table's rows, or an average that a step has made.
import ./cell { Cell }
import ./grouping { Group, GroupKey }

const significant_digits = 12

// `count` is how many values were averaged, and `group_key` is the key of the group they were in.
pub data Figure {
  column: Text,
  position: Size,
  label: Text,
  group_key: GroupKey,
  value: F64,
  // How far rounding may have moved the value, here and in the averages that it's made from.
  margin: F64,
  count: Size,
  // It's 1 for an average of rows, 2 for an average of those, and so on.
  depth: Size,
}

// Which dot this is, in terms that hold in any order of the steps. Names are only for people to
// read, and nothing is looked up or compared by one.
pub type Identity = row(Size) | average(group: GroupKey, column: Text, depth: Size)

// Figures from two orders of the steps are the same bar if they have the same identity.
pub fn Figure.identity(self) -> Identity { :average(@group_key, @column, @depth) }

pub data Dot { name: Text, cells: List<Cell>, figure: Figure? = none }

// How many rounds of averaging went into the dot.
pub fn Dot.depth(self) -> Size { @figure?.depth else 0 }

pub fn row_name(row: Size) -> Text { "Row {(row + 1).with_commas()}" }

pub proof fn rows_are_named_apart(one: Size, other: Size) {
  claim if row_name(one) == row_name(other) { one == other }

  // Each number can be read back from its name.
  decimal_without_commas(one + 1)
  decimal_without_commas(other + 1)
}

// Every one of the members has a number at `position`, which is the place of `column`.
pub fn average_of(members: [Dot], group: Group, column: Str, position: Size) -> Dot {
  require not members.is_empty()

  values = members.map(dot => dot.cells[position].number() else panic("members have numbers"))
  value = mean(values)
  inherited = members.map(dot => if dot.figure is some(it) and it.position == position {
    it.margin
  } else {
    0.0
  })

  // That's half of the last digit, and a little more for the noise in the sum.
  margin = F64.from_decimal(6, last_digit(values) - 1) + (inherited.max() else 0.0)
  var cells = List.filled_by(members[0].cells.size, at => shared_cell(members, at))
  cells[position] = :filled(value.without_exponent(), value)
  depth = members[0].depth() + 1
  subject = if depth == 1 { " {column}" } else { " of averages".repeat(depth - 1) }
  Dot {
    name: "Average{subject} for {group.label}",
    cells,
    figure: Figure {
      column,
      position,
      label: group.label,
      group_key: group.key,
      value,
      margin,
      count: members.size,
      depth,
    },
  }
}

fn shared_cell(members: [Dot], position: Size) -> Cell {
  first = members[0].cells[position]
  if members.all(dot => dot.cells[position] == first) { first } else { :mixed }
}

// The last digits of a sum are noise. They're rounded away, or the mean of 0.1, 0.2 and 0.3 would
// be "above 0.2".
pub fn mean(values: [F64]) -> F64 {
  exponent = last_digit(values)
  digits = values.sum() / F64(values.size) / F64.from_decimal(1, exponent)
  F64.from_decimal(digits.round().to_int_clamped(), exponent)
}

// The power of ten that the mean of these is rounded to.
fn last_digit(values: [F64]) -> Int {
  largest = values.map(value => value.abs()).max() else 0.0
  exponent = max(largest, 1e-280).log10().floor().to_int_clamped(-280, 280) + 1 - significant_digits

  // Below 1e15 a figure is written out in full, so its units have to be right.
  if largest < 1e15 { min(exponent, -1) } else { exponent }
}

expect mean([0.0, 0.0]) == 0.0
expect mean([0.1, 0.2, 0.3]) == 0.2
expect mean([0.1, 0.2, -0.3]) == 0.0
expect mean([1.0, 2.0, 6.0]) == 3.0
expect mean([2e-9, 4e-9]) == 3e-9
expect mean([1e100, 1e100]) == 1e100
expect mean([-0.1, -0.2, -0.3]) == -0.2

test "a mean of sums of money is right to eleven digits of the largest" (
  first: i32,
  rest: List<i32>,
) {
  cents = ([first] + rest).map(it => Int(it))
  exact = F64(cents.sum()) / F64(cents.size * 100)
  largest = F64(cents.map(it => it.abs()).max() else 0) / 100.0
  expect (mean(cents.map(it => F64(it) / 100.0)) - exact).abs() <= largest * 1e-11
}

// A figure below 1e15 is written out in full.
test "a mean is right to the unit, however many digits it has" (first: Int, rest: List<Int>) {
  limit = Int(10).pow(each(3, 12, 13, 15))
  values = ([first] + rest.first_items(7)).map(it => it % limit)
  exact = F64(values.sum()) / F64(values.size)
  expect (mean(values.map(it => F64(it))) - exact).abs() <= 0.5
}
