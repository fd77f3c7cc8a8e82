// The axis that values are measured against, and how they're written.
import ./geometry { Box, mix }

pub data Scale { low: F64, high: F64 }

// It always includes 0, so that a bar's length is true to its value.
pub fn Scale.covering(values: [F64]) -> Scale {
  low = min(values.min() else 0.0, 0.0)
  high = max(values.max() else 0.0, 0.0)
  if high - low < 1e-280 { return Scale { low: 0.0, high: 1.0 } }

  // The margin leaves room for a figure beyond the end of its bar.
  margin = (high - low) * 0.13
  Scale {
    low: if low < 0.0 { low - margin } else { 0.0 },
    high: if high > 0.0 { high + margin } else { 0.0 },
  }
}

pub fn Scale.toward(self, other: Scale, amount: F64) -> Scale {
  if amount >= 1.0 { return other }
  Scale { low: mix(@low, other.low, amount), high: mix(@high, other.high, amount) }
}

pub fn Scale.y_of(self, value: F64, box: Box) -> F64 {
  box.bottom() - (value - @low) / (@high - @low) * box.height
}

// A few round values, at steps of 1, 2 or 5 times a power of ten.
pub fn Scale.ticks(self) -> List<F64> {
  rough = (@high - @low) / 7.0
  power = F64.from_decimal(1, magnitude(rough))
  step = power * ([1.0, 2.0, 5.0].first_where(it => it * power >= rough) else 10.0)
  first = (@low / step).ceil().to_int_clamped()
  last = (@high / step).floor().to_int_clamped()
  List.filled_by(last - first + 1, index => F64(first + index) * step)
}

fn magnitude(value: F64) -> Int { value.abs().log10().floor().to_int_clamped(-300, 300) }

// Four significant digits, or the whole number if that has more.
pub fn figure_text(value: F64) -> Text { with_extra_digits(value, 0) }

fn with_extra_digits(value: F64, extra: Int) -> Text {
  if value == 0.0 { return "0" }
  size = magnitude(value)
  if size >= 15 or size < -6 {
    return "{with_extra_digits(value / F64.from_decimal(1, size), extra)}e{size}"
  }

  places = places_for(value) + extra
  rounded = if places <= 15 { value.round_to(places) } else { value }
  plain = rounded.without_exponent()
  if size < 3 { return plain }
  whole = rounded.trunc().to_int_clamped().with_commas()
  if plain.cut('.').1 is some(fraction) { "{whole}.{fraction}" } else { whole }
}

fn places_for(value: F64) -> Int { max(3 - magnitude(value), 0) }

// An axis has little room, and its values are round, so large ones are abbreviated.
pub fn tick_text(value: F64) -> Text {
  if not 1e4 <= value.abs() < 1e15 { return figure_text(value) }
  thousands = magnitude(value) / 3
  "{figure_text(value / F64.from_decimal(1, thousands * 3))}{["k", "M", "B", "T"][thousands - 1]}"
}

// How a figure that has changed is written, wherever it's shown beside what it was.
pub data Contrast { before: Text, now: Text, change: Text }

// Both figures get as many more digits as it takes to tell them apart.
pub fn Contrast.between(from: F64, to: F64) -> Contrast {
  claim as_read(result.before) != as_read(result.now)

  for extra in 0..=16 {
    (before, now) = (with_extra_digits(from, extra), with_extra_digits(to, extra))
    if as_read(before) != as_read(now) {
      return Contrast { before, now, change: difference_text(from, to, extra: extra) }
    }
  }

  panic("a figure that has changed differs in one of its digits")
}

// What a reader takes a figure for. 1000 and 1,000 are spelled differently, but read the same.
fn as_read(text: Str) -> F64? { text.replace(",", "").to_float() }

// It has as many decimals as the figures do, unless it would then look like nothing.
fn difference_text(from: F64, to: F64, extra: Int = 0) -> Text {
  gap = (to - from).abs()
  rounded = gap.round_to(min(places_for(max(from.abs(), to.abs())) + extra, 15))
  "{if to < from { "−" } else { "+" }}{figure_text(if rounded == 0.0 { gap } else { rounded })}"
}

expect [0.0, 6.0, 6.5, 27.4349, -0.012345, 1234567.8, 2.5e20, 3e-9].map(figure_text)
  == ["0", "6", "6.5", "27.43", "-0.01235", "1,234,568", "2.5e20", "3e-9"]

expect difference_text(19.9341, 19.4913) == "−0.44"
expect difference_text(19.9341, 19.9343) == "+0.0002"
expect Scale.covering([12.0, 54.0]).ticks() == [0.0, 10.0, 20.0, 30.0, 40.0, 50.0, 60.0]
expect Scale.covering([-3.0, 2.0]).ticks() == [-3.0, -2.0, -1.0, 0.0, 1.0, 2.0]
expect [2000.0, 50_000.0, -1_500_000.0].map(tick_text) == ["2,000", "50k", "-1.5M"]
expect Scale.covering([0.0]) == Scale { low: 0.0, high: 1.0 }
