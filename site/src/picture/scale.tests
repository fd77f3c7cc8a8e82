import ../rules/cell { read_number }

fn reading(text: Str) -> F64 { read_number(text) else panic("{text} isn't a number") }

// Whether the text is the value, rounded no further than to `step`.
fn is_within(text: Str, value: F64, step: F64) -> Bool { (reading(text) - value).abs() <= step }

test "figures that differ in any of their digits read differently, the right way round" (
  start: Int,
  step: i16,
  power: i8,
) {
  // The figures have up to twelve digits, and some lie on either side of a power of ten.
  digits = each(start % 1_000_000, start % 1_000_000_000_000, 1_000_000_000 - Int(step) / 2)
  exponent = each(Int(power) % 8 - 6, Int(power) % 80)
  if step == 0 { return }
  (from, to) = (F64.from_decimal(digits, exponent), F64.from_decimal(digits + Int(step), exponent))
  contrast = Contrast.between(from, to)
  expect reading(contrast.before) != reading(contrast.now)
  expect (reading(contrast.before) < reading(contrast.now)) == (step > 0)
  expect contrast.change.starts_with(if step > 0 { "+" } else { "−" })
  expect is_within(contrast.before, from, from.abs() * 0.00051)
  expect is_within(contrast.now, to, to.abs() * 0.00051)
}

fn texts(from: F64, to: F64) -> List<Text> {
  contrast = Contrast.between(from, to)
  [contrast.before, contrast.now, contrast.change]
}

test "a figure gets no more digits than it needs, and its change has as many decimals" {
  expect texts(19.9341, 19.4913) == ["19.93", "19.49", "−0.44"]
  expect texts(19.9341, 19.9343) == ["19.9341", "19.9343", "+0.0002"]
  expect texts(-1000.6, -1001.4) == ["-1,000.6", "-1,001.4", "−0.8"]
  expect texts(999.96, 1000.2) == ["999.96", "1,000.2", "+0.2"]
  expect texts(2.50001e20, 2.50002e20) == ["2.50001e20", "2.50002e20", "+1e15"]
  expect texts(99_999_999_999_999.1, 99_999_999_999_999.3)
    == ["99,999,999,999,999.1", "99,999,999,999,999.3", "+0.2"]
}
