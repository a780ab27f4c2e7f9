fn rounded(original: F64, gap: Gap) -> F64? { round_threshold(original, gap).map(halves.value) }

// From 2,048 to 4,096, the half floats are the even numbers.
test "a threshold rounds away from the nearest half float if a sample is in the way" {
  expect rounded(2048.5, Gap { left: 2040.0, right: 2060.0 }) == 2048.0
  expect rounded(2048.5, Gap { left: 2048.25, right: 2060.0 }) == 2050.0
  expect rounded(2049.5, Gap { left: 2040.0, right: 2049.75 }) == 2048.0
  expect rounded(-2048.5, Gap { left: -2060.0, right: -2048.25 }) == -2050.0
  expect rounded(2049.0, Gap { left: 2048.5, right: 2049.5 }) is none
}

test "a threshold may equal the left side's value, but not the right side's" {
  expect rounded(2049.5, Gap { left: 2048.0, right: 2050.0 }) == 2048.0
  expect rounded(2049.5, Gap { left: 2049.0, right: 2050.0 }) is none
  expect rounded(-1e-30, Gap { left: -1e-20, right: each(0.0, -0.0) }) is none
  expect rounded(1e-35, Gap { left: each(0.0, -0.0), right: 1e-20 }) == 0.0
}

test "a tie goes to the even bit pattern" {
  expect rounded(2049.0, Gap {}) == 2048.0
  expect rounded(2051.0, Gap {}) == 2052.0
  expect rounded(-2051.0, Gap {}) == -2052.0
}

test "a threshold beyond the range comes back to its end, and never becomes infinite" {
  expect rounded(1e300, Gap { left: 5.0 }) == 65_504.0
  expect rounded(-1e300, Gap { right: 5.0 }) == -65_504.0
  expect rounded(1e6, Gap { left: 70_000.0 }) is none
  expect rounded(-1e6, Gap { right: -65_504.0 }) is none
}

test "leaves, and thresholds with no samples, round as IEEE 754 says around every midpoint" {
  for bits in 0..0x7bff {
    middle =
      (halves.value(F16.from_bits(u16(bits))) + halves.value(F16.from_bits(u16(bits + 1)))) / 2.0
    for x in [middle, middle.nextafter(0.0), middle.nextafter(1e9)] {
      for signed in [x, -x] {
        expect round_leaf(signed) == F16.from_f64(signed)
        expect round_threshold(signed, Gap {}) == F16.from_f64(signed)
      }
    }
  }
}

test "a leaf rounds to the nearest half float, unless that's infinite" {
  expect round_leaf(0.1) == F16.from_bits(0x2e66)
  expect round_leaf(-1e-30) == F16.from_bits(0x8000)
  expect round_leaf(65_519.9) == F16.from_bits(0x7bff)
  expect round_leaf(each(65_520.0, -65_520.0, 1e300)) is none
}

test "a leaf that's already a half float keeps its bits" {
  for bits in 0..65_536 {
    half = F16.from_bits(u16(bits))
    if halves.is_finite(half) { expect round_leaf(halves.value(half)) == half }
  }
}
