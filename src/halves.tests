fn around(x: F64) -> (F64?, F64?) {
  found = neighbors(x)
  (found.at_or_below.map(value), found.above.map(value))
}

test "neighbors, worked by hand" {
  expect around(2049.0) == (2048.0, 2050.0)
  expect around(2048.0) == (2048.0, 2050.0)
  expect around(-2048.0) == (-2048.0, -2047.0)
  expect around(0.1) == (0.0999755859375, 0.10003662109375)
}

test "neighbors at zero and at the ends of the range" {
  tiniest = 1.0 / 16_777_216.0
  expect around(each(0.0, -0.0, 1e-300)) == (0.0, tiniest)
  expect around(-1e-300) == (-tiniest, 0.0)
  expect around(each(65_504.0, 1e300)) == (65_504.0, none)
  expect around(-65_504.5) == (none, -65_504.0)
}

test "every bit pattern has the value that IEEE 754 gives it" {
  for bits in 0..65_536 {
    half = F16.from_bits(u16(bits))
    (exponent, fraction) = (bits / 1024 % 32, bits % 1024)
    expect is_finite(half) == (exponent < 31)
    if exponent == 31 { continue }
    size = if exponent == 0 {
      F64(fraction).ldexp(-24)
    } else {
      F64(1024 + fraction).ldexp(exponent - 25)
    }

    expect value(half) == if bits < 0x8000 { size } else { -size }
  }
}
