test "moves up and down don't cancel, and the first of the furthest is named" {
  expect measure([1.0, 5.0, 3.0, 0.0], [1.0, 3.0, 5.0, 1.0])
    == Drift { samples: 4, largest: 2.0, worst_sample: 1, mean: 1.25 }
}

test "the first prediction that isn't finite is refused, on either side" {
  (finite, overflowed) = ([0.0, 1.0, 2.0], [0.0, F64.infinity(), F64.infinity()])
  expect measure(finite, overflowed) fails Overflow { sample: 1 }
  expect measure(overflowed, each(finite, overflowed)) fails Overflow { sample: 1 }
}

test "a mean that rounding puts below the largest change keeps its digits" {
  expect measure([0.0; 10], [0.1; 10]).mean == 0.09999999999999999
}

test "changes whose sum overflows still have their mean" {
  expect measure([0.0; 4], [1e308, -1e308, 0.0, 0.0]).mean == 5e307
  count = each(2, 3, 5, 1000)
  mean = measure(List.filled(count, 0.0), List.filled(count, F64.max_value())).mean
  expect 1.0 - 1e-15 < mean / F64.max_value() <= 1.0
}
