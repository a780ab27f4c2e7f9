test "moves up and down don't cancel, and the first of the furthest is named" {
  expect measure([1.0, 5.0, 3.0, 0.0], [1.0, 3.0, 5.0, 1.0])
    == Drift { samples: 4, largest: 2.0, worst_sample: 1, mean: 1.25 }
}

test "the first prediction that isn't finite is refused, on either side" {
  (finite, overflowed) = ([0.0, 1.0, 2.0], [0.0, F64.infinity(), F64.infinity()])
  expect measure(finite, overflowed) fails Overflow { sample: 1 }
  expect measure(overflowed, each(finite, overflowed)) fails Overflow { sample: 1 }
}
