// Measures how far the predictions moved.

// How far the predictions moved, up or down. `worst_sample` is the first that moved the furthest.
pub data Drift { samples: Size, largest: F64, worst_sample: Size, mean: F64 }

Drift is Shown {
  fn text(self) -> Text {
    if @largest == 0.0 { return "none" }
    "largest {@largest} (sample {@worst_sample + 1}), mean {@mean}"
  }
}

pub data Overflow { sample: Size }

Overflow is Shown {
  fn text(self) -> Text {
    "the prediction for sample {@sample + 1} is too large for a 64-bit float"
  }
}

// Huge changes can overflow their sum, though their mean fits. So they're also added up in this
// unit, which is 2^64.
const large_unit = 18_446_744_073_709_551_616.0

pub fn measure(before: [F64], after: [F64]) -> Drift fails Overflow {
  require before.size == after.size, before.size > 0
  spec moves = changes(before, after)
  claim succeeds == every change in moves { change.is_finite() }
  claim if succeeds { result.describes(moves) }

  var largest = 0.0, worst_sample = 0, total = 0.0, large_units = 0.0
  for sample, prediction in before {
    invariant every i in 0..sample { moves[i].is_finite() and moves[i] <= largest }
    invariant 0 <= worst_sample < before.size and every i in 0..worst_sample { moves[i] < largest }
    invariant if sample == 0 {
      largest == 0.0 and worst_sample == 0
    } else {
      largest == moves[worst_sample]
    }

    invariant total >= 0.0 and large_units >= 0.0
    invariant identical(total, added_up(moves[..sample]))
    invariant identical(large_units, added_up_in(large_unit, moves[..sample]))

    change = (after[sample] - prediction).abs()
    if not change.is_finite() { fail Overflow { sample } }
    if change > largest { (largest, worst_sample) = (change, sample) }
    total += change
    large_units += change / large_unit
  }

  count = F64(before.size)
  mean = if total.is_finite() { total / count } else { large_units / count * large_unit }

  // Rounding can put the mean of nearly equal changes above them all.
  Drift { samples: before.size, largest, worst_sample, mean: min(mean, largest) }
}

pub spec fn changes(before: [F64], after: [F64]) -> [F64] {
  require before.size == after.size

  range_list(0, before.size).map(sample => (after[sample] - before[sample]).abs())
}

pub spec fn Drift.describes(self, moves: [F64]) -> Bool {
  @samples == moves.size
    and @worst_sample < moves.size
    and @largest == moves[@worst_sample]
    and (every change in moves { change <= @largest })
    and (every change in moves[..@worst_sample] { change < @largest })
    and @mean <= @largest
    and if added_up(moves).is_finite() {
      identical(@mean, min(added_up(moves) / F64(@samples), @largest))
    } else {
      identical(@mean, min(added_up_in(large_unit, moves) / F64(@samples) * large_unit, @largest))
    }
}

// The sum in 64-bit floats, from first to last.
spec fn added_up(moves: [F64]) -> F64 {
  last = moves.last() else return 0.0
  added_up(moves[..moves.size - 1]) + last
}

spec fn added_up_in(unit: F64, moves: [F64]) -> F64 {
  last = moves.last() else return 0.0
  added_up_in(unit, moves[..moves.size - 1]) + last / unit
}
