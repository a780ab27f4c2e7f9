// Chooses the half floats that stand for thresholds and leaf values.

import half { F16 }
import ./halves

// The room around a split's threshold: the largest training value that goes left, and the smallest
// that goes right. A side that no sample takes is infinitely far away.
pub data Gap { left: F64 = -F64.infinity(), right: F64 = F64.infinity() }

// Whether the threshold sends `left` to the left and `right` to the right.
pub fn Gap.fits(self, threshold: F64) -> Bool { @left <= threshold and threshold < @right }

// Returns the half float in the gap that's nearest to the original, or none if the gap has none.
pub fn round_threshold(original: F64, gap: Gap) -> F16? {
  require original.is_finite(), gap.fits(original)

  // No value on either side of the gap changes sides.
  claim if result is some(chosen) {
    every sample: F64 {
      if sample <= gap.left or sample >= gap.right {
        (sample <= halves.value(chosen)) == (sample <= original)
      }
    }
  }

  claim if result is some(chosen) {
    halves.is_finite(chosen) and gap.left <= halves.value(chosen) < gap.right
  }

  // If any half float fits, then one is chosen, and it's at least as near.
  claim every other: F16 {
    if halves.is_finite(other) and gap.left <= halves.value(other) < gap.right {
      result is some(chosen) and is_as_near(halves.value(chosen), halves.value(other), original)
    }
  }

  neighbors = halves.neighbors(original)
  prove every other: F16 {
    if halves.is_finite(other) {
      (if neighbors.at_or_below is some(down) and halves.value(other) <= halves.value(down) {
        distance(halves.value(down), original) <= distance(halves.value(other), original)
      })
        and (if neighbors.above is some(up) and halves.value(up) <= halves.value(other) {
          distance(halves.value(up), original) <= distance(halves.value(other), original)
        })
    }
  } by {
    if neighbors.at_or_below is some(down) {
      nearer_between(halves.value(down), halves.value(other), original)
    }

    if neighbors.above is some(up) {
      nearer_between(halves.value(up), halves.value(other), original)
    }
  }

  match (if_fitting(neighbors.at_or_below, gap), if_fitting(neighbors.above, gap)) {
    (some(down), some(up)) => nearer(down, up, original)
    (down, up) => down else up
  }
}

// From here up, ordinary rounding gives an infinity. It's halfway from the largest half float to
// 2^16.
const overflow_limit = 65_520.0

// Returns the nearest half float, or none if that would be an infinity.
pub fn round_leaf(value: F64) -> F16? {
  require value.is_finite()
  claim (result is none) == (value.abs() >= 65_520.0)
  claim if result is some(chosen) { is_nearest(chosen, value) }

  if value.abs() >= overflow_limit { return none }
  proof halves.values_are_in_range()
  prove halves.is_finite(F16.from_bits(0))

  // A half float keeps its bits, even if it's -0. The prover can't see how `from_f64` rounds, so
  // any other value is rounded as a threshold with no samples is.
  converted = F16.from_f64(value)
  if halves.is_finite(converted) and halves.value(converted) == value { return converted }
  round_threshold(value, Gap {})
}

pub spec fn is_nearest(chosen: F16, target: F64) -> Bool {
  halves.is_finite(chosen) and every other: F16 {
    if halves.is_finite(other) {
      is_as_near(halves.value(chosen), halves.value(other), target)
    }
  }
}

// A distance is rounded, and far from the half floats' range many come out equal. So this also says
// that `other` isn't on the way from `chosen` to `target`.
pub spec fn is_as_near(chosen: F64, other: F64, target: F64) -> Bool {
  (chosen - target).abs() <= (other - target).abs()
    and not (chosen < other <= target)
    and not (target <= other < chosen)
}

fn if_fitting(candidate: F16?, gap: Gap) -> F16? {
  half = try candidate
  if gap.fits(halves.value(half)) { half } else { none }
}

// A tie goes to the even bit pattern, as in ordinary rounding.
fn nearer(down: F16, up: F16, target: F64) -> F16 {
  fall = distance(halves.value(down), target)
  rise = distance(halves.value(up), target)
  if rise < fall or (rise == fall and up.bits() % 2 == 0) { up } else { down }
}

fn distance(x: F64, target: F64) -> F64 { (x - target).abs() }

proof fn nearer_between(near: F64, far: F64, target: F64) {
  claim if near.is_finite() and far.is_finite() and target.is_finite() {
    if far <= near <= target or target <= near <= far {
      distance(near, target) <= distance(far, target)
    }
  }
}
